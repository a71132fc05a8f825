// How far each result could move, while every guess stays within its range.
import big { Integer }
import ./evaluate { Node }
import ./formula { Formula }
import ./fraction { Fraction }
import ./interval { Interval }
import ./mark { Mark, Range }
import ./outcome { Outcome }

pub type Bounds =
  | between(Interval)
  | unbounded  // A divisor may be zero, in its own formula or in one that it needs.

pub fn Bounds.text(self) -> Text {
  match self {
    :between(found) => found.text()
    :unbounded => "with no bounds"
  }
}

// The bounds of each estimate whose guesses all have ranges, and of what it needs, by position.
pub fn find(marks: [Mark], nodes: [Node], outcomes: [Outcome]) -> Map<Size, Bounds> {
  var found = Map<Size, Bounds>()
  if marks.all(mark => mark.range is none) { return found }

  var estimates = List<Int>()
  for at, outcome in outcomes {
    if outcome.is_estimate() { estimates.push(at) }
  }

  for at in evaluate.with_all_needed(nodes, estimates) {
    if of_mark(marks[at].range, nodes[at], found) is some(bounds) { found[at] = bounds }
  }

  found
}

// This is none if the mark rests on a guess that has no range.
fn of_mark(range: Frozen<Range>?, node: Node, found: Map<Size, Bounds>) -> Bounds? {
  if range is some(Range { low, high }) {
    return :between(Interval { low: low.figure.fraction(), high: high.figure.fraction() })
  }

  :linked(formula, inputs) = node else panic("an estimate only needs marks that have numbers")
  if formula.has_guess or inputs.any(group => group.any(input => not found.has(input))) {
    return none
  }

  of_formula(formula, inputs, found)
}

fn of_formula(formula: Formula, inputs: [List<Size>], found: Map<Size, Bounds>) -> Bounds {
  var totals = List<Interval>()
  for group in inputs { totals.push(total(group, found) else return :unbounded) }
  :between(interval.of_expression(formula.expression, totals) catch _ { return :unbounded })
}

// This is none if one of the marks is unbounded.
fn total(group: [Size], found: Map<Size, Bounds>) -> Interval? {
  var sum = Interval.just(Fraction.whole(Integer.from_int(0)))
  for input in group {
    :between(amount) = found[input] else return none
    sum = sum.plus(amount)
  }

  sum
}
