// How far each result could move, while every guess stays within its range.
import big { Integer }
import ./evaluate { Node }
import ./formula { Formula }
import ./fraction { Fraction }
import ./interval { Interval }
import ./mark { Mark, Range }
import ./outcome { Outcome }
import ./ratio { Ratio }

pub type Bounds =
  | between(Interval)
  | unbounded  // A divisor may be zero, in its own formula or in one that it needs.

pub fn Bounds.text(self) -> Text {
  match self {
    :between(found) => found.text()
    :unbounded => "with no bounds"
  }
}

// Whether a run could give these outcomes, once each guess that has a range is replaced by some
// figure within it. A guess that has no range may turn out to be anything.
spec fn could_come_out(marks: [Mark], nodes: [Node], real: [Outcome]) -> Bool {
  real.size == marks.size and nodes.size == marks.size and every at, mark in marks {
    if mark.range is some(range) {
      is_in_range(real[at], range.value)
    } else {
      (nodes[at] is :linked(formula, _) and formula.has_guess)
        or evaluate.is_up_to_date(at, nodes[at], real)
    }
  }
}

spec fn is_in_range(real: Outcome, range: Range) -> Bool {
  real is :known(amount, _)
    and range.low.figure.ratio().is_at_most(amount.ratio())
    and amount.ratio().is_at_most(range.high.figure.ratio())
}

spec fn is_within(real: Outcome, bounds: Bounds) -> Bool {
  if bounds is :between(found) and real is :known(amount, _) { found.has(amount.ratio()) }
}

spec fn are_within(real: [Outcome], found: Map<Size, Bounds>) -> Bool {
  every at, bounds in found { at < real.size and is_within(real[at], bounds) }
}

// The bounds of each estimate whose guesses all have ranges, and of what it needs, by position.
pub fn find(marks: [Mark], nodes: [Node], outcomes: [Outcome]) -> Map<Size, Bounds> {
  // While the real figures lie within their ranges, no result comes out beyond its bounds.
  claim every real: List<Outcome> {
    if could_come_out(marks, nodes, real) { are_within(real, result) }
  }

  var found = Map<Size, Bounds>()
  if marks.all(mark => mark.range is none) { return found }

  var estimates = List<Int>()
  for at, outcome in outcomes {
    if outcome.is_estimate() { estimates.push(at) }
  }

  for at in evaluate.with_all_needed(nodes, estimates) {
    if of_mark(at, marks, nodes, found) is some(bounds) { found[at] = bounds }
  }

  found
}

// This is none if the mark rests on a guess that has no range.
fn of_mark(at: Size, marks: [Mark], nodes: [Node], found: Map<Size, Bounds>) -> Bounds? {
  claim every real: List<Outcome> {
    if could_come_out(marks, nodes, real) and are_within(real, found) and result is some(bounds) {
      at < real.size and is_within(real[at], bounds)
    }
  }

  if marks[at].range is some(range) { return :between(of_range(range.value)) }
  :linked(formula, inputs) = nodes[at] else panic("an estimate only needs marks that have numbers")
  if formula.has_guess or inputs.any(group => group.any(input => not found.has(input))) {
    return none
  }

  of_formula(formula, inputs, found)
}

fn of_range(range: Range) -> Interval {
  claim every real: Outcome {
    if is_in_range(real, range) { is_within(real, :between(result)) }
  }

  Interval { low: range.low.figure.fraction(), high: range.high.figure.fraction() }
}

fn of_formula(formula: Formula, inputs: [List<Size>], found: Map<Size, Bounds>) -> Bounds {
  claim every real: List<Outcome>, at: Size, ours: Outcome {
    if are_within(real, found)
        and ours.follows_from(at, formula, evaluate.inputs_among(inputs, real)) {
      is_within(ours, result)
    }
  }

  var totals = List<Interval>()
  for done, group in inputs {
    invariant every real: List<Outcome> {
      if are_within(real, found) {
        have_totals(totals, evaluate.inputs_among(inputs, real)[..done])
      }
    }

    totals.push(total(group, found) else return :unbounded)
  }

  between = interval.of_expression(formula.expression, totals) catch _ { return :unbounded }
  prove every groups: List<List<Outcome>>, at: Size, ours: Outcome {
    if have_totals(totals, groups) and ours.follows_from(at, formula, groups) {
      is_within(ours, :between(between))
    }
  } by {
    if ours is :known(amount, _) {
      spec numbers = groups.map(group => outcome.exact_total(group))
      prove interval.have_each(totals, numbers)
    }
  }

  :between(between)
}

spec fn have_totals(sums: [Interval], groups: [List<Outcome>]) -> Bool {
  sums.size == groups.size and every at, sum in sums { has_total(sum, groups[at]) }
}

spec fn has_total(sum: Interval, group: [Outcome]) -> Bool {
  if every input in group { input is :known(_, _) } { sum.has(outcome.exact_total(group)) }
}

// This is none if one of the marks is unbounded.
fn total(group: [Size], found: Map<Size, Bounds>) -> Interval? {
  claim every real: List<Outcome> {
    if result is some(sum) and are_within(real, found) {
      has_total(sum, evaluate.group_among(group, real))
    }
  }

  var sum = Interval.just(Fraction.whole(Integer.from_int(0)))
  for done, input in group {
    invariant every real: List<Outcome> {
      if are_within(real, found) { has_total(sum, evaluate.group_among(group, real)[..done]) }
    }

    :between(amount) = found[input] else return none
    sum = sum.plus(amount)
  }

  sum
}
