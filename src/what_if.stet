// What one result would be if a guess were another amount.
//
// To try a guess, give it the other amount, and work out again each estimate that rests on it, in
// order. A result may rest on thousands of guesses that are each tried twice, so everything else is
// kept from today's run.
part proofs/what_if

import ./evaluate { Node }
import ./figure { Figure }
import ./formula { Formula }
import ./fraction { Fraction }
import ./outcome { Outcome, Problem }
import ./ratio { Ratio }

// A mark that rests on a guess, and what each reference in its formula comes to today.
pub data Estimate { at: Size, totals: List<Fraction> }

// An outcome without its guesses. Those are the same as today's, and there may be thousands.
type Value = number(Fraction) | error(Problem)

// The outcome of `goal` if `guess` were `amount`, and still a guess. That's a plain amount which
// the goal rests on.
pub fn outcome_of(
  goal: Size,
  estimates: [Estimate],
  nodes: [Node],
  today: [Outcome],
  guess: Size,
  amount: Figure,
) -> Outcome {
  proved require evaluate.are_up_to_date(nodes, today)
  proved require every estimate in estimates { estimate.is_up_to_date(nodes, today) }
  require is_moved_by(today[goal], guess)
  require today[guess] is :known(_, own) and own == Set.of([guess])

  // It follows by a run's own rules, from outcomes that all do too.
  claim any tried: List<Outcome>, is_counted: List<Bool> {
    is_trial(nodes, guess, amount, tried, is_counted)
      and is_counted.get(goal) == true
      and identical(tried[goal], result)
  }

  var changed = Map<Size, Value>()
  changed[guess] = :number(amount.fraction())
  proof trial_begins(nodes, today, guess, amount, changed)
  for estimate in estimates {
    invariant is_under_way(nodes, today, guess, amount, changed)

    at = estimate.at
    if not is_moved_by(today[at], guess) or changed.has(at) { continue }
    :linked(formula, inputs) = nodes[at] else panic("an estimate has a formula")
    is_ready = inputs.all(group => {
      group.all(input => changed.has(input) or not is_moved_by(today[input], guess))
    })

    if not is_ready { panic("each estimate comes after those that it needs") }
    spec earlier = changed
    changed[at] = new_value(estimate, formula, inputs, today, changed)
    proof trial_goes_on(nodes, today, guess, amount, earlier, changed, at)
  }

  value = changed.get(goal) else panic("the estimates end with the goal")
  value.with_guesses_of(today[goal])
}

// The estimates that `goal` is or needs, each after those that it needs.
pub fn estimates_behind(goal: Size, nodes: [Node], today: [Outcome]) -> List<Estimate> {
  claim every estimate in result { estimate.is_up_to_date(nodes, today) }

  evaluate.with_all_needed(nodes, [goal]).filter(at => today[at].is_estimate()).map(at => {
    :linked(_, inputs) = nodes[at] else panic("an estimate has a formula")
    Estimate { at, totals: evaluate.outcomes_of(inputs, today).map(group => outcome.total(group)) }
  })
}

// Works out an estimate's formula again, now that some of its inputs have changed.
fn new_value(
  estimate: Estimate,
  formula: Formula,
  inputs: [List<Size>],
  today: [Outcome],
  changed: Map<Size, Value>,
) -> Value {
  spec at = estimate.at
  spec tried = with_changes(today, changed)
  spec latest = evaluate.inputs_among(inputs, tried)

  proved require are_totals(estimate.totals, inputs, today) and today.get(at) is some(:known(_, _))
  proved require today[at].follows_from(at, formula, evaluate.inputs_among(inputs, today))

  claim result.with_guesses_of(today[at]).follows_from(at, formula, latest)

  var totals = List<Fraction>()
  for done, group in inputs {
    invariant are_totals(totals, inputs[..done], tried)

    // No input so far has become an error.
    invariant every earlier in inputs[..done] { are_known(earlier, tried) }

    total = moved_total(estimate.totals[done], group, today, changed) else return :error(:inherited)
    totals.push(total)
  }

  proof guesses_are_kept(inputs, today, changed)
  number = formula.expression.value(totals) catch _ { return :error(:division_by_zero) }
  :number(number)
}

// Moves today's total of a group by as much as its marks have moved, since adding them all up again
// is slow. This is none if one of them is now an error.
fn moved_total(
  total: Fraction,
  group: [Size],
  today: [Outcome],
  changed: Map<Size, Value>,
) -> Fraction? {
  spec tried = with_changes(today, changed)
  spec before = evaluate.group_among(group, today)
  spec after = evaluate.group_among(group, tried)

  proved require are_known(group, today)
  proved require total.is_exactly(outcome.exact_total(before))

  claim if result is some(moved) {
    are_known(group, tried) and moved.is_exactly(outcome.exact_total(after))
  } else {
    any found in after { found is :error(_) }
  }

  var sum = total
  for at, input in group {
    invariant has_moved(total, sum, before[..at], after[..at])

    spec so_far = sum
    :known(was, _) = today[input] else panic("only numbers are added up")
    if changed.get(input) is some(value) {
      :number(number) = value else return none

      // A name's total is just its number. Subtracting and adding would give the same, but slowly
      // if its digits are long.
      if group.size == 1 { return number }
      move = number.minus(was)
      sum = sum.plus(move)
      proof ratio.move_is_added(
        so_far.ratio(),
        sum.ratio(),
        move.ratio(),
        was.ratio(),
        number.ratio(),
      )
    }

    proof total_moves_with_last_mark(total, so_far, sum, before[..at + 1], after[..at + 1])
  }

  proof moved_total_is_exact(total, sum, before, after)
  sum
}

fn Value.with_guesses_of(self, found: Outcome) -> Outcome {
  match self {
    :number(number) => if found is :known(_, guesses) { :known(number, guesses) } else { found }
    :error(problem) => :error(problem)
  }
}

fn is_moved_by(found: Outcome, guess: Size) -> Bool {
  found is :known(_, guesses) and guesses.has(guess)
}
