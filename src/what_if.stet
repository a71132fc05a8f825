// What one result would be if a guess were another amount. A result may rest on many guesses, in
// long notes, so only the marks between the two are worked out again, and only their numbers.
part proofs/what_if

import ./evaluate { Node }
import ./figure { Figure }
import ./formula { Formula }
import ./fraction { Fraction }
import ./outcome { Outcome, Problem }
import ./ratio { Ratio }

// An estimate, and what each reference in its formula comes to today.
pub data Estimate { at: Size, totals: List<Fraction> }

// An outcome without its guesses. Those are the same as today's, and there may be thousands.
type Value = number(Fraction) | error(Problem)

// The estimates that `goal` is or needs, each after those that it needs.
pub fn estimates_behind(goal: Size, nodes: [Node], today: [Outcome]) -> List<Estimate> {
  claim every estimate in result { estimate.is_up_to_date(nodes, today) }

  evaluate.with_all_needed(nodes, [goal]).filter(at => today[at].is_estimate()).map(at => {
    :linked(_, inputs) = nodes[at] else panic("an estimate has a formula")
    Estimate { at, totals: evaluate.outcomes_of(inputs, today).map(group => outcome.total(group)) }
  })
}

// The outcome of `goal` if `guess` were `amount`, and still a guess. That's a plain amount which
// the goal rests on.
pub fn outcome_of(
  goal: Size,
  estimates: [Estimate],
  nodes: [Node],
  today: [Outcome],
  guess: Size,
  amount: Figure,
) -> Outcome {
  proved require evaluate.are_up_to_date(nodes, today)
  proved require every estimate in estimates { estimate.is_up_to_date(nodes, today) }
  require is_moved_by(today[goal], guess)
  require today[guess] is :known(_, own) and own == Set.of([guess])

  // It follows by a run's own rules, from outcomes that all do too.
  claim any tried: List<Outcome>, is_counted: List<Bool> {
    is_trial(nodes, guess, amount, tried, is_counted)
      and is_counted.get(goal) == true
      and identical(tried[goal], result)
  }

  var changed = Map<Size, Value>()
  changed[guess] = :number(amount.fraction())
  spec var tried: List<Outcome> = today
  spec tried[guess] = changed[guess].with_guesses_of(today[guess])
  spec var is_counted = today.map(found => found is :known(_, _) and not found.rests_on(guess))
  spec is_counted[guess] = true
  prove every at in 0..nodes.size {
    if is_counted[at] and at != guess { follows(at, nodes[at], tried, is_counted) }
  } by {
    unmoved_marks_follow(at, nodes[at], today, guess, tried, is_counted)
  }

  for estimate in estimates {
    invariant is_trial(nodes, guess, amount, tried, is_counted) and changed.has(guess)
    invariant is_today_with(changed, today, tried)
    invariant every mark, found in today {
      if found.rests_on(guess) {
        is_counted[mark] == changed.has(mark)
      } else {
        is_counted[mark] == (found is :known(_, _)) and not changed.has(mark)
      }
    }

    at = estimate.at
    if not is_moved_by(today[at], guess) or changed.has(at) { continue }
    :linked(formula, inputs) = nodes[at] else panic("an estimate has a formula")
    is_ready = inputs.all(group => {
      group.all(input => changed.has(input) or not is_moved_by(today[input], guess))
    })

    if not is_ready { panic("each estimate comes after those that it needs") }

    prove evaluate.is_up_to_date(at, nodes[at], today)
    prove are_counted(inputs, is_counted)
    changed[at] = new_value(estimate, formula, inputs, today, changed, proof_only(tried))

    spec earlier = tried
    spec was_counted = is_counted
    spec tried[at] = changed[at].with_guesses_of(today[at])
    spec is_counted[at] = true
    prove every mark in 0..nodes.size {
      if is_counted[mark] and mark != guess { follows(mark, nodes[mark], tried, is_counted) }
    } by {
      if nodes[mark] is :linked(_, theirs) {
        counted_inputs_are_kept(theirs, was_counted, earlier, tried)
      }
    }
  }

  value = changed.get(goal) else panic("the estimates end with the goal")
  value.with_guesses_of(today[goal])
}

// Works out an estimate's formula again, now that some of its inputs have changed.
fn new_value(
  estimate: Estimate,
  formula: Formula,
  inputs: [List<Size>],
  today: [Outcome],
  changed: Map<Size, Value>,
  tried: ProofOnly<List<Outcome>>,
) -> Value {
  proved require is_today_with(changed, today, tried) and are_totals(estimate.totals, inputs, today)
  proved require today.get(estimate.at) is some(:known(_, _))
    and today[estimate.at].follows_from(estimate.at, formula, evaluate.inputs_among(inputs, today))

  spec latest = evaluate.inputs_among(inputs, tried)
  claim result.with_guesses_of(today[estimate.at]).follows_from(estimate.at, formula, latest)

  var totals = List<Fraction>()
  for at, group in inputs {
    invariant are_totals(totals, inputs[..at], tried)
    invariant every done in inputs[..at] { are_known(done, tried) }

    total =
      moved_total(estimate.totals[at], group, today, changed, tried) else return :error(:inherited)
    totals.push(total)
  }

  // Each input rests on the same guesses as it does today.
  spec earlier = evaluate.inputs_among(inputs, today)
  prove every at, group in latest {
    every position, found in group {
      every guess: Size {
        found.rests_on(guess) == earlier[at][position].rests_on(guess)
      }
    }
  }

  number = formula.expression.value(totals) catch _ { return :error(:division_by_zero) }
  :number(number)
}

// Moves today's total of a group by as much as its marks have moved, since adding them all up again
// is slow. This is none if one of them is now an error.
fn moved_total(
  total: Fraction,
  group: [Size],
  today: [Outcome],
  changed: Map<Size, Value>,
  tried: ProofOnly<List<Outcome>>,
) -> Fraction? {
  spec before = evaluate.group_among(group, today)
  spec after = evaluate.group_among(group, tried)

  proved require is_today_with(changed, today, tried) and are_known(group, today)
  proved require total.is_exactly(outcome.exact_total(before))

  claim if result is some(moved) {
    are_known(group, tried) and moved.is_exactly(outcome.exact_total(after))
  } else {
    any found in after { found is :error(_) }
  }

  var sum = total
  for at, input in group {
    invariant has_moved(total.ratio(), sum.ratio(), before[..at], after[..at])

    spec so_far = sum
    :known(was, _) = today[input] else panic("only numbers are added up")
    if changed.get(input) is some(value) {
      :number(number) = value else return none

      // A name's total is just its number. Subtracting and adding would give the same, but slowly
      // if its digits are long.
      if group.size == 1 { return number }
      move = number.minus(was)
      sum = sum.plus(move)
      proof ratio.move_is_added(
        so_far.ratio(),
        sum.ratio(),
        move.ratio(),
        was.ratio(),
        number.ratio(),
      )
    }

    proof total_moves_with_last_mark(
      total.ratio(),
      so_far.ratio(),
      sum.ratio(),
      before[..at + 1],
      after[..at + 1],
    )
  }

  proof ratio.same_ends(
    total.ratio(),
    sum.ratio(),
    outcome.exact_total(before),
    outcome.exact_total(after),
  )
  sum
}

fn Value.with_guesses_of(self, found: Outcome) -> Outcome {
  match self {
    :number(number) => if found is :known(_, guesses) { :known(number, guesses) } else { found }
    :error(problem) => :error(problem)
  }
}

fn is_moved_by(found: Outcome, guess: Size) -> Bool {
  found is :known(_, guesses) and guesses.has(guess)
}
