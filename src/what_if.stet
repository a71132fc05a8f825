// What one result would be if a guess were another amount. Only the marks between the two are
// worked out again, since a result may rest on many guesses, in long notes.
import ./evaluate { Node }
import ./figure { Figure }
import ./outcome { Outcome }

// The estimates that `goal` is or needs, each after those that it needs.
pub fn steps_to(goal: Size, nodes: [Node], today: [Outcome]) -> List<Size> {
  evaluate.with_all_needed(nodes, [goal]).filter(at => today[at].is_estimate())
}

// The outcome of `goal` if `guess`, which it rests on, were `amount`, and still a guess.
pub fn outcome_of(
  goal: Size,
  steps: [Size],
  nodes: [Node],
  today: [Outcome],
  guess: Size,
  amount: Figure,
) -> Outcome {
  var changed = Map<Size, Outcome>()
  changed[guess] = :known(amount, Set.of([guess]))
  for at in steps {
    if changed.has(at) or not is_moved_by(today[at], guess) { continue }
    :linked(formula, inputs) = nodes[at] else panic("an estimate has a formula")
    latest = inputs.map(group => group.map(input => latest_of(input, today, guess, changed)))
    changed[at] = outcome.work_out(at, formula, latest)
  }

  latest_of(goal, today, guess, changed)
}

fn latest_of(at: Size, today: [Outcome], guess: Size, changed: Map<Size, Outcome>) -> Outcome {
  if not is_moved_by(today[at], guess) { return today[at] }
  changed.get(at) else panic("the steps have each mark after those that it needs")
}

fn is_moved_by(found: Outcome, guess: Size) -> Bool {
  found is :known(_, guesses) and guesses.has(guess)
}
