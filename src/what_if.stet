// What one result would be if a guess were another amount. Only the marks between the two are
// worked out again, since a result may rest on many guesses, in long notes.
import ./evaluate { Node }
import ./figure { Figure }
import ./outcome { Outcome }

// The estimates that `goal` is or needs, each after those that it needs.
pub fn steps_to(goal: Size, nodes: [Node], today: [Outcome]) -> List<Size> {
  evaluate.with_all_needed(nodes, [goal]).filter(at => today[at].is_estimate())
}

// The outcome of `goal` if `guess`, which it rests on, were `amount`, and still a guess.
pub fn outcome_of(
  goal: Size,
  steps: [Size],
  nodes: [Node],
  today: [Outcome],
  guess: Size,
  amount: Figure,
) -> Outcome {
  proved require evaluate.are_up_to_date(nodes, today)
  require is_moved_by(today[goal], guess), is_moved_by(today[guess], guess)

  // It follows by a run's own rules, from outcomes that all do too.
  claim any tried: List<Outcome>, is_counted: List<Bool> {
    is_trial(nodes, guess, amount, tried, is_counted)
      and is_counted.get(goal) == true
      and identical(tried[goal], result)
  }

  var changed = Map<Size, Outcome>()
  changed[guess] = :known(amount.fraction(), Set.of([guess]))
  spec var tried: List<Outcome> = today
  spec tried[guess] = changed[guess]
  spec var is_counted = today.map(found => found is :known(_, _) and not found.rests_on(guess))
  spec is_counted[guess] = true
  prove every at in 0..nodes.size {
    if is_counted[at] and at != guess { follows(at, nodes[at], tried, is_counted) }
  } by {
    unmoved_marks_follow(at, nodes[at], today, guess, tried, is_counted)
  }

  for at in steps {
    invariant is_trial(nodes, guess, amount, tried, is_counted) and changed.has(guess)
    invariant every mark, found in today {
      if found.rests_on(guess) {
        is_counted[mark] == changed.has(mark)
          and if changed.get(mark) is some(latest) { identical(tried[mark], latest) }
      } else {
        is_counted[mark] == (found is :known(_, _)) and identical(tried[mark], found)
      }
    }

    if changed.has(at) or not is_moved_by(today[at], guess) { continue }
    :linked(formula, inputs) = nodes[at] else panic("an estimate has a formula")
    latest = inputs.map(group => group.map(input => latest_of(input, today, guess, changed)))
    prove evaluate.is_up_to_date(at, nodes[at], today)
    prove are_counted(inputs, is_counted)
    prove identical(latest, evaluate.inputs_among(inputs, tried))
    changed[at] = outcome.work_out(at, formula, latest)

    spec earlier = tried
    spec was_counted = is_counted
    spec tried[at] = changed[at]
    spec is_counted[at] = true
    prove every mark in 0..nodes.size {
      if is_counted[mark] and mark != guess { follows(mark, nodes[mark], tried, is_counted) }
    } by {
      if nodes[mark] is :linked(_, theirs) { inputs_stay(theirs, was_counted, earlier, tried) }
    }
  }

  latest_of(goal, today, guess, changed)
}

// Whether, among the marks that are counted, the guess is `amount` and each other follows from the
// rest. The marks that aren't counted are ones that none of those needs.
spec fn is_trial(
  nodes: [Node],
  guess: Size,
  amount: Figure,
  tried: [Outcome],
  is_counted: [Bool],
) -> Bool {
  tried.size == nodes.size
    and is_counted.size == nodes.size
    and tried.get(guess) is some(:known(number, guesses))
    and number.is_exactly(amount.ratio())
    and (every other: Size { guesses.has(other) == (other == guess) })
    and every at in 0..nodes.size {
      if is_counted[at] and at != guess { follows(at, nodes[at], tried, is_counted) }
    }
}

spec fn follows(at: Size, node: Node, tried: [Outcome], is_counted: [Bool]) -> Bool {
  node is :linked(formula, inputs)
    and are_counted(inputs, is_counted)
    and tried.get(at) is some(found)
    and found.follows_from(at, formula, evaluate.inputs_among(inputs, tried))
}

spec fn are_counted(inputs: [List<Size>], is_counted: [Bool]) -> Bool {
  every group in inputs {
    every input in group { is_counted.get(input) == true }
  }
}

// A number that doesn't rest on the guess needs only others that don't.
proof fn unmoved_marks_follow(
  at: Size,
  node: Node,
  today: [Outcome],
  guess: Size,
  tried: [Outcome],
  is_counted: [Bool],
) {
  require at < today.size, tried.size == today.size, is_counted.size == today.size
  require evaluate.is_up_to_date(at, node, today)
  require today[at] is :known(_, _) and not today[at].rests_on(guess)
  require every mark, found in today {
    if found is :known(_, _) and not found.rests_on(guess) {
      is_counted[mark] and identical(tried[mark], found)
    }
  }

  claim follows(at, node, tried, is_counted)

  if node is :linked(_, inputs) {
    spec is_unmoved = today.map(found => found is :known(_, _) and not found.rests_on(guess))
    inputs_stay(inputs, is_unmoved, today, tried)
  }
}

proof fn inputs_stay(
  inputs: [List<Size>],
  is_counted: [Bool],
  earlier: [Outcome],
  later: [Outcome],
) {
  require are_counted(inputs, is_counted),
    earlier.size == is_counted.size,
    later.size == earlier.size
  require every at, found in earlier {
    if is_counted[at] { identical(later[at], found) }
  }

  claim identical(evaluate.inputs_among(inputs, later), evaluate.inputs_among(inputs, earlier))
}

fn latest_of(at: Size, today: [Outcome], guess: Size, changed: Map<Size, Outcome>) -> Outcome {
  if not is_moved_by(today[at], guess) { return today[at] }
  changed.get(at) else panic("the steps have each mark after those that it needs")
}

fn is_moved_by(found: Outcome, guess: Size) -> Bool {
  found is :known(_, guesses) and guesses.has(guess)
}
