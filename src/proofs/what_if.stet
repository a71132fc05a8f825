// What it means to try a guess by a run's own rules, and why what_if.stet does so.
part of what_if

// Whether, among the marks that are counted, the guess is `amount` and each other follows from the
// rest. The marks that aren't counted are ones that none of those needs.
spec fn is_trial(
  nodes: [Node],
  guess: Size,
  amount: Figure,
  tried: [Outcome],
  is_counted: [Bool],
) -> Bool {
  tried.size == nodes.size
    and is_counted.size == nodes.size
    and tried.get(guess) is some(:known(number, guesses))
    and number.is_exactly(amount.ratio())
    and (every other: Size { guesses.has(other) == (other == guess) })
    and every at in 0..nodes.size {
      if is_counted[at] and at != guess { follows(at, nodes[at], tried, is_counted) }
    }
}

spec fn follows(at: Size, node: Node, tried: [Outcome], is_counted: [Bool]) -> Bool {
  node is :linked(formula, inputs)
    and are_counted(inputs, is_counted)
    and tried.get(at) is some(found)
    and found.follows_from(at, formula, evaluate.inputs_among(inputs, tried))
}

spec fn are_counted(inputs: [List<Size>], is_counted: [Bool]) -> Bool {
  every group in inputs {
    every input in group { is_counted.get(input) == true }
  }
}

pub spec fn Estimate.is_up_to_date(self, nodes: [Node], today: [Outcome]) -> Bool {
  nodes.get(@at) is some(:linked(_, inputs)) and are_totals(@totals, inputs, today)
}

spec fn are_totals(totals: [Fraction], inputs: [List<Size>], outcomes: [Outcome]) -> Bool {
  totals.size == inputs.size and every at, total in totals {
    total.is_exactly(outcome.exact_total(evaluate.group_among(inputs[at], outcomes)))
  }
}

spec fn are_known(group: [Size], outcomes: [Outcome]) -> Bool {
  every input in group { outcomes.get(input) is some(:known(_, _)) }
}

// Today's outcomes, but for the estimates that have changed.
spec fn with_changes(today: [Outcome], changed: Map<Size, Value>) -> List<Outcome> {
  range_list(0, today.size).map(at => {
    if changed.get(at) is some(value) { value.with_guesses_of(today[at]) } else { today[at] }
  })
}

// A mark is counted if it has a number that the guess can't move, or has been worked out again.
spec fn counted(today: [Outcome], guess: Size, changed: Map<Size, Value>) -> List<Bool> {
  range_list(0, today.size).map(at => {
    changed.has(at) or (today[at] is :known(_, _) and not today[at].rests_on(guess))
  })
}

// Whether the changes so far make a trial of the guess.
spec fn is_under_way(
  nodes: [Node],
  today: [Outcome],
  guess: Size,
  amount: Figure,
  changed: Map<Size, Value>,
) -> Bool {
  changed.has(guess)
    and (every at, found in today {
      if changed.has(at) { found.rests_on(guess) }
    })
    and is_trial(nodes, guess, amount, with_changes(today, changed), counted(today, guess, changed))
}

proof fn trial_begins(
  nodes: [Node],
  today: [Outcome],
  guess: Size,
  amount: Figure,
  changed: Map<Size, Value>,
) {
  require evaluate.are_up_to_date(nodes, today)
  require today.get(guess) is some(:known(_, own))
    and every other: Size { own.has(other) == (other == guess) }
  require changed.get(guess) is some(:number(number)) and number.is_exactly(amount.ratio())
  require every at: Size { changed.has(at) == (at == guess) }
  claim is_under_way(nodes, today, guess, amount, changed)

  spec tried = with_changes(today, changed)
  spec is_counted = counted(today, guess, changed)
  prove every at in 0..nodes.size {
    if is_counted[at] and at != guess { follows(at, nodes[at], tried, is_counted) }
  } by {
    unmoved_marks_follow(at, nodes[at], today, guess, tried, is_counted)
  }
}

// `later` adds the mark at `at`, which was worked out after each of its inputs that the guess
// moves.
proof fn trial_goes_on(
  nodes: [Node],
  today: [Outcome],
  guess: Size,
  amount: Figure,
  earlier: Map<Size, Value>,
  later: Map<Size, Value>,
  at: Size,
) {
  spec was_tried = with_changes(today, earlier)
  spec tried = with_changes(today, later)

  require evaluate.are_up_to_date(nodes, today), is_under_way(nodes, today, guess, amount, earlier)
  require at < today.size, today[at].rests_on(guess), not earlier.has(at)
  require every other: Size {
    if other != at { identical(later.get(other), earlier.get(other)) }
  }

  require nodes[at] is :linked(formula, inputs)
    and later.get(at) is some(value)
    and value.with_guesses_of(today[at])
      .follows_from(at, formula, evaluate.inputs_among(inputs, was_tried))
    and every group in inputs {
      every input in group {
        input < today.size and (earlier.has(input) or not today[input].rests_on(guess))
      }
    }

  claim is_under_way(nodes, today, guess, amount, later)

  spec was_counted = counted(today, guess, earlier)
  spec is_counted = counted(today, guess, later)
  prove evaluate.is_up_to_date(at, nodes[at], today)
  prove nodes[at] is :linked(_, inputs) and are_counted(inputs, was_counted)
  prove every mark in 0..nodes.size {
    if is_counted[mark] and mark != guess { follows(mark, nodes[mark], tried, is_counted) }
  } by {
    if nodes[mark] is :linked(_, theirs) {
      counted_inputs_are_kept(theirs, was_counted, was_tried, tried)
    }
  }
}

// A number that doesn't rest on the guess needs only others that don't.
proof fn unmoved_marks_follow(
  at: Size,
  node: Node,
  today: [Outcome],
  guess: Size,
  tried: [Outcome],
  is_counted: [Bool],
) {
  require at < today.size, tried.size == today.size, is_counted.size == today.size
  require evaluate.is_up_to_date(at, node, today)
  require today[at] is :known(_, _) and not today[at].rests_on(guess)
  require every mark, found in today {
    if found is :known(_, _) and not found.rests_on(guess) {
      is_counted[mark] and identical(tried[mark], found)
    }
  }

  claim follows(at, node, tried, is_counted)

  if node is :linked(_, inputs) {
    spec is_unmoved = today.map(found => found is :known(_, _) and not found.rests_on(guess))
    counted_inputs_are_kept(inputs, is_unmoved, today, tried)
  }
}

proof fn counted_inputs_are_kept(
  inputs: [List<Size>],
  is_counted: [Bool],
  earlier: [Outcome],
  later: [Outcome],
) {
  require are_counted(inputs, is_counted),
    earlier.size == is_counted.size,
    later.size == earlier.size
  require every at, found in earlier {
    if is_counted[at] { identical(later[at], found) }
  }

  claim identical(evaluate.inputs_among(inputs, later), evaluate.inputs_among(inputs, earlier))
}

// An input that still has a number rests on the same guesses as it does today.
proof fn guesses_are_kept(inputs: [List<Size>], today: [Outcome], changed: Map<Size, Value>) {
  spec tried = with_changes(today, changed)
  spec earlier = evaluate.inputs_among(inputs, today)

  require every group in inputs { are_known(group, tried) }

  claim every at, group in evaluate.inputs_among(inputs, tried) {
    every position, found in group {
      every guess: Size {
        found.rests_on(guess) == earlier[at][position].rests_on(guess)
      }
    }
  }
}

// Whether it's as far from `start` to `end` as from the total of `before` to that of `after`.
spec fn has_moved(start: Fraction, end: Fraction, before: [Outcome], after: [Outcome]) -> Bool {
  ratio.are_same_moves(
    start.ratio(),
    end.ratio(),
    outcome.exact_total(before),
    outcome.exact_total(after),
  )
}

proof fn total_moves_with_last_mark(
  start: Fraction,
  middle: Fraction,
  end: Fraction,
  before: [Outcome],
  after: [Outcome],
) {
  spec last = before.size - 1

  require before.size > 0, after.size == before.size
  require has_moved(start, middle, before[..last], after[..last])
  require before[last] is :known(was, _)
    and after[last] is :known(now, _)
    and ratio.are_same_moves(middle.ratio(), end.ratio(), was.ratio(), now.ratio())

  claim has_moved(start, end, before, after)

  if before[last] is :known(was, _) and after[last] is :known(now, _) {
    ratio.moves_add_up(
      start.ratio(),
      middle.ratio(),
      end.ratio(),
      outcome.exact_total(before[..last]),
      outcome.exact_total(after[..last]),
      was.ratio(),
      now.ratio(),
    )
  }
}

proof fn moved_total_is_exact(start: Fraction, end: Fraction, before: [Outcome], after: [Outcome]) {
  require has_moved(start, end, before, after), start.is_exactly(outcome.exact_total(before))
  claim end.is_exactly(outcome.exact_total(after))

  ratio.same_ends(
    start.ratio(),
    end.ratio(),
    outcome.exact_total(before),
    outcome.exact_total(after),
  )
}
