// What it means to try a guess by a run's own rules, and why what_if.stet does so.
part of what_if

pub spec fn Estimate.is_up_to_date(self, nodes: [Node], today: [Outcome]) -> Bool {
  nodes.get(@at) is some(:linked(_, inputs)) and are_totals(@totals, inputs, today)
}

spec fn are_totals(totals: [Fraction], inputs: [List<Size>], outcomes: [Outcome]) -> Bool {
  totals.size == inputs.size and every at, total in totals {
    total.is_exactly(outcome.exact_total(evaluate.group_among(inputs[at], outcomes)))
  }
}

// Whether `tried` is today's outcomes, but for the estimates that have changed.
spec fn is_today_with(changed: Map<Size, Value>, today: [Outcome], tried: [Outcome]) -> Bool {
  tried.size == today.size and every mark, found in today {
    if changed.get(mark) is some(value) {
      found is :known(_, _) and identical(tried[mark], value.with_guesses_of(found))
    } else {
      identical(tried[mark], found)
    }
  }
}

spec fn are_known(group: [Size], outcomes: [Outcome]) -> Bool {
  every input in group { outcomes.get(input) is some(:known(_, _)) }
}

// Whether, among the marks that are counted, the guess is `amount` and each other follows from the
// rest. The marks that aren't counted are ones that none of those needs.
spec fn is_trial(
  nodes: [Node],
  guess: Size,
  amount: Figure,
  tried: [Outcome],
  is_counted: [Bool],
) -> Bool {
  tried.size == nodes.size
    and is_counted.size == nodes.size
    and tried.get(guess) is some(:known(number, guesses))
    and number.is_exactly(amount.ratio())
    and (every other: Size { guesses.has(other) == (other == guess) })
    and every at in 0..nodes.size {
      if is_counted[at] and at != guess { follows(at, nodes[at], tried, is_counted) }
    }
}

spec fn follows(at: Size, node: Node, tried: [Outcome], is_counted: [Bool]) -> Bool {
  node is :linked(formula, inputs)
    and are_counted(inputs, is_counted)
    and tried.get(at) is some(found)
    and found.follows_from(at, formula, evaluate.inputs_among(inputs, tried))
}

spec fn are_counted(inputs: [List<Size>], is_counted: [Bool]) -> Bool {
  every group in inputs {
    every input in group { is_counted.get(input) == true }
  }
}

// A number that doesn't rest on the guess needs only others that don't.
proof fn unmoved_marks_follow(
  at: Size,
  node: Node,
  today: [Outcome],
  guess: Size,
  tried: [Outcome],
  is_counted: [Bool],
) {
  require at < today.size, tried.size == today.size, is_counted.size == today.size
  require evaluate.is_up_to_date(at, node, today)
  require today[at] is :known(_, _) and not today[at].rests_on(guess)
  require every mark, found in today {
    if found is :known(_, _) and not found.rests_on(guess) {
      is_counted[mark] and identical(tried[mark], found)
    }
  }

  claim follows(at, node, tried, is_counted)

  if node is :linked(_, inputs) {
    spec is_unmoved = today.map(found => found is :known(_, _) and not found.rests_on(guess))
    counted_inputs_are_kept(inputs, is_unmoved, today, tried)
  }
}

proof fn counted_inputs_are_kept(
  inputs: [List<Size>],
  is_counted: [Bool],
  earlier: [Outcome],
  later: [Outcome],
) {
  require are_counted(inputs, is_counted),
    earlier.size == is_counted.size,
    later.size == earlier.size
  require every at, found in earlier {
    if is_counted[at] { identical(later[at], found) }
  }

  claim identical(evaluate.inputs_among(inputs, later), evaluate.inputs_among(inputs, earlier))
}

// Whether it's as far from `start` to `end` as from the total of `before` to that of `after`.
spec fn has_moved(start: Ratio, end: Ratio, before: [Outcome], after: [Outcome]) -> Bool {
  ratio.are_same_moves(start, end, outcome.exact_total(before), outcome.exact_total(after))
}

proof fn total_moves_with_last_mark(
  start: Ratio,
  middle: Ratio,
  end: Ratio,
  before: [Outcome],
  after: [Outcome],
) {
  spec last = before.size - 1

  require before.size > 0, after.size == before.size
  require has_moved(start, middle, before[..last], after[..last])
  require before[last] is :known(was, _)
    and after[last] is :known(now, _)
    and ratio.are_same_moves(middle, end, was.ratio(), now.ratio())

  claim has_moved(start, end, before, after)

  if before[last] is :known(was, _) and after[last] is :known(now, _) {
    ratio.moves_add_up(
      start,
      middle,
      end,
      outcome.exact_total(before[..last]),
      outcome.exact_total(after[..last]),
      was.ratio(),
      now.ratio(),
    )
  }
}
