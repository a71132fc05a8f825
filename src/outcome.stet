// What one mark comes to, given what its inputs came to. Marks are named by their positions.
import big { Integer }
import ./figure
import ./formula { Formula }
import ./fraction { Fraction }
import ./ratio { Ratio }

// Only a known outcome holds a number, so there's no zero to mistake for a missing amount.
pub type Outcome =
  | known(Fraction, guesses: Set<Size>)  // The marks with a ~ that it rests on.
  | missing(gaps: Set<Size>)             // The marks with a ? that it's waiting for.
  | error(Problem)

pub type Problem = unresolved(List<Text>) | circular | division_by_zero | inherited

pub spec fn Outcome.rests_on(self, guess: Size) -> Bool {
  self is :known(_, guesses) and guesses.has(guess)
}

pub spec fn Outcome.waits_for(self, gap: Size) -> Bool { self is :missing(gaps) and gaps.has(gap) }

// Whether this is the right outcome for the formula of mark `at`, given those of its inputs.
pub spec fn Outcome.follows_from(
  self,
  at: Size,
  formula: Formula,
  inputs: [List<Outcome>],
) -> Bool {
  if any group in inputs {
    any input in group { input is :error(_) }
  } {
    return self is :error(:inherited)
  }

  if any group in inputs {
    any input in group { input is :missing(_) }
  } {
    return self is :missing(_) and every gap: Size {
      @waits_for(gap) == any group in inputs {
        any input in group { input.waits_for(gap) }
      }
    }
  }

  exact = formula.expression.meaning(inputs.map(group => exact_total(group)))
    else return self is :error(:division_by_zero)
  self is :known(number, _) and number.ratio().is_same(exact) and every guess: Size {
    @rests_on(guess)
      == ((guess == at and formula.has_guess) or any group in inputs {
        any input in group { input.rests_on(guess) }
      })
  }
}

// The sum of a group whose outcomes are all numbers.
pub spec fn exact_total(group: [Outcome]) -> Ratio {
  claim result.bottom > 0

  some(:known(last, _)) = group.last() else return Ratio { top: 0, bottom: 1 }
  exact_total(group[..group.size - 1]).plus(last.ratio())
}

// Whether someone who reads `text` learns this outcome.
pub spec fn Outcome.is_shown_by(self, text: [u8]) -> Bool {
  match self {
    :known(number, _) => {
      is_marked = any guess: Size { @rests_on(guess) }
      digits = text.strip_prefix("~") else text
      text.starts_with("~") == is_marked and figure.shows(digits, number.ratio())
    }
    :missing(_) => text == "?"
    :error(_) => text == "error"
  }
}

// Whether it's a number that rests on a guess.
pub fn Outcome.is_estimate(self) -> Bool { self is :known(_, guesses) and not guesses.is_empty() }

// What's written in the notes.
pub fn Outcome.text(self) -> Text {
  claim @is_shown_by(result)
  claim match self {
    :known(number, guesses) =>
      result == (if guesses.is_empty() { "" } else { "~" }) + figure.text_of(number)
    :missing(_) => result == "?"
    :error(_) => result == "error"
  }

  // A number that's cut short never passes for an exact one, nor the other way round.
  claim result.ends_with("…")
    == (self is :known(number, _) and not figure.digits_end(number.ratio()))

  match self {
    :known(number, guesses) => {
      digits = figure.text_of(number)
      if guesses.is_empty() { digits } else { "~" + digits }
    }
    :missing(_) => "?"
    :error(_) => "error"
  }
}

// Works out the formula of mark `at`. `inputs` has a group for each of its references: one outcome
// for a name, and all that are added up for a total.
pub fn work_out(at: Size, formula: Formula, inputs: [List<Outcome>]) -> Outcome {
  claim result.follows_from(at, formula, inputs)

  if inputs.any(group => group.any(input => input is :error(_))) { return :error(:inherited) }
  if inputs.any(group => group.any(input => input is :missing(_))) {
    return :missing(gaps_in(inputs))
  }

  values = inputs.map(group => total(group))
  value = formula.expression.value(values) catch _ { return :error(:division_by_zero) }
  var guesses = guesses_in(inputs)
  if formula.has_guess { _ = guesses.add(at) }
  :known(value, guesses)
}

pub fn total(group: [Outcome]) -> Fraction {
  claim result.is_exactly(exact_total(group))

  var sum = Fraction.whole(Integer.from_int(0))
  for at, input in group {
    :known(amount, _) = input else panic("only numbers are added up")
    spec exact = exact_total(group[..at])
    spec added = sum.ratio().plus(amount.ratio())
    proof ratio.same_sums(sum.ratio(), amount.ratio(), exact, amount.ratio())
    sum = sum.plus(amount)
    proof ratio.same_is_transitive(sum.ratio(), added, exact.plus(amount.ratio()))
  }

  sum
}

fn guesses_in(inputs: [List<Outcome>]) -> Set<Size> {
  claim every guess: Size {
    result.has(guess) == any group in inputs {
      any input in group { input.rests_on(guess) }
    }
  }

  var guesses = Set<Size>()
  for at, group in inputs {
    invariant every guess: Size {
      guesses.has(guess) == any done in inputs[..at] {
        any input in done { input.rests_on(guess) }
      }
    }

    guesses.add_all(guesses_in_group(group))
  }

  guesses
}

fn guesses_in_group(group: [Outcome]) -> Set<Size> {
  claim every guess: Size {
    result.has(guess) == any input in group { input.rests_on(guess) }
  }

  var guesses = Set<Size>()
  for at, input in group {
    invariant every guess: Size {
      guesses.has(guess) == any done in group[..at] { done.rests_on(guess) }
    }

    if input is :known(_, theirs) { guesses.add_all(theirs) }
  }

  guesses
}

fn gaps_in(inputs: [List<Outcome>]) -> Set<Size> {
  claim every gap: Size {
    result.has(gap) == any group in inputs {
      any input in group { input.waits_for(gap) }
    }
  }

  var gaps = Set<Size>()
  for group in inputs {
    spec earlier = gaps
    for position, input in group {
      invariant every gap: Size {
        gaps.has(gap) == (earlier.has(gap) or any done in group[..position] { done.waits_for(gap) })
      }

      if input is :missing(theirs) { gaps.add_all(theirs) }
    }
  }

  gaps
}
