// What one mark comes to, given what its inputs came to. Marks are named by their positions.
import big { Integer }
import ./figure { Figure }
import ./formula { Formula }
import ./fraction { Fraction }

// Only a known outcome holds a number, so there's no zero to mistake for a missing amount.
pub type Outcome =
  | known(Figure, guesses: Set<Size>)  // The marks with a ~ that it rests on.
  | missing(gaps: Set<Size>)           // The marks with a ? that it's waiting for.
  | error(Problem)

pub type Problem = unresolved(Text) | circular | division_by_zero | endless | inherited

pub spec fn Outcome.rests_on(self, guess: Size) -> Bool {
  self is :known(_, guesses) and guesses.has(guess)
}

// What's written in the notes.
pub fn Outcome.text(self) -> Text {
  claim match self {
    :known(figure, guesses) => result == (if guesses.is_empty() { "" } else { "~" }) + figure.text()
    :missing(_) => result == "?"
    :error(_) => result == "error"
  }

  match self {
    :known(figure, guesses) => if guesses.is_empty() { figure.text() } else { "~" + figure.text() }
    :missing(_) => "?"
    :error(_) => "error"
  }
}

// Works out the formula of mark `at`. `inputs` has a group for each of its references: one outcome
// for a name, and all that are added up for a total.
pub fn work_out(at: Size, formula: Formula, inputs: [List<Outcome>]) -> Outcome {
  // There's no number unless every input has one.
  claim if result is :known(_, _) {
    every group in inputs {
      every input in group { input is :known(_, _) }
    }
  }

  // A number rests on its own guess and on its inputs' guesses, and on no others.
  claim if result is :known(_, _) {
    every guess: Size {
      result.rests_on(guess)
        == ((guess == at and formula.has_guess) or any group in inputs {
          any input in group { input.rests_on(guess) }
        })
    }
  }

  if inputs.any(group => group.any(input => input is :error(_))) { return :error(:inherited) }
  if inputs.any(group => group.any(input => input is :missing(_))) {
    return :missing(gaps_in(inputs))
  }

  values = inputs.map(group => total(group))
  value = formula.expression.value(values) catch _ { return :error(:division_by_zero) }
  figure = Figure.exactly(value) else return :error(:endless)
  var guesses = guesses_in(inputs)
  if formula.has_guess { _ = guesses.add(at) }
  :known(figure, guesses)
}

fn total(group: [Outcome]) -> Fraction {
  var sum = Fraction.whole(Integer.from_int(0))
  for input in group {
    :known(figure, _) = input else panic("only numbers are added up")
    sum = sum.plus(figure.fraction())
  }

  sum
}

fn guesses_in(inputs: [List<Outcome>]) -> Set<Size> {
  claim every guess: Size {
    result.has(guess) == any group in inputs {
      any input in group { input.rests_on(guess) }
    }
  }

  var guesses = Set<Size>()
  for at, group in inputs {
    invariant every guess: Size {
      guesses.has(guess) == any done in inputs[..at] {
        any input in done { input.rests_on(guess) }
      }
    }

    guesses.add_all(guesses_in_group(group))
  }

  guesses
}

fn guesses_in_group(group: [Outcome]) -> Set<Size> {
  claim every guess: Size {
    result.has(guess) == any input in group { input.rests_on(guess) }
  }

  var guesses = Set<Size>()
  for at, input in group {
    invariant every guess: Size {
      guesses.has(guess) == any done in group[..at] { done.rests_on(guess) }
    }

    if input is :known(_, theirs) { guesses.add_all(theirs) }
  }

  guesses
}

fn gaps_in(inputs: [List<Outcome>]) -> Set<Size> {
  var gaps = Set<Size>()
  for group in inputs {
    for input in group {
      if input is :missing(theirs) { gaps.add_all(theirs) }
    }
  }

  gaps
}
