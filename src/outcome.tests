import ./figure { Figure }
import ./syntax

fn amount(text: Str, guesses: [Size] = []) -> Outcome {
  :known(Figure.read(text)?.fraction() else panic("that's a number"), Set.of(guesses))
}

// Works out a formula as mark 9.
fn outcome_of(text: Str, inputs: [List<Outcome>]) -> Outcome {
  work_out(9, syntax.read_mark(text, 0).formula else panic("that's a formula"), inputs)
}

test "each group of inputs is added up" {
  expect outcome_of("a - b", [[amount("0.1"), amount("0.2")], [amount("1")]]).text() == "-0.70"
}

test "a guess is passed on, even if it made no difference" {
  outcome = outcome_of("min(a, b) + ~0", [[amount("5")], [amount("900", [2, 3])]])
  expect outcome.text() == "~5"
  expect outcome is :known(_, guesses) and guesses == Set.of([2, 3, 9])
}

test "a missing input leaves no number, even if it would make no difference" {
  outcome = outcome_of("0 * a", [[:missing(Set.of([1])), amount("5"), :missing(Set.of([4]))]])
  expect outcome == :missing(Set.of([1, 4])) and outcome.text() == "?"
}

test "an error is passed on ahead of a missing amount" {
  outcome = outcome_of("a + b", [[:missing(Set.of([1]))], [:error(:circular)]])
  expect outcome == :error(:inherited) and outcome.text() == "error"
}

test "a formula that waits for a missing amount isn't tried yet" {
  expect outcome_of("a / 0", [[:missing(Set.of([1]))]]) == :missing(Set.of([1]))
}

test "a result whose digits never end is passed on exactly" {
  third = outcome_of("a / 3", [[amount("100")]])
  expect third.text() == "33.3333…"
  expect outcome_of("a * 3", [[third]]).text() == "100"
  expect outcome_of("a", [[third, third, third]]).text() == "100"
}

test "a division by zero is an error" {
  expect outcome_of("3 / a", [[amount("0.00")]]) == :error(:division_by_zero)
}
