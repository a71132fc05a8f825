import ./links
import ./notes
import ./outcome { Outcome }

fn outcomes(text: Str) -> List<Outcome> { evaluate(links.link(notes.read(text))) }

fn results(text: Str) -> Text { outcomes(text).map(found => found.text()).join(" ") }

test "a formula may come before what it needs" {
  expect results(`{c = B * 2} {b = a + 1} {A = 1.5}`) == "5 2.50 1.50"
}

test "an old result is never used" { expect results(`{b + 1} {b = 1 + 1 => 100}`) == "3 2" }

test "a guess marks all that follows from it, and nothing else" {
  expect results(`{c + 1} {c = a + b} {a = ~1} {b = 2} {b + 1}`) == "~4 ~3 ~1 2 3"
}

test "a missing amount leaves all that follows from it without a number" {
  expect results(`{c + 1} {c = a + b} {a = ?} {b = ~2} {b + 1}`) == "? ? ? ~2 ~3"
}

test "a misspelled name isn't zero" {
  expect outcomes(`{wages = 5} {a = wagse + 1} {a}`)[1..]
    == [:error(:unresolved(["nothing is named wagse"])), :error(:inherited)]
}

test "a cycle spoils only itself and what needs it" {
  found = outcomes(`{a + 1} {a = b} {b = a + c} {c = 1} {d = d} {c + 1}`)
  expect found[..3] == [:error(:inherited), :error(:circular), :error(:circular)]
  expect found[4] == :error(:circular) and found[5].text() == "2"
}

test "a long chain doesn't overflow the stack" {
  var text = ""
  for n in 0..5_000 { text.add("\{n{n} = n{n + 1} + 1}") }
  expect outcomes(text + `{n5000 = ~0}`)[0].text() == "~5,000"
}
