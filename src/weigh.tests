import server/scenarios { CommandResult, read_file, run_command }
import ./main { printed, refusal, with_notes }
import ./refusals { dash_for_range }
import ./report { ranged }

const owing = `{tips = ~900 from 800 to 1,200} {bonus = ?} {owed = tips + bonus => 5}`

fn weighed(text: Str, name: Str) -> List<Text> {
  weigh(text, name).summary.lines().map(line => line.trim_prefix("  line 1: "))
}

// Expects this of --weigh, with or without --dry-run, and that the notes are left as they were.
fn expect_weighing(text: Str, name: Str, expected: CommandResult) {
  with_notes(text, () => {
    expect run_command("--weigh {name} {each("", "--dry-run ")}notes") == expected
    expect read_file("notes") == text
  })
}

test "a guess rests on itself" {
  expect weighed(`{Tips = ~900 from 800 to 1,200}`, "tIPS") == [
    "Tips is ~900, from 800 to 1,200",
    "Tips moves it by 400, giving ~800 at 800 and ~1,200 at 1,200",
  ]

  expect weighed(`{tips = ~900}`, "tips") == ["tips is ~900", "tips has no range"]
}

test "a result that's firm, missing or an error has just one line" {
  text = `{a = ~1 from 0 to 2} {b = 5} {c = a * b} {d = ?} {e = a / 0} {f = f + a}`
  expect weighed(text, "b") == ["b is 5"]
  expect weighed(text, "d") == ["d is ?"]
  expect weighed(text, "e") == ["e is error"]
  expect weighed(text, "f") == ["f is error"]
}

test "a guess that's used twice is at the same end both times" {
  expect weighed(`{c = b - a} {b = a} {a = ~9 from 8 to 12}`, "c")
    == ["c is ~0, from -4 to 4", "a moves it by 0, giving ~0 at 8 and ~0 at 12"]
}

test "digits that never end break nothing on the way to a result, and are no mistake" {
  text = `{people = ~4 from 3 to 5} {each = 100 / people} {all = each * 3}`
  expect weighed(text, "all")
    == ["all is ~75, from 60 to 100", "people moves it by 40, giving ~100 at 3 and ~60 at 5"]
  expect weigh(text, "all").mistakes.is_empty()
}

test "a division by zero breaks a result, even on the way to it, but is no mistake" {
  text = `{people = ~4 from 0 to 5} {each = 100 / people} {all = each * 3}`
  expect weighed(text, "all")
    == ["all is ~75, with no bounds", "people can break it, giving error at 0 and ~60 at 5"]
  expect weigh(text, "all").mistakes.is_empty()
}

test "a total moves with each of its amounts that a guess moves, and breaks if one does" {
  text = `{a = ~2 from 0 to 4 #x} {5 #x} {a / 3 #x} {b = sum(#x)} {8 / a #y} {a #y} {c = sum(#y)}`
  expect weighed(text, "b")[1] == "a moves it by 5.3333…, giving ~5 at 0 and ~10.3333… at 4"
  expect weighed(text, "c")[1] == "a can break it, giving error at 0 and ~6 at 4"
}

test "a move has a … only if its own digits never end" {
  expect weighed(`{a = ~2 from 1 to 4} {b = a / 3}`, "b") == [
    "b is ~0.6666…, from 0.3333 to 1.3334",
    "a moves it by 1, giving ~0.3333… at 1 and ~1.3333… at 4",
  ]
}

test "moves that look the same are in order of their exact sizes" {
  text = `{a = ~0 from 0 to 1} {b = ~0 from -2 to 0} {c = (a + b) / 300,000}`
  expect weighed(text, "c")[1..] == [
    "b moves it by 0.0000…, giving ~-0.0000… at -2 and ~0 at 0",
    "a moves it by 0.0000…, giving ~0 at 0 and ~0.0000… at 1",
  ]
}

test "what a result doesn't need can't break it" {
  expect weighed(`{a = ~1 from 0 to 2} {b = 1 / a} {c = a * 2}`, "c")
    == ["c is ~2, from 0 to 4", "a moves it by 4, giving ~0 at 0 and ~4 at 2"]
}

test "ties keep the notes' order, however many there are" {
  kinds = ["~1", "~1 from 1 to 9", "~1 from 0 to 1", "~1 from 1 to 11"]
  var text = "", formula = "0"
  for at in 0..100 {
    text.add("\{n{at} = {kinds[at % 4]}}")
    formula = if at % 4 == 2 { "1 / n{at} + {formula}" } else { "n{at} + {formula}" }
  }

  names = weighed("{text} \{all = {formula}}", "all")[1..].map(line => copy line.cut(' ').0)
  expect names == [2, 3, 1, 0].flat_map(kind => List.filled_by(25, at => "n{at * 4 + kind}"))
}

test "the guesses behind a result are weighed, largest first" with scenarios {
  expect_weighing(ranged, "FROM", CommandResult {
    stdout: printed([
      `from is ~8,653`,
      `  line 2: rate moves it by 1,018, giving ~7,635 at 10% and ~8,653 at 12%`,
      `  line 1: tips moves it by 68, giving ~8,636 at 800 and ~8,704 at 1,200`,
      `  line 4: state has no range`,
    ]),
  })
}

test "a guess that can break a result comes first, and mistakes are still printed" with scenarios {
  text = printed([
    `{idle = ~7 from 5 to 9} and {~20 from $15 to $25.50 #cost}.`,
    `{peak = ~10 from 0 to 20} and {tie = ~1 from 0 to 10 #cost}.`,
    `{days = ~4 from 0 to 5}, and {other = typo}.`,
    `{Total = sum(#cost) + min(peak, 20 - peak) + min(idle, 2) + 100 / days => 3}`,
  ])

  expect_weighing(text, "total", CommandResult {
    exit_code: 1,
    stdout: printed([
      `Total is ~58, with no bounds`,
      `  line 3: days can break it, giving error at 0 and ~53 at 5`,
      `  line 1: {~20 from $15 to $25.50 #cost} moves it by 10.50, giving ~53 at $15 and ~63.50 at $25.50`,
      `  line 2: peak moves it by 10, giving ~48 at 0 and ~48 at 20`,
      `  line 2: tie moves it by 10, giving ~57 at 0 and ~67 at 10`,
      `  line 1: idle moves it by 0, giving ~58 at 5 and ~58 at 9`,
    ]),
    stderr: "notes:3: can't work out other: nothing is named typo\n",
  })
}

test "an end that doesn't divide evenly is weighed like any other" with scenarios {
  text =
    printed([`{bill = ~100 from 90 to 120}`, `{people = ~4 from 3 to 5}`, `{each = bill / people}`])

  stdout = printed([
    `each is ~25, from 18 to 40`,
    `  line 2: people moves it by 13.3333…, giving ~33.3333… at 3 and ~20 at 5`,
    `  line 1: bill moves it by 7.50, giving ~22.50 at 90 and ~30 at 120`,
  ])

  expect_weighing(text, "each", CommandResult { stdout })
}

test "each expense in a running balance is weighed" with scenarios {
  text = printed([
    `{b0 = 900}`,
    `{e1 = ~20 from 15 to 30} {b1 = b0 - e1}`,
    `{e2 = ~20 from 10 to 50} {b2 = b1 - e2}`,
    `{e3 = ~20 from 15 to 30} {b3 = b2 - e3}`,
  ])

  stdout = printed([
    `b3 is ~840, from 790 to 860`,
    `  line 3: e2 moves it by 40, giving ~850 at 10 and ~810 at 50`,
    `  line 2: e1 moves it by 15, giving ~845 at 15 and ~830 at 30`,
    `  line 4: e3 moves it by 15, giving ~845 at 15 and ~830 at 30`,
  ])

  expect_weighing(text, "b3", CommandResult { stdout })
}

test "each receipt in a total is weighed at its own rate" with scenarios {
  text = printed([
    `{all = sum(#usd)}`,
    `{e1 = ~50 from 40 to 60} {e1 / 0.9 #usd}`,
    `{e2 = ~50 from 40 to 60} {e2 / 0.75 #usd}`,
  ])

  stdout = printed([
    `all is ~122.2222…, from 97.7777 to 146.6667`,
    `  line 3: e2 moves it by 26.6666…, giving ~108.8888… at 40 and ~135.5555… at 60`,
    `  line 2: e1 moves it by 22.2222…, giving ~111.1111… at 40 and ~133.3333… at 60`,
  ])

  expect_weighing(text, "all", CommandResult { stdout })
}

test "a guess is weighed along every way that it reaches a result" with scenarios {
  text = printed([
    `{pay = ~600 from 300 to 900 #in} {round(pay / 7) #in} {50 #in}`,
    `{net = sum(#in) - pay / 2}`,
  ])

  stdout = printed([
    `net is ~436, from -57 to 929`,
    `  line 1: pay moves it by 386, giving ~243 at 300 and ~629 at 900`,
  ])

  expect_weighing(text, "net", CommandResult { stdout })
}

test "a result that waits for a missing amount has nothing to weigh" with scenarios {
  expect_weighing(owing, "owed", CommandResult { stdout: "owed is ?\n" })
}

test "an unknown name is all that's printed" with scenarios {
  expect_weighing(owing + each("", `{1 / 0}`), "refund", CommandResult {
    exit_code: 2,
    stderr: "sums: nothing is named refund\n",
  })
}

test "notes that are refused aren't weighed" with scenarios {
  expected = refusal(["1: the guess is outside this range, so change one or the other"])
  expect_weighing(`{tips = ~1,300 from 800 to 1,200}`, each("tips", "typo"), expected)
}

test "a range that's written with a dash isn't weighed" with scenarios {
  text = `{wages = 50,000}, so the tax is {tax = round(wages * ~10-12%)}.`
  expect_weighing(text, "tax", refusal([dash_for_range]))
}
