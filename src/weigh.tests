fn weighed(text: Str, name: Str) -> List<Text> {
  weigh(text, name).summary.lines().map(line => line.trim_prefix("  line 1: "))
}

test "a guess rests on itself" {
  expect weighed(`{Tips = ~900 from 800 to 1,200}`, "tIPS") == [
    "Tips is ~900, from 800 to 1,200",
    "Tips moves it by 400, giving ~800 at 800 and ~1,200 at 1,200",
  ]

  expect weighed(`{tips = ~900}`, "tips") == ["tips is ~900", "tips has no range"]
}

test "a result that's firm, missing or an error has just one line" {
  text = `{a = ~1 from 0 to 2} {b = 5} {c = a * b} {d = ?} {e = a / 0} {f = f + a}`
  expect weighed(text, "b") == ["b is 5"]
  expect weighed(text, "d") == ["d is ?"]
  expect weighed(text, "e") == ["e is error"]
  expect weighed(text, "f") == ["f is error"]
}

test "a guess that's used twice is at the same end both times" {
  expect weighed(`{c = b - a} {b = a} {a = ~9 from 8 to 12}`, "c")
    == ["c is ~0, from -4 to 4", "a moves it by 0, giving ~0 at 8 and ~0 at 12"]
}

test "digits that never end break nothing on the way to a result, and are no mistake" {
  text = `{people = ~4 from 3 to 5} {each = 100 / people} {all = each * 3}`
  expect weighed(text, "all")
    == ["all is ~75, from 60 to 100", "people moves it by 40, giving ~100 at 3 and ~60 at 5"]
  expect weigh(text, "all").mistakes.is_empty()
}

test "a division by zero breaks a result, even on the way to it, but is no mistake" {
  text = `{people = ~4 from 0 to 5} {each = 100 / people} {all = each * 3}`
  expect weighed(text, "all")
    == ["all is ~75, with no bounds", "people can break it, giving error at 0 and ~60 at 5"]
  expect weigh(text, "all").mistakes.is_empty()
}

test "a total moves with each of its amounts that a guess moves, and breaks if one does" {
  text = `{a = ~2 from 0 to 4 #x} {5 #x} {a / 3 #x} {b = sum(#x)} {8 / a #y} {a #y} {c = sum(#y)}`
  expect weighed(text, "b")[1] == "a moves it by 5.3333…, giving ~5 at 0 and ~10.3333… at 4"
  expect weighed(text, "c")[1] == "a can break it, giving error at 0 and ~6 at 4"
}

test "a move has a … only if its own digits never end" {
  expect weighed(`{a = ~2 from 1 to 4} {b = a / 3}`, "b") == [
    "b is ~0.6666…, from 0.3333 to 1.3334",
    "a moves it by 1, giving ~0.3333… at 1 and ~1.3333… at 4",
  ]
}

test "moves that look the same are in order of their exact sizes" {
  text = `{a = ~0 from 0 to 1} {b = ~0 from -2 to 0} {c = (a + b) / 300,000}`
  expect weighed(text, "c")[1..] == [
    "b moves it by 0.0000…, giving ~-0.0000… at -2 and ~0 at 0",
    "a moves it by 0.0000…, giving ~0 at 0 and ~0.0000… at 1",
  ]
}

test "what a result doesn't need can't break it" {
  expect weighed(`{a = ~1 from 0 to 2} {b = 1 / a} {c = a * 2}`, "c")
    == ["c is ~2, from 0 to 4", "a moves it by 4, giving ~0 at 0 and ~4 at 2"]
}

test "ties keep the notes' order, however many there are" {
  kinds = ["~1", "~1 from 1 to 9", "~1 from 0 to 1", "~1 from 1 to 11"]
  var text = "", formula = "0"
  for at in 0..100 {
    text.add("\{n{at} = {kinds[at % 4]}}")
    formula = if at % 4 == 2 { "1 / n{at} + {formula}" } else { "n{at} + {formula}" }
  }

  names = weighed("{text} \{all = {formula}}", "all")[1..].map(line => copy line.cut(' ').0)
  expect names == [2, 3, 1, 0].flat_map(kind => List.filled_by(25, at => "n{at * 4 + kind}"))
}
