import ./mistake { Mistake }
import ./refusals { mistakes_in }

const stray_brace = `this } closes nothing (for a plain brace, write \})`
const unclosed_brace = `this { is never closed (for a plain brace, write \{)`

test "marks are found inside sentences, and may wrap" {
  notes = read("Ann made \{wages = 5}, and\r\n\nwe gave \{45\n#charity} or \{gift = ?}.")
  expect notes.marks.map(mark => mark.label()) == ["wages", "\{45 #charity}", "gift"]
  expect notes.marks.map(mark => mark.line) == [1, 3, 4]
}

test "a brace after a backslash is prose" { expect read(`a \{ b \} c\`).marks.is_empty() }

test "every mistake is reported with its line" {
  expect mistakes_in("\{a = 1\n\{b = 2}\nc = 3}\n\{d = }\n\{e") == [
    Mistake { line: 1, message: unclosed_brace },
    Mistake { line: 3, message: stray_brace },
    Mistake { line: 4, message: "expected a number or a name before the }" },
    Mistake { line: 5, message: unclosed_brace },
  ]
}

test "one lost brace is enough to refuse the notes" {
  expect mistakes_in(`{1 #a} 2 #a} {sum(#a)}`) == [Mistake { line: 1, message: stray_brace }]
  expect mistakes_in(`{1 #a} {2 #a {sum(#a)}`) == [Mistake { line: 1, message: unclosed_brace }]
}

test "only results are rewritten" {
  notes = read(`é {a=1}, { a*2 #x } => {a=>}  {b = a =>  ~9,999 } \{a => 1\}`)
  expect notes.with_results(["1", "2", "1", "?"])
    == `é {a=1}, { a*2 #x => 2 } => {a=> 1}  {b = a =>  ? } \{a => 1\}`
}

test "the check on the prose sees any change but a result's" {
  before = own_words(`a => 1 {b + 1 #c => 2} \{d => 3\}`)
  expect own_words(`a => 1 {b + 1 #c} \{d => 3\}`) == before
  expect own_words(`a => 2 {b + 1 #c => 2} \{d => 3\}`) != before
  expect own_words(`a => 1 {b + 2 #c => 2} \{d => 3\}`) != before
  expect own_words(`a => 1 {b + 1 => 2} \{d => 3\}`) != before
  expect own_words(`a => 1 {b + 1 #c => 2} \{d => 4\}`) != before
}

test "the check on the prose isn't blinded by a => in a title" {
  expect own_words(`{sum(#a in "2025 => 2026") * 2 #b}`) != own_words(`{sum(#a in "2025 => 5}`)
}

test "the check on the prose sees the loss of any one character of ours" {
  title = each("A", "=>", "A => B", "= > ? ~5")
  prose = each("", `"`, "=> 5", `\{"=>\}`)
  ours = "{prose} \{b = sum(#a in \"{title}\" / \"{title}\") * 2 #c} {prose}"
  shown = ours.replace("#c}", "#c => 7}")
  expect own_words(shown) == own_words(ours)
  for at in 0..ours.size {
    expect own_words(ours[..at] + ours[at + 1..]) != own_words(shown)
  }
}

test "a name can't be given twice" {
  expect mistakes_in("\{café = 1}\n\{CAFE\u{301} = 1}")
    == [Mistake { line: 2, message: "CAFE\u{301} is already the name of the mark on line 1" }]
}
