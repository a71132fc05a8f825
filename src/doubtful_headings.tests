// Underlines and fences, on notes that are generated. Each line's row says what a reader takes it
// for, so nothing here looks at its characters.
import random { Rng }
import ./refresh
import ./refusals { mistakes_in, refused_lines, with_lines }

type Role = words | heading | rule | fence | fence_with_words | amount | nothing

table Line      | text: Str           | role: Role {
  title         | "Bob"               | :words
  heading       | "# Ann"             | :heading
  dashes        | "---"               | :rule
  fence         | "```"               | :fence
  amount        | `Paid {1 #t} today` | :amount
  equals        | "==="               | :rule
  blank         | ""                  | :nothing
  year          | "(2026)"            | :words
  cyrillic      | "Доход"             | :words
  arabic_digits | "٢٠٢٦"              | :words
  tag           | "#Bob"              | :words
  plain_braces  | `\{Bob\}`           | :words
  indented      | "    # 1042"        | :words
  subheading    | "   ## 1042"        | :heading
  long_dashes   | "\t------ "         | :rule
  long_equals   | "     ====\t"       | :rule
  named_fence   | "   ````text"       | :fence_with_words
  two_dashes    | "--"                | :nothing
  two_equals    | "=="                | :nothing
  mixed         | "===---"            | :nothing
  spaced        | "--- ---"           | :nothing
  stars         | "***"               | :nothing
  deep_ticks    | "    ```"           | :nothing
  tabbed_ticks  | "\t```"             | :nothing
  two_ticks     | "``"                | :nothing
  tildes        | "~~~"               | :nothing
}

// The position of the line that opens the fence which this one is in.
fn fence_around(lines: [Line], at: Int) -> Int? {
  is_open = lines[..at].count(line => line.role is :fence | :fence_with_words) % 2 == 1
  if not is_open { return none }
  lines[..at].find_last_where(line => line.role is :fence | :fence_with_words)
}

fn is_underline(lines: [Line], at: Int) -> Bool {
  if at == 0 or lines[at].role is not :rule or fence_around(lines, at) is not none { return false }
  if lines[0] is :dashes and lines[1..].find(:dashes) == at - 1 { return false }
  lines[at - 1].role is :words | :fence_with_words
}

fn expected_mistakes(lines: [Line]) -> List<Text> {
  var mistakes = List<Text>()
  for at, line in lines {
    if is_underline(lines, at) {
      advice = "write a # heading, or put a blank line between"
      mistakes.push("{at + 1}: this underline may be meant for a title, so {advice}")
    }

    if line.role is :heading and fence_around(lines, at) is some(fence) {
      advice = "indent the line by four spaces, or close the fence"
      mistakes.push("{at + 1}: this heading is in line {fence + 1}'s fence, so {advice}")
    }
  }

  mistakes
}

fn written(lines: [Line]) -> Text { lines.map(line => "{line.text}\n").join("") }

// Half of them are from the first six, so that those often meet.
fn some_lines(edit rng: Rng) -> List<Line> {
  var lines = List<Line>()
  for _ in 0..rng.below(14) {
    lines.push(Line.all[rng.below(if rng.below(2) == 0 { 6 } else { Line.all.size })])
  }

  lines
}

test "any two lines are refused just if they leave a doubt" {
  openings: List<List<Line>> = [[], [:blank], [:dashes], [:fence], [:dashes, :dashes]]
  opening = each(openings)
  for first in Line.all {
    for second in Line.all {
      lines = opening + [first, second]
      expect (lines, with_lines(mistakes_in(written(lines) + `{sum(#t here)}`)))
        == (lines, expected_mistakes(lines))
    }
  }
}

// Any blank may stand for a space or end a line, and what's invisible may be anywhere.
fn disguised(edit rng: Rng, line: Line) -> Text {
  var text = ""
  for c in (line.text + " ".repeat(rng.below(2))).chars {
    if line is :amount | :plain_braces {
      text.push_char(c)
      continue
    }

    // The last of these is an invisible letter.
    if rng.below(6) == 0 {
      text.add(["\u{feff}", "\u{200b}", "\u{ad}", "\u{3164}"][rng.below(4)])
    }

    text.push_char(if c == ' ' { " \u{a0}\u{2003}\u{3000}".char_list()[rng.below(4)] } else { c })
  }

  text
}

test "notes with a section's total are refused for each doubt, as they look" (seed: u64) {
  var rng = random.new(seed), text = ""
  lines = some_lines(edit rng)
  ending = each("\n", "\r\n", "\r")
  for line in lines { text.add(disguised(edit rng, line) + ending) }

  total = each(`{sum(#t here)}`, `{a = 1 + round(sum(#t in "Ann"))} {sum(#t)}`)
  expect with_lines(mistakes_in(text + total)) == expected_mistakes(lines)
  expect mistakes_in(text + `{sum(#t)} sum(#t here)`).is_empty()
}

// What each line's own section adds up to.
fn totals(lines: [Text]) -> List<Text> {
  text = lines.map(line => line.replace("today", `{sum(#t here)}`)).join("\n")
  refresh.refresh(text).text.lines().filter_map(line => line.cut_text("=>").1.map(it => "{it}"))
}

test "a total is refused, or is the same whichever way a doubt is settled" (seed: u64) {
  var rng = random.new(seed)
  var lines: List<Line> = [:heading, :amount]
  lines.append(some_lines(edit rng))
  lines.push(:amount)
  as_written = totals(lines.map(line => "{line.text}")) catch _ { return }

  var as_titles = lines.map(line => "{line.text}"), as_prose = copy as_titles
  for at, line in lines {
    if is_underline(lines, at) {
      as_titles[at] = "# Title"
      as_prose[at] = "\n{line.text}"
    } else if line.role is :heading and fence_around(lines, at) is not none {
      as_titles[at] = "    {line.text}"
      as_prose[at] = "    {line.text}"
    }
  }

  expect totals(as_titles) == as_written and totals(as_prose) == as_written
}

test "a line that holds any part of a mark is no title" {
  above = each("Paid \{1\n#t} today", "\{1 #t\n} today", "Paid \{1 #t =>\r\n1}", "é \{1 #t}")
  expect refused_lines("{above}\n===\n\{sum(#t here)}").is_empty()
  expect refused_lines("\{1 +\n2\n---\n3 #t} \{sum(#t here)}").is_empty()
  expect refused_lines("\{1 #t\n}\nBob\n===\n\{sum(#t here)}") == [4]
}

test "a heading with a mark in it is refused in a fence, and a wrapped title isn't" {
  expect refused_lines("```\n# Flat # 2 \{1 #t}\n\{sum(#t in \"Flat\n# 2\")}") == [2]
}

test "doubts are printed in order among the other mistakes" {
  text = "\{a = 1}\n```\n# 1\n\{b = ? => 5}\n```\n\{c => 5}\nBob\n---\n\{a = sum(#t here)}\n"
  expect refused_lines(text) == [3, 4, 6, 8, 9]
  expect refused_lines(text + "\{d = 12,50}\n===\n") == [3, 4, 8, 9, 10]
}
