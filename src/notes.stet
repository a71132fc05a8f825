// Finds the marks in the notes, and writes new results into them.
import scan { LineIndex, Scanner }
import ./doubtful_headings
import ./mark { Mark }
import ./mistake { Mistake, Refused }
import ./sections { Heading, Outline, Span }
import ./spelling
import ./syntax

pub type Notes {
  pub readonly text: Str,
  pub readonly outline: Outline = Outline([]),
  pub readonly marks: List<Mark> = [],

  // The position of the mark that has each name, by its key.
  pub readonly named: Map<Text, Size> = Map(),
}
  // So no two marks have the same name.
  claim every at, mark in @marks {
    if mark.name is some(name) {
      spelling.key(name) returns _ and @named.get(spelling.key(name)) == at
    }
  }
  claim every key, at in @named {
    at < @marks.size and @marks[at].name is some(name) and spelling.key(name) == key
  }

const braces = ascii_set("\{}")

// Every brace is part of a mark unless it follows a backslash, so a slip can't turn an amount into
// prose and leave it out of its total.
pub fn read(text: Str) -> Notes fails Refused {
  claim if succeeds { result.text == text }

  // A run overwrites what follows each =>, so no amount may be there and nowhere else.
  claim if succeeds {
    every mark in result.marks {
      not is_gap_with_digits(mark) and not is_unknown_name_with_digits(mark, result.marks)
    }
  }

  var notes = Notes { text }, headings = List<Heading>(), mistakes = List<Mistake>()
  lf_text = with_lf_endings(text)
  lines = LineIndex.new(lf_text)
  var input = scan.new(text), mark_spans = List<Span>()
  var has_unread_mark = false, has_section_total = false
  while not input.is_at_end() {
    invariant if mistakes.is_empty() {
      not has_unread_mark and every mark in notes.marks { not is_gap_with_digits(mark) }
    }

    start = input.offset()
    if start == 0 or lf_text[start - 1] == '\n' {
      seen = spelling.as_seen(lf_text[start..].cut('\n').0)
      if sections.read_heading(seen, lines.line_at(start)) is some(heading) {
        headings.push(heading)
      }
    }

    if input.eat(`\{`) or input.eat(`\}`) { continue }
    if input.peek_byte() is not some('{' | '}') {
      _ = input.next()
      continue
    }

    line = lines.line_at(start)
    found: Mark? = read_braces(edit input, line) catch mistake {
      mistakes.push(mistake)
      has_unread_mark = true
      none
    }

    mark_spans.push(Span { first: line, end: lines.line_at(input.offset() - 1) + 1 })
    mark = found else continue
    if mark.has_section_total() { has_section_total = true }
    if number_after_gap(mark) is some(mistake) { mistakes.push(mistake) }
    notes.add(mark) catch mistake { mistakes.push(mistake) }
  }

  // A mark that can't be read may have any name.
  if not has_unread_mark {
    mistakes.append(notes.marks.filter_map(mark => notes.arrow_for_equals(mark)))
  }

  if has_section_total {
    mistakes.append(doubtful_headings.find(lf_text, headings, mark_spans))
  }

  if not mistakes.is_empty() { fail Refused { mistakes: mistakes.sorted_by(it => it.line) } }

  notes.outline = Outline(headings)
  notes
}

// Reads the mark that begins at the next brace, which is on this line.
fn read_braces(edit input: Scanner, line: Int) -> Mark fails Mistake {
  if not input.eat("\{") {
    _ = input.next()
    fail Mistake { line, message: stray_brace }
  }

  start = input.offset()
  inside = input.eat_until_one_of(braces)
  if not input.eat("}") { fail Mistake { line, message: unclosed_brace } }
  syntax.read_mark(inside, start, line) catch slip {
    fail Mistake { line, message: slip.advice(inside) }
  }
}

// The mistake in {bonus = ? => 500}.
fn number_after_gap(mark: Mark) -> Mistake? {
  claim if is_gap_with_digits(mark) { result is not none }

  if mark.formula is not none { return none }
  number = try mark.shown_number()
  problem = "{mark.label()} is missing but shows {number}"
  advice = if number.ends_with("…") {
    "put its exact amount or formula in place of the ?, or delete that number"
  } else {
    "put that number in place of the ?, or delete it"
  }

  Mistake { line: mark.line, message: "{problem}, so {advice}" }
}

// The mistake in {wages => 52,300}, if nothing is named wages.
fn Notes.arrow_for_equals(self, mark: Mark) -> Mistake? {
  claim if is_unknown_name_with_digits(mark, @marks) { result is not none }

  name = try mark.quoted_name()
  number = try mark.shown_number()
  if @named.has(spelling.key(name)) { return none }
  tags = if mark.tags.is_empty() { "" } else { " with its tags" }
  advice = if number.ends_with("…") {
    "give that name to its exact amount or formula"
  } else {
    "write \{{name} = {number}}{tags} if that's its amount"
  }

  Mistake { line: mark.line, message: "nothing is named {name}, so {advice}, or correct the name" }
}

spec fn has_digits_after_arrow(mark: Mark) -> Bool {
  mark.slot is some(slot) and any byte in slot.shown.bytes { '0' <= byte <= '9' }
}

spec fn is_gap_with_digits(mark: Mark) -> Bool {
  has_digits_after_arrow(mark) and mark.formula is none
}

spec fn is_unknown_name_with_digits(mark: Mark, marks: [Mark]) -> Bool {
  has_digits_after_arrow(mark)
    and mark.name is none
    and mark.formula is some(formula)
    and formula.expression is :reference(at)
    and formula.references.get(at) is some(:name(name))
    and not (formula.has_guess or mark.source.has('('))
    and not any other in marks {
      other.name is some(own) and spelling.key(own) == spelling.key(name)
    }
}

// As in Markdown, a line ends with LF, CR LF or a CR alone. Every byte keeps its position.
fn with_lf_endings(text: Str) -> Text { text.replace("\r\n", " \n").replace("\r", "\n") }

const stray_brace = `this } closes nothing (for a plain brace, write \})`
const unclosed_brace = `this { is never closed (for a plain brace, write \{)`

fn Notes.add(edit self, take mark: Mark) {
  claim if succeeds { identical(@marks, old @marks + [mark]) }

  if mark.name is some(name) {
    key = spelling.key(name)
    if @named.get(key) is some(first) {
      message = "{name} is already the name of the mark on line {@marks[first].line}"
      fail Mistake { line: mark.line, message }
    }

    @named[key] = @marks.size
  }

  @marks.push(mark)
}

// The notes with `results[i]` in the slot of mark i, if it has one.
pub spec fn Notes.filled(self, results: [Text]) -> [u8] {
  (done, end) = @filled_up_to(@marks.size, results)
  done + (@text.bytes.slice(end, @text.size) else [])
}

// The new text as far as the first `count` marks' results, and how much of the old one it replaces.
spec fn Notes.filled_up_to(self, count: Int, results: [Text]) -> ([u8], Int) {
  if not 0 < count <= min(@marks.size, results.size) { return ([], 0) }
  (done, end) = @filled_up_to(count - 1, results)
  slot = @marks[count - 1].slot else return (done, end)
  between = @text.bytes.slice(end, slot.start) else []
  (done + between + slot.lead.bytes + results[count - 1].bytes, slot.start + slot.shown.size)
}

pub fn Notes.with_results(self, results: [Text]) -> Text {
  require results.size == @marks.size
  claim result == @filled(results)
  claim own_words(result) == own_words(@text)

  var text = "", done = 0
  for at, mark in @marks {
    invariant @filled_up_to(at, results) == (text.bytes, done)

    slot = mark.slot else continue
    text.add("{@text[done..slot.start]}{slot.lead}{results[at]}")
    done = slot.start + slot.shown.size
  }

  text.add(@text[done..])
  if own_words(text) != own_words(@text) { panic("refreshing the results would change the prose") }
  text
}

// The text without its results. This checks the code above, so it shares nothing with it.
pub fn own_words(text: Str) -> List<u8> {
  var words = List<u8>(), mark_start: Int? = none
  for at, byte in text.bytes {
    if byte == '{' and (at == 0 or text[at - 1] != '\\') { mark_start = words.size }
    if byte == '}' and mark_start.take() is some(start) {
      // A => inside a title's quotes isn't the result's.
      after_titles = start + (words[start..].find_last('"') else 0)
      words.truncate(after_titles + words[after_titles..].cut_bytes("=>").0.trim_end().size)
    }

    words.push(byte)
  }

  words
}
