// Finds the marks and the headings in the notes. Whether they can be trusted is for refusals.stet
// to say.
import scan { LineIndex, Scanner }
import ./mark { Mark }
import ./mistake { Mistake }
import ./sections { Heading, Span }
import ./spelling
import ./syntax

pub data Contents {
  lf_text: Text,  // The notes, with LF at the end of each line.
  marks: List<Mark> = [],
  unreadable: List<Unreadable> = [],
  mark_spans: List<Span> = [],  // The lines that each mark is written on, even an unreadable one.
  headings: List<Heading> = [],
}

// A mark that can't be read, and how many that can be read come before it.
pub data Unreadable { mistake: Mistake, marks_before: Size }

pub fn of(text: Str) -> Contents {
  var found = Contents { lf_text: with_lf_endings(text) }
  found.add_marks(text)
  found.headings = headings_in(found.lf_text, found.mark_spans)
  found
}

// As in Markdown, a line ends with LF, CR LF or a CR alone. Every byte keeps its position.
fn with_lf_endings(text: Str) -> Text { text.replace("\r\n", " \n").replace("\r", "\n") }

// Every brace is part of a mark unless it follows a backslash, so a slip can't turn an amount into
// prose and leave it out of its total.
fn Contents.add_marks(edit self, text: Str) {
  lines = LineIndex.new(@lf_text)
  var input = scan.new(text)
  while skip_prose(edit input) {
    line = lines.line_at(input.offset())
    @marks.push(read_braces(edit input, line)) catch mistake {
      @unreadable.push(Unreadable { mistake, marks_before: @marks.size })
    }

    @mark_spans.push(Span { first: line, end: lines.line_at(input.offset() - 1) + 1 })
  }
}

const braces = ascii_set("\{}")

// Moves to the next brace that isn't a plain one, and returns whether there is one.
fn skip_prose(edit input: Scanner) -> Bool {
  loop {
    prose = input.eat_until_one_of(braces)
    if input.is_at_end() { return false }
    if not prose.ends_with(`\`) { return true }
    _ = input.next()
  }
}

const stray_brace = `this } closes nothing (for a plain brace, write \})`
const unclosed_brace = `this { is never closed (for a plain brace, write \{)`

// Reads the mark that begins at the next brace, which is on this line.
fn read_braces(edit input: Scanner, line: Int) -> Mark fails Mistake {
  if not input.eat("\{") {
    _ = input.next()
    fail Mistake { line, message: stray_brace }
  }

  start = input.offset()
  inside = input.eat_until_one_of(braces)
  if not input.eat("}") { fail Mistake { line, message: unclosed_brace } }
  syntax.read_mark(inside, start, line) catch slip {
    fail Mistake { line, message: slip.advice(inside) }
  }
}

// A line that begins inside a mark is no heading. Only the last mark that began above it can reach
// it.
fn headings_in(lf_text: Str, mark_spans: [Span]) -> List<Heading> {
  var headings = List<Heading>(), line = 0, begun = 0
  for written in lf_text.split('\n') {
    line += 1
    while begun < mark_spans.size and mark_spans[begun].first < line { begun += 1 }
    if begun > 0 and line < mark_spans[begun - 1].end { continue }
    if sections.read_heading(spelling.as_seen(written), line) is some(heading) {
      headings.push(heading)
    }
  }

  headings
}
