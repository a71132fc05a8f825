// Finds the lines that may or may not be meant to begin a section: underlines, and headings that
// are inside a code fence.
import unicode
import ./mistake { Mistake }
import ./sections { Heading, Span }
import ./spelling

// Every line of `text` ends with LF. `mark_spans` has the lines that each mark is written on.
pub fn find(text: Str, headings: [Heading], mark_spans: [Span]) -> List<Mistake> {
  heading_lines = Set.of(headings.map(heading => heading.line))
  var mark_lines = Set<Int>()
  for span in mark_spans {
    for line in span.first..span.end { _ = mark_lines.add(line) }
  }

  var mistakes = List<Mistake>(), line = 0
  var open_fence: Int? = none, is_in_front_matter = false, is_under_words = false
  for written in text.split('\n') {
    line += 1
    seen = spelling.as_seen(written)
    is_heading = heading_lines.has(line)
    if seen.trim_end() == "---" and (line == 1 or is_in_front_matter) {
      is_in_front_matter = line == 1
    } else if is_fence(seen) {
      open_fence = if open_fence is none { line } else { none }
    } else if open_fence is some(fence) {
      if is_heading { mistakes.push(fenced_heading(line, fence)) }
    } else if is_under_words and is_rule(seen) {
      mistakes.push(underline(line))
    }

    is_under_words = not is_heading and not mark_lines.has(line) and has_letter_or_digit(seen)
  }

  mistakes
}

fn is_fence(seen: Str) -> Bool {
  indent = seen.skip(0, " ")
  indent <= 3 and seen[indent..].starts_with("```")
}

fn is_rule(seen: Str) -> Bool {
  rule = seen.trim().bytes
  rule.size >= 3 and (rule.all(byte => byte == '=') or rule.all(byte => byte == '-'))
}

fn has_letter_or_digit(seen: Str) -> Bool {
  seen.chars.any(c => unicode.is_letter(c) or unicode.is_digit(c))
}

fn underline(line: Int) -> Mistake {
  advice = "write a # heading, or put a blank line between"
  Mistake { line, message: "this underline may be meant for a title, so {advice}" }
}

fn fenced_heading(line: Int, fence: Int) -> Mistake {
  advice = "indent the line by four spaces, or close the fence"
  Mistake { line, message: "this heading is in line {fence}'s fence, so {advice}" }
}
