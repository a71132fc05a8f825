// The sections of the notes, which Markdown headings such as `## Ann` begin.
import ./syntax

pub data Heading { line: Int, level: Int, key: Text }

// The lines from `first` up to, but not including, `end`.
pub data Span { first: Int, end: Int }

pub const whole = Span { first: 1, end: Int.max_value() }

// A section lasts until the next heading that's no deeper, so it includes its subsections.
type Section { key: Text, span: Span, level: Int, parent: Size? }

pub type Outline { sections: List<Section>, by_key: Map<Text, List<Size>> }

// Whether the text begins with `indent` spaces and `level` #s, and then whitespace or its end.
spec fn begins_with_hashes(text: [u8], indent: Int, level: Int) -> Bool {
  end = indent + level
  0 <= indent <= end <= text.size
    and (every at in 0..indent { text[at] == ' ' })
    and (every at in indent..end { text[at] == '#' })
    and (end == text.size or text[end].is_space())
}

// Reads a heading from the start of `text`. Its title stops at a mark, so that refreshing a result
// can't rename a section.
pub fn read_heading(text: Str, line: Int) -> Heading? {
  // As in Markdown, a heading has one to six #s, after at most three spaces.
  claim every spaces in 0..=3 {
    every hashes in 1..=6 {
      if begins_with_hashes(text, spaces, hashes) { result?.level == hashes }
    }
  }

  claim if result is some(heading) {
    heading.line == line
      and 1 <= heading.level <= 6
      and any spaces in 0..=3 { begins_with_hashes(text, spaces, heading.level) }
  }

  indent = text.skip(0, " ")
  after = text.skip(indent, "#")
  level = after - indent
  if indent > 3 or level == 0 or level > 6 { return none }
  if text.get(after) is some(next) and not next.is_space() { return none }
  title = text[after..].cut('\n').0.cut('{').0
  Heading { line, level, key: syntax.key(without_closing_hashes(title.trim_end())) }
}

fn without_closing_hashes(title: Str) -> Str {
  (before, some(last)) = title.cut_last(' ') else return title
  if last.bytes.all(byte => byte == '#') { before } else { title }
}

pub fn Outline.new(headings: [Heading]) -> Outline {
  var sections = List<Section>(), by_key = Map<Text, List<Size>>(), open = List<Size>()
  for at, heading in headings {
    while open.last() is some(last) and sections[last].level >= heading.level {
      sections[last].span.end = heading.line
      _ = open.pop()
    }

    span = Span { first: heading.line, end: whole.end }
    sections.push(Section { key: heading.key, span, level: heading.level, parent: open.last() })
    by_key.get_or_insert(heading.key, []).push(at)
    open.push(at)
  }

  Outline { sections, by_key }
}

// The innermost section that has this line. Above the first heading, that's the whole of the notes.
pub fn Outline.around(self, line: Int) -> Span {
  begun = @sections.partition_point(section => section.span.first <= line)
  if begun == 0 { whole } else { @sections[begun - 1].span }
}

// The sections that have the last of these titles, and are inside ones that have the others.
pub fn Outline.find(self, titles: [Text]) -> List<Span> {
  keys = titles.map(title => syntax.key(title))
  last = keys.last() else return []
  candidates = @by_key.get(last) else return []
  candidates.filter(at => @is_inside(at, keys[..keys.size - 1])).map(at => @sections[at].span)
}

fn Outline.is_inside(self, section: Size, keys: [Text]) -> Bool {
  var unmatched = keys.size, above = @sections[section].parent
  while unmatched > 0 and above is some(at) {
    if @sections[at].key == keys[unmatched - 1] { unmatched -= 1 }
    above = @sections[at].parent
  }

  unmatched == 0
}
