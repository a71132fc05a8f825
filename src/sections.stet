// The sections of the notes, which Markdown headings such as `## Ann` begin.
part proofs/sections

import ./spelling

pub data Heading { line: Int, level: Int, key: Text }

// The lines from `first` up to, but not including, `end`.
pub data Span { first: Int, end: Int }

pub const whole = Span { first: 1, end: Int.max_value() }

// The claims on totals use `whole` too, so they wouldn't notice if it left a line out.
claim every line: Size {
  if line >= 1 { whole.first <= line < whole.end }
}

// A section lasts until the next heading that's no deeper, so it includes its subsections.
type Section { key: Text, span: Span, level: Int, parent: Size? }

pub type Outline {
  pub readonly headings: ProofOnly<List<Heading>>,
  sections: List<Section>,  // There's one for each heading.
  by_key: Map<Text, List<Size>>,
}
  claim are_in_order(@headings) and @sections.size == @headings.size
  claim every at, section in @sections {
    is_opened_by(@headings, at, section) and section.span == span_under(@headings, at)
  }
  claim is_index(@by_key, @headings, @headings.size)

// The lines from the heading at `at` up to the next one that's no deeper.
pub spec fn span_under(headings: [Heading], at: Size) -> Span {
  heading = headings.get(at) else return whole
  next = headings[at + 1..].first_where(later => later.level <= heading.level)
  Span { first: heading.line, end: next?.line else whole.end }
}

// The lines under the last heading that's on this line or above it.
pub spec fn span_around(headings: [Heading], line: Int) -> Span {
  at = headings.find_last_where(heading => heading.line <= line) else return whole
  span_under(headings, at)
}

// Whether the heading at `at` has the last of these keys, and is inside ones that have the others.
pub spec fn has_path(headings: [Heading], at: Size, keys: [Text]) -> Bool {
  at < headings.size
    and keys.size > 0
    and headings[at].key == keys[keys.size - 1]
    and is_below_path(headings, at, keys, keys.size - 1)
}

// Whether it's inside sections that have the first `count` of the keys, from the outside in.
spec fn is_below_path(headings: [Heading], at: Int, keys: [Text], count: Int) -> Bool {
  decreases count

  if not 0 < count <= keys.size { return true }
  any outer in 0..headings.size {
    encloses(headings, outer, at)
      and headings[outer].key == keys[count - 1]
      and is_below_path(headings, outer, keys, count - 1)
  }
}

spec fn encloses(headings: [Heading], outer: Int, inner: Int) -> Bool {
  0 <= outer < inner < headings.size
    and every at in outer + 1..=inner { headings[at].level > headings[outer].level }
}

// Whether the text begins with `indent` spaces and `level` #s, and then whitespace or its end.
spec fn begins_with_hashes(text: [u8], indent: Int, level: Int) -> Bool {
  end = indent + level
  0 <= indent <= end <= text.size
    and (every at in 0..indent { text[at] == ' ' })
    and (every at in indent..end { text[at] == '#' })
    and (end == text.size or text[end].is_space())
}

// Reads a heading from the start of `text`. Its title stops at a mark, so that refreshing a result
// can't rename a section.
pub fn read_heading(text: Str, line: Int) -> Heading? {
  // As in Markdown, a heading has one to six #s, after at most three spaces.
  claim every spaces in 0..=3 {
    every hashes in 1..=6 {
      if begins_with_hashes(text, spaces, hashes) { result?.level == hashes }
    }
  }

  claim if result is some(heading) {
    heading.line == line
      and 1 <= heading.level <= 6
      and any spaces in 0..=3 { begins_with_hashes(text, spaces, heading.level) }
  }

  indent = text.skip(0, " ")
  after = text.skip(indent, "#")
  level = after - indent
  if indent > 3 or level == 0 or level > 6 { return none }
  if text.get(after) is some(next) and not next.is_space() { return none }
  title = text[after..].cut('\n').0.cut('{').0
  Heading { line, level, key: spelling.key(without_closing_hashes(title.trim_end())) }
}

fn without_closing_hashes(title: Str) -> Str {
  last = title.words().last() else return title
  if last.bytes.all(byte => byte == '#') { title.trim_suffix(last) } else { title }
}

pub fn Outline.new(headings: [Heading]) -> Outline {
  require every at in 1..headings.size { headings[at - 1].line < headings[at].line }
  claim result.headings == headings

  var sections = List<Section>(), by_key = Map<Text, List<Size>>(), open = List<Size>()
  for at, heading in headings {
    invariant is_outlined(headings, at, sections, open, at)
    invariant is_index(by_key, headings, at)

    while open.last() is some(last) and sections[last].level >= heading.level {
      invariant is_outlined(headings, at, sections, open, at + 1)

      proof ends_at(headings, last, at)
      sections[last].span.end = heading.line
      _ = open.pop()
    }

    span = Span { first: heading.line, end: whole.end }
    sections.push(Section { key: heading.key, span, level: heading.level, parent: open.last() })
    by_key.get_or_insert(heading.key, []).push(at)
    open.push(at)
  }

  Outline { headings: proof_only(headings), sections, by_key }
}

// The innermost section that has this line. Above the first heading, that's the whole of the notes.
pub fn Outline.around(self, line: Int) -> Span {
  claim result == span_around(@headings, line)

  begun = @sections.partition_point(section => section.span.first <= line)
  if begun == 0 { whole } else { @sections[begun - 1].span }
}

pub fn keys_of(titles: [Text]) -> List<Text> { titles.map(title => spelling.key(title)) }

// The sections that have the last of these titles, and are inside ones that have the others.
pub fn Outline.find(self, titles: [Text]) -> List<Span> {
  claim keys_of(titles) returns _ and are_spans_of_path(@headings, keys_of(titles), result)

  keys = keys_of(titles)
  last = keys.last() else return []
  candidates = @by_key.get(last) else return []
  found = candidates.filter(at => @is_inside(at, keys, keys.size - 1))
  prove every at in 0..@headings.size { found.has(at) == has_path(@headings, at, keys) }
  prove every i in 1..found.size { found[i - 1] < found[i] }
  found.map(at => @sections[at].span)
}

pub spec fn are_spans_of_path(headings: [Heading], keys: [Text], spans: [Span]) -> Bool {
  (every at in 0..headings.size {
    if has_path(headings, at, keys) { spans.has(span_under(headings, at)) }
  })
    and (every span in spans {
      any at in 0..headings.size {
        has_path(headings, at, keys) and span == span_under(headings, at)
      }
    })
    and every i in 1..spans.size { spans[i - 1].first < spans[i].first }
}

fn Outline.is_inside(self, section: Size, keys: [Text], count: Size) -> Bool {
  proved require count <= keys.size
  claim result == is_below_path(@headings, section, keys, count)

  var unmatched = count, above = @sections[section].parent
  spec var inner = section
  while unmatched > 0 and above is some(at) {
    invariant inner < @sections.size and above == @sections[inner].parent and unmatched <= count
    invariant is_below_path(@headings, section, keys, count)
      == is_below_path(@headings, inner, keys, unmatched)

    proof nearest_title_will_do(@headings, inner, at, keys, unmatched)
    if @sections[at].key == keys[unmatched - 1] { unmatched -= 1 }
    above = @sections[at].parent
    spec inner = at
  }

  unmatched == 0
}
