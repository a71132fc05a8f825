import ./notes

fn outline_of(lines: [Str]) -> Outline { notes.read(lines.join("\r\n")).outline }

fn household() -> Outline {
  outline_of(["Intro", "# Ann", "## Work", "### Gifts", "text", "## Home", "# Bob", "## Gifts"])
}

test "a heading is as in Markdown" {
  expect read_heading("## Ann's  Shop ##\r\nmore", 3)
    == Heading { line: 3, level: 2, key: "ann's shop" }
  expect read_heading("   #\tC#", 1)?.key == "c#"
  expect read_heading("# Flat #2", 1)?.key == "flat #2"
  expect read_heading(`# Income {a => 5}`, 1)?.key == "income"
  expect read_heading(each("#tag", "    # code", "####### seven", "a # b", "\n# next"), 1) is none
}

test "a heading of any level begins a section, and ends one of the same level" {
  prefix = " ".repeat(each(0..4)) + "#".repeat(each(1..7))
  outline = outline_of(["{prefix} Ann", "text", "{prefix} Bob"])
  expect outline.find(["Ann"]) == [Span { first: 1, end: 3 }]
  expect outline.around(3) == Span { first: 3, end: whole.end }
}

test "a section includes its subsections" {
  expect household().find(["ANN"]) == [Span { first: 2, end: 7 }]
  expect household().find(["Work"]) == [Span { first: 3, end: 6 }]
  expect household().find(["Bob"]) == [Span { first: 7, end: whole.end }]
}

test "outer titles tell two sections apart" {
  expect household().find(["Gifts"]).size == 2
  expect household().find(["Ann", "Gifts"]) == [Span { first: 4, end: 6 }]
  expect household().find(["Bob", "Work"]).is_empty()
  expect household().find(["Work", "Ann", "Gifts"]).is_empty()
}

test "a line is in the section of the heading above it" {
  expect household().around(1) == whole
  expect household().around(each(4, 5)) == Span { first: 4, end: 6 }
}

test "a byte-order mark doesn't hide the first heading" {
  expect outline_of(["\u{feff}# Ann"]).find(["Ann"]).size == 1
}

test "a tag that wraps onto a new line isn't a heading" {
  expect outline_of([`{5`, `#ann}`]).find(["ann"]).is_empty()
}

type Level = Int where 1 <= it <= 6
type Title = ann | bob | gifts  // With so few, sections often share a title.

// The lines of the section whose heading is at `at`, if each line is a heading.
fn plain_span(headings: [(Level, Title)], at: Int) -> Span {
  later = headings[at + 1..].find_where(heading => heading.0 <= headings[at].0)
  Span { first: at + 1, end: later.map(distance => at + 2 + distance) else whole.end }
}

// Tries every choice of outer sections.
fn has_path(headings: [(Level, Title)], at: Int, path: [Title]) -> Bool {
  if headings[at].1 != path[path.size - 1] { return false }
  if path.size == 1 { return true }
  for outer in 0..at {
    is_around = at + 1 < plain_span(headings, outer).end
    if is_around and has_path(headings, outer, path[..path.size - 1]) { return true }
  }

  false
}

test "sections are found as a plain search finds them" (headings: List<(Level, Title)>) {
  lines = headings.map(((level, title)) => "{"#".repeat(level)} {title.name}")
  outline = notes.read(lines.join("\n")).outline
  for at in 0..headings.size { expect outline.around(at + 1) == plain_span(headings, at) }

  titles = [each(Title.all), each(Title.all), each(Title.all)]
  for size in 1..=3 {
    var expected = List<Span>()
    for at in 0..headings.size {
      if has_path(headings, at, titles[..size]) { expected.push(plain_span(headings, at)) }
    }

    expect outline.find(titles[..size].map(title => "{title.name}")) == expected
  }
}
