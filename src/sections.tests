import ./notes

fn outline_of(lines: [Str]) -> Outline { notes.read(lines.join("\r\n")).outline }

fn household() -> Outline {
  outline_of(["Intro", "# Ann", "## Work", "### Gifts", "text", "## Home", "# Bob", "## Gifts"])
}

test "a heading is as in Markdown" {
  expect read_heading("## Ann's  Shop ##\r\nmore", 3)
    == Heading { line: 3, level: 2, key: "ann's shop" }
  expect read_heading("   #\tC#", 1)?.key == "c#"
  expect read_heading(`# Income {a => 5}`, 1)?.key == "income"
  expect read_heading(each("#tag", "    # code", "####### seven", "a # b", "\n# next"), 1) is none
}

test "a section includes its subsections" {
  expect household().find(["ANN"]) == [Span { first: 2, end: 7 }]
  expect household().find(["Work"]) == [Span { first: 3, end: 6 }]
  expect household().find(["Bob"]) == [Span { first: 7, end: whole.end }]
}

test "outer titles tell two sections apart" {
  expect household().find(["Gifts"]).size == 2
  expect household().find(["Ann", "Gifts"]) == [Span { first: 4, end: 6 }]
  expect household().find(["Bob", "Work"]).is_empty()
  expect household().find(["Work", "Ann", "Gifts"]).is_empty()
}

test "a line is in the section of the heading above it" {
  expect household().around(1) == whole
  expect household().around(each(4, 5)) == Span { first: 4, end: 6 }
}

test "a byte-order mark doesn't hide the first heading" {
  expect outline_of(["\u{feff}# Ann"]).find(["Ann"]).size == 1
}

test "a tag that wraps onto a new line isn't a heading" {
  expect outline_of([`{5`, `#ann}`]).find(["ann"]).is_empty()
}
