import ./refresh

const household: List<Text> = [
  `{1 #gift}`,
  `# Ann`,
  `{20 #gift #GIFT} {7 #pay}`,
  `## Spring`,
  `{~300 #gift}`,
  `# Bob`,
  `{2 * 2,000 #gift} {? #pay}`,
  `## Spring`,
  `{50,000 #gift}`,
]

// What a formula shows, or what's wrong with it, when it's put after a line of those notes.
fn total(formula: Str, after_line: Size = 9) -> Text {
  var lines = copy household
  lines.insert(after_line, "\{{formula}}")
  refreshed = refresh.refresh(lines.join("\n"))
  if refreshed.report.mistakes.first() is some(mistake) {
    return mistake.message.cut_text(": ").1 else panic("there is no reason")
  }

  shown = refreshed.text.lines()[after_line].cut_text("=> ").1 else panic("there's no result")
  shown.trim_suffix("}")
}

test "a total covers the whole of the notes, and counts each mark once" {
  expect total(`sum(#gift)`) == "~54,321"
}

test "a total may keep to a section and its subsections" {
  expect total(`sum(#gift in "Ann")`) == "~320"
  expect total(`sum(#gift in "bob")`) == "54,000"
  expect total(`sum(#gift in "Ann" / "Spring")`) == "~300"
  expect total(`sum(#gift here)`, after_line: 6) == "54,000"
  expect total(`sum(#gift here)`, after_line: 9) == "50,000"
  expect total(`sum(#gift here)`, after_line: 0) == "~54,321"
}

test "a total with a missing amount has no number" {
  expect total(`sum(#pay)`) == "?"
  expect total(`sum(#pay in "Ann")`) == "7"
}

test "a total of nothing is an error, and not zero" {
  expect total(`sum(#gfit)`) == "nothing in the notes is tagged #gfit"
  expect total(`sum(#pay here)`) == "nothing in this section is tagged #pay"
  expect total(`sum(#pay in "Ann" / "Spring")`) == `nothing in "Ann" / "Spring" is tagged #pay`
}

test "a section has to be the only one of its name" {
  expect total(`sum(#gift in "Cy")`) == `there's no section "Cy"`
  expect total(`sum(#gift in "Spring")`) == `"Spring" could be the section on line 4 or 8`
}

test "a total can't include itself" { expect total(`sum(#gift) #gift`) == "it depends on itself" }

// Pasting, joining two files or holding Option a moment too long puts these characters in.
test "a heading counts even with a character in it that can't be seen" {
  heading = each("#\u{a0}Bob Lee", "\u{feff}# Bob Lee", "# Bob\u{a0}Lee", "# Bob Lee\t##")
  text = ["# Ann", `{1 #g} {sum(#g here)} {sum(#g in "Bob Lee")}`, heading, `{20 #g}`].join("\n")
  expect refresh.refresh(text).text.lines()[1]
    == `{1 #g} {sum(#g here) => 1} {sum(#g in "Bob Lee") => 20}`
}

test "a heading counts after a line that ends with a CR alone" {
  text = "# Ann\r\{1 #g} \{sum(#g here)}\r# Bob\r\{20 #g}"
  refreshed = refresh.refresh(text)
  expect refreshed.text == "# Ann\r\{1 #g} \{sum(#g here) => 1}\r# Bob\r\{20 #g}"
  expect refreshed.report.summary.ends_with("  line 4: #g on \{20 #g}\n")
}
