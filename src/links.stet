// Looks up the marks that each formula refers to.
import ./evaluate { Node }
import ./formula { Reference, Scope }
import ./mark { Mark }
import ./notes { Notes }
import ./sections { Outline, Span }
import ./syntax

data NotFound { message: Text }

pub fn link(notes: Notes) -> List<Node> { notes.marks.map(mark => link_mark(notes, mark)) }

fn link_mark(notes: Notes, mark: Mark) -> Node {
  formula = mark.formula else return :missing
  var inputs = List<List<Size>>()
  for reference in formula.references {
    inputs.push(look_up(notes, reference, mark.line) catch e { return :unresolved(e.message) })
  }

  :linked(formula, inputs)
}

// `line` is where the formula is.
fn look_up(notes: Notes, reference: Reference, line: Int) -> List<Size> {
  // An empty group would add up to zero.
  claim if succeeds { result.size > 0 }

  match reference {
    :name(name) => {
      at = notes.named.get(syntax.key(name))
        else fail NotFound { message: "nothing is named {name}" }
      [at]
    }
    :total(tag, scope) => {
      found = tagged(notes.marks, tag, span_of(notes.outline, scope, line))
      if found.is_empty() {
        fail NotFound { message: "nothing {where_is(scope)} is tagged #{tag}" }
      }

      found
    }
  }
}

fn span_of(outline: Outline, scope: Scope, line: Int) -> Span {
  match scope {
    :everywhere => sections.whole
    :here => outline.around(line)
    :section(titles) => match outline.find(titles)[..] {
      [] => fail NotFound { message: "there's no section {quoted(titles)}" }
      [span] => span
      [first, second, ..] => fail NotFound {
        message: "{quoted(titles)} could be the section on line {first.first} or {second.first}",
      }
    }
  }
}

// The positions of the marks that a total adds up.
fn tagged(marks: [Mark], tag: Str, span: Span) -> List<Size> {
  claim every at: Size {
    result.has(at)
      == (at < marks.size and marks[at].tags.has(tag) and span.first <= marks[at].line < span.end)
  }

  // None is counted twice.
  claim every i in 1..result.size { result[i - 1] < result[i] }

  var found = List<Size>()
  for at, mark in marks {
    if span.first <= mark.line < span.end and mark.tags.has(tag) { found.push(at) }
  }

  found
}

fn where_is(scope: Scope) -> Text {
  match scope {
    :everywhere => "in the notes"
    :here => "in this section"
    :section(titles) => "in {quoted(titles)}"
  }
}

fn quoted(titles: [Text]) -> Text { titles.map(title => "\"{title}\"").join(" / ") }
