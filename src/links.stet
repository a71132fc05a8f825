// Looks up the marks that each formula refers to.
import ./evaluate { Node }
import ./formula { Formula, Reference, Scope }
import ./mark { Mark }
import ./notes { Notes }
import ./sections { Heading, Outline, Span }
import ./spelling

data NotFound { message: Text }

// Whether a reference on this line stands for the mark, as a name does or as one item of a total.
spec fn stands_for(notes: Notes, reference: Reference, line: Int, mark: Mark) -> Bool {
  match reference {
    :name(name) => mark.name is some(own) and spelling.key(own) == spelling.key(name)
    :total(tag, scope) => mark.tags.has(tag)
      and lines_of(notes.outline.headings, scope, line) is some(span)
      and span.first <= mark.line < span.end
  }
}

// This is none if the titles fit no section, or more than one.
spec fn lines_of(headings: [Heading], scope: Scope, line: Int) -> Span? {
  match scope {
    :everywhere => sections.whole
    :here => sections.span_around(headings, line)
    :section(titles) => {
      keys = sections.keys_of(titles)
      at = try range_list(0, headings.size).find_where(at => sections.has_path(headings, at, keys))
      if any other in at + 1..headings.size { sections.has_path(headings, other, keys) } {
        return none
      }

      sections.span_under(headings, at)
    }
  }
}

// Whether `group` has each mark that the reference stands for, once, and no other.
spec fn is_group_of(notes: Notes, reference: Reference, line: Int, group: [Size]) -> Bool {
  (every i in 1..group.size { group[i - 1] < group[i] }) and every at: Size {
    group.has(at) == (at < notes.marks.size and stands_for(notes, reference, line, notes.marks[at]))
  }
}

spec fn are_inputs_of(notes: Notes, formula: Formula, line: Int, inputs: [List<Size>]) -> Bool {
  inputs.size == formula.references.size
    and every at, group in inputs { is_group_of(notes, formula.references[at], line, group) }
}

spec fn is_node_of(notes: Notes, mark: Mark, node: Node) -> Bool {
  written = mark.formula else return node is :missing
  match node {
    :missing => false

    // An empty group would add up to zero.
    :linked(formula, inputs) => formula == written
      and are_inputs_of(notes, written, mark.line, inputs)
      and every group in inputs { group.size > 0 }
    :unresolved(formula, inputs, reasons) => formula == written
      and are_inputs_of(notes, written, mark.line, inputs)
      and reasons.size > 0
      and any group in inputs { group.size == 0 }
  }
}

pub spec fn are_nodes_of(notes: Notes, nodes: [Node]) -> Bool {
  nodes.size == notes.marks.size
    and every at, mark in notes.marks { is_node_of(notes, mark, nodes[at]) }
}

pub fn link(notes: Notes) -> List<Node> {
  claim are_nodes_of(notes, result)

  notes.marks.map(mark => link_mark(notes, mark))
}

fn link_mark(notes: Notes, mark: Mark) -> Node {
  claim is_node_of(notes, mark, result)

  formula = mark.formula else return :missing
  var inputs = List<List<Size>>(), reasons = List<Text>()
  for done, reference in formula.references {
    // These make the proof several times quicker.
    invariant inputs.size == done
      and every at, group in inputs { is_group_of(notes, formula.references[at], mark.line, group) }
    invariant (reasons.size > 0) == any group in inputs { group.size == 0 }

    inputs.push(look_up(notes, reference, mark.line) catch e {
      reasons.push_unique(e.message)
      []
    })
  }

  if reasons.is_empty() { :linked(formula, inputs) } else { :unresolved(formula, inputs, reasons) }
}

// `line` is where the formula is.
fn look_up(notes: Notes, reference: Reference, line: Int) -> List<Size> {
  claim if succeeds {
    result.size > 0 and is_group_of(notes, reference, line, result)
  } else {
    is_group_of(notes, reference, line, [])
  }

  match reference {
    :name(name) => {
      at = notes.named.get(spelling.key(name))
        else fail NotFound { message: "nothing is named {name}" }
      [at]
    }
    :total(tag, scope) => {
      found = tagged(notes.marks, tag, span_of(notes.outline, scope, line))
      if found.is_empty() {
        fail NotFound { message: "nothing {where_is(scope)} is tagged #{tag}" }
      }

      found
    }
  }
}

fn span_of(outline: Outline, scope: Scope, line: Int) -> Span {
  claim if lines_of(outline.headings, scope, line) is some(span) {
    succeeds and result == span
  } else {
    fails
  }

  match scope {
    :everywhere => sections.whole
    :here => outline.around(line)
    :section(titles) => match outline.find(titles)[..] {
      [] => fail NotFound { message: "there's no section {quoted(titles)}" }
      [span] => span
      [first, second, ..] => fail NotFound {
        message: "{quoted(titles)} could be the section on line {first.first} or {second.first}",
      }
    }
  }
}

// The positions of the marks that a total adds up.
fn tagged(marks: [Mark], tag: Str, span: Span) -> List<Size> {
  claim every at: Size {
    result.has(at)
      == (at < marks.size and marks[at].tags.has(tag) and span.first <= marks[at].line < span.end)
  }

  // None is counted twice.
  claim every i in 1..result.size { result[i - 1] < result[i] }

  var found = List<Size>()
  for at, mark in marks {
    if span.first <= mark.line < span.end and mark.tags.has(tag) { found.push(at) }
  }

  found
}

fn where_is(scope: Scope) -> Text {
  match scope {
    :everywhere => "in the notes"
    :here => "in this section"
    :section(titles) => "in {quoted(titles)}"
  }
}

fn quoted(titles: [Text]) -> Text { titles.map(title => "\"{title}\"").join(" / ") }
