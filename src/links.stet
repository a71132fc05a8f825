// Looks up the marks that each formula refers to.
import ./evaluate { Node }
import ./formula { Reference }
import ./mark { Mark }
import ./notes { Notes }
import ./syntax

data NotFound { message: Text }

pub fn link(notes: Notes) -> List<Node> { notes.marks.map(mark => link_mark(notes, mark)) }

fn link_mark(notes: Notes, mark: Mark) -> Node {
  formula = mark.formula else return :missing
  var inputs = List<List<Size>>()
  for reference in formula.references {
    inputs.push(look_up(notes, reference) catch e { return :unresolved(e.message) })
  }

  :linked(formula, inputs)
}

fn look_up(notes: Notes, reference: Reference) -> List<Size> {
  // An empty group would add up to zero.
  claim if succeeds { result.size > 0 }

  match reference {
    :name(name) => {
      at = notes.named.get(syntax.key(name))
        else fail NotFound { message: "nothing is named {name}" }
      [at]
    }
  }
}
