// Says in words what a run found. `nodes` and `outcomes` have one item for each mark.
import ./evaluate { Node }
import ./mark { Mark }
import ./notes { Mistake }
import ./outcome { Outcome, Problem }

// Lists what changed, and what isn't final yet.
pub fn summary(marks: [Mark], nodes: [Node], outcomes: [Outcome]) -> Text {
  var changed = "", guesses = "", estimates = "", missing = "", waiting = ""
  for at, mark in marks {
    line = "  line {mark.line}:"
    if mark.formula is none { missing.add("{line} {mark.label()}\n") }
    if mark.formula?.has_guess == true { guesses.add("{line} {mark.definition()}\n") }

    slot = mark.slot else continue
    shown = outcomes[at].text()
    if shown != slot.shown {
      before = if slot.shown.is_empty() { "new" } else { "was {slot.shown}" }
      changed.add("{line} {mark.label()} is {shown} ({before})\n")
    }

    match outcomes[at] {
      :known(_, sources) if not sources.is_empty() =>
        estimates.add("{line} {mark.label()} is {shown}, resting on {listed(marks, sources)}\n")
      :missing(gaps) if mark.formula is not none =>
        waiting.add("{line} {mark.label()} needs {listed(marks, gaps)}\n")
      else => {}
    }
  }

  parts = [
    if changed.is_empty() { "No result changed.\n" } else { part("Changed", changed) },
    part("Guesses", guesses),
    part("Results that rest on guesses", estimates),
    part("Missing amounts", missing),
    part("Results that wait for missing amounts", waiting),
    part("Tagged, but in no total of that tag", untotaled(marks, nodes)),
  ]

  parts.filter(text => not text.is_empty()).join("\n")
}

fn part(heading: Str, lines: Str) -> Text {
  if lines.is_empty() { "" } else { "{heading}:\n{lines}" }
}

fn listed(marks: [Mark], positions: Set<Size>) -> Text {
  positions.keys().sorted().map(at => "{marks[at].label()} (line {marks[at].line})").join(", ")
}

// A misspelled tag, or an amount under the wrong heading, would otherwise drop out of its total
// without a word.
fn untotaled(marks: [Mark], nodes: [Node]) -> Text {
  var totaled = Map<Text, Set<Size>>()
  for node in nodes {
    :linked(formula, inputs) = node else continue
    for at, reference in formula.references {
      if reference is :total(tag, _) { totaled.get_or_insert(tag, Set()).extend(inputs[at]) }
    }
  }

  var lines = ""
  for at, mark in marks {
    for tag in mark.tags {
      if totaled.get(tag)?.has(at) != true {
        lines.add("  line {mark.line}: #{tag} on {mark.label()}\n")
      }
    }
  }

  lines
}

// Lists each mistake where it was made, and not at the results that it spoils.
pub fn mistakes(marks: [Mark], outcomes: [Outcome]) -> List<Mistake> {
  var found = List<Mistake>()
  for at, mark in marks {
    if outcomes[at] is :error(problem) and explanation(problem) is some(reason) {
      found.push(Mistake { line: mark.line, message: "can't work out {mark.label()}: {reason}" })
    }
  }

  found
}

fn explanation(problem: Problem) -> Text? {
  match problem {
    :unresolved(message) => message
    :circular => "it depends on itself"
    :division_by_zero => "it divides by zero"
    :endless => "its digits never end, so say how to round it, as in round(… to 0.01)"
    :inherited => none
  }
}
