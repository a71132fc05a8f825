// Says in words what a run found. `nodes` and `outcomes` have one item for each mark.
import ./bounds { Bounds }
import ./evaluate { Node }
import ./formula { Reference }
import ./mark { Mark }
import ./mistake { Mistake }
import ./outcome { Outcome, Problem }

pub data Report { summary: Text, mistakes: List<Mistake> }

// Lists what changed, and what isn't final yet.
pub fn summary(marks: [Mark], nodes: [Node], outcomes: [Outcome]) -> Text {
  bounded = bounds.find(marks, nodes, outcomes)
  var changed = "", guesses = "", estimates = "", missing = "", waiting = ""
  for at, mark in marks {
    line = "  line {mark.line}:"
    if mark.formula is none { missing.add("{line} {mark.label()}\n") }
    if mark.formula?.has_guess == true { guesses.add("{line} {mark.definition()}\n") }

    slot = mark.slot else continue
    shown = outcomes[at].text()
    if shown != slot.shown {
      before = if slot.shown.is_empty() { "new" } else { "was {slot.shown}" }
      changed.add("{line} {mark.label()} is {shown} ({before})\n")
    }

    match outcomes[at] {
      :known(_, sources) if not sources.is_empty() => {
        estimate = statement(mark, shown, bounded.get(at))
        estimates.add("{line} {estimate}, resting on {listed(marks, sources)}\n")
      }
      :missing(gaps) if mark.formula is not none =>
        waiting.add("{line} {mark.label()} needs {listed(marks, gaps)}\n")
      else => {}
    }
  }

  parts = [
    if changed.is_empty() { "No result changed.\n" } else { part("Changed", changed) },
    part("Guesses", guesses),
    part("Results that rest on guesses", estimates),
    part("Missing amounts", missing),
    part("Results that wait for missing amounts", waiting),
    part("Tagged, but in no total of that tag", untotaled(marks, nodes)),
  ]

  parts.filter(text => not text.is_empty()).join("\n")
}

// Such as "refund is ~-482, from -747 to -189".
pub fn statement(mark: Mark, shown: Str, found: read Bounds?) -> Text {
  ending = found.map(it => ", {it.text()}") else ""
  "{mark.label()} is {shown}{ending}"
}

fn part(heading: Str, lines: Str) -> Text {
  if lines.is_empty() { "" } else { "{heading}:\n{lines}" }
}

fn listed(marks: [Mark], positions: Set<Size>) -> Text {
  // However many there are, none is left out.
  claim every at in positions { result.contains(mention(marks[at])) }

  sorted = positions.keys().sorted()
  prove every at in positions { sorted.has(at) }
  sorted.map(at => mention(marks[at])).join(", ")
}

fn mention(mark: Mark) -> Text { "{mark.label()} (line {mark.line})" }

// A misspelled tag, or an amount under the wrong heading, would otherwise drop out of its total
// without a word.
fn untotaled(marks: [Mark], nodes: [Node]) -> Text {
  totaled = totaled_by_tag(nodes)
  var lines = ""
  for at, mark in marks {
    for tag in mark.tags {
      if totaled.get(tag)?.has(at) != true {
        lines.add("  line {mark.line}: #{tag} on {mark.label()}\n")
      }
    }
  }

  lines
}

// The marks that any total of each tag counts.
fn totaled_by_tag(nodes: [Node]) -> Map<Text, Set<Size>> {
  claim every tag: Text, mark: Size {
    (result.get(tag)?.has(mark) == true) == any node in nodes { counts(node, tag, mark) }
  }

  var totaled = Map<Text, Set<Size>>()
  for done, node in nodes {
    invariant every tag: Text, mark: Size {
      (totaled.get(tag)?.has(mark) == true)
        == any earlier in nodes[..done] { counts(earlier, tag, mark) }
    }

    :linked(formula, inputs) | :unresolved(formula, inputs, _) = node else continue
    spec before = totaled
    for at, reference in formula.references {
      invariant every tag: Text, mark: Size {
        (totaled.get(tag)?.has(mark) == true)
          == (before.get(tag)?.has(mark) == true
            or any i in 0..at { counts_at(formula.references, inputs, i, tag, mark) })
      }

      if reference is :total(tag, _) { totaled.get_or_insert(tag, Set()).extend(inputs[at]) }
    }
  }

  totaled
}

spec fn counts(node: Node, tag: Str, mark: Size) -> Bool {
  :linked(formula, inputs) | :unresolved(formula, inputs, _) = node else return false
  any at in 0..formula.references.size { counts_at(formula.references, inputs, at, tag, mark) }
}

spec fn counts_at(
  references: [Reference],
  inputs: [List<Size>],
  at: Int,
  tag: Str,
  mark: Size,
) -> Bool {
  references.get(at) is some(:total(wanted, _))
    and wanted == tag
    and inputs.get(at) is some(group)
    and group.has(mark)
}

// Lists each mistake where it was made, and not at the results that it spoils.
pub fn mistakes(marks: [Mark], outcomes: [Outcome]) -> List<Mistake> {
  var found = List<Mistake>()
  for at, mark in marks {
    :error(problem) = outcomes[at] else continue
    for reason in explanations(problem) {
      found.push(Mistake { line: mark.line, message: "can't work out {mark.label()}: {reason}" })
    }
  }

  found
}

fn explanations(problem: Problem) -> List<Text> {
  match problem {
    :unresolved(reasons) => reasons
    :circular => ["it depends on itself"]
    :division_by_zero => ["it divides by zero"]
    :inherited => []
  }
}
