// Works out every mark, each after the ones that it needs.
import graph { Graph }
import ./formula { Formula }
import ./outcome { Outcome }

// A mark whose references have been looked up.
pub type Node =
  | missing
  | linked(Formula, inputs: List<List<Size>>)  // The marks that each reference stands for.

  // Some references stand for no marks, and `reasons` says why.
  | unresolved(Formula, inputs: List<List<Size>>, reasons: List<Text>)

// Returns each mark's outcome.
pub fn evaluate(nodes: [Node]) -> List<Outcome> {
  // Nothing is stale: each outcome follows from the final outcomes of its inputs.
  claim are_up_to_date(nodes, result)

  // Formulas that go round in a circle are errors, even if some number would satisfy them all.
  claim circles_are_errors(nodes, result)

  needs = Graph.of_lists(nodes.map(node => node.needs()))
  components = needs.strongly_connected_components()

  // The marks on a cycle are never worked out, so they keep this outcome.
  var outcomes = List.filled(nodes.size, Outcome.error(:circular))
  for next in components.order {
    // Working out one more mark can't make an earlier one stale.
    invariant every at, node in nodes { is_final_or_spoiled(at, node, outcomes) }
    invariant circles_are_errors(nodes, outcomes)

    mark = Size(next)
    if needs.is_on_cycle(components, mark) { continue }
    if outcomes[mark] is not :error(:circular) { panic("the order has each mark once") }
    spec earlier = outcomes
    outcomes[mark] = match nodes[mark] {
      :missing => :missing(Set.of([mark]))
      :unresolved(_, _, reasons) => :error(:unresolved(reasons))
      :linked(formula, inputs) => outcome.work_out(mark, formula, outcomes_of(inputs, outcomes))
    }

    prove is_final_or_spoiled(mark, nodes[mark], outcomes) by {
      if nodes[mark] is :linked(_, inputs) and outcomes[mark] is not :error(:inherited) {
        inputs_stay(inputs, earlier, outcomes)
      }
    }

    prove every at, node in nodes { is_final_or_spoiled(at, node, outcomes) } by {
      if at != mark
          and node is :linked(_, inputs)
          and earlier[at] is not :error(:circular | :inherited) {
        inputs_stay(inputs, earlier, outcomes)
      }
    }
  }

  // The library's order isn't proved. If it were wrong, a sound formula would be left as an error.
  for at, node in nodes {
    invariant every done in 0..at { is_up_to_date(done, nodes[done], outcomes) }

    has_cause = match outcomes[at] {
      :error(:circular) => node.has_input(input => outcomes[input] is :error(:circular))
      :error(:inherited) => node.has_input(input => outcomes[input] is :error(_))
      else => true
    }

    if not has_cause { panic("the order has each mark after those that it needs") }
  }

  outcomes
}

// The goals and all that they need. Unless there's a circle, each comes after those that it needs.
pub fn with_all_needed(nodes: [Node], goals: [Int]) -> List<Size> {
  // allow(slow-guard): checking the goals takes less than building the graph.
  Graph.of_lists(nodes.map(node => node.needs())).postorder(goals).map(at => Size(at))
}

pub spec fn are_up_to_date(nodes: [Node], outcomes: [Outcome]) -> Bool {
  outcomes.size == nodes.size and every at, node in nodes { is_up_to_date(at, node, outcomes) }
}

pub spec fn is_up_to_date(at: Size, node: Node, outcomes: [Outcome]) -> Bool {
  match node {
    :missing => outcomes[at] is :missing(_)
      and every gap: Size { outcomes[at].waits_for(gap) == (gap == at) }
    :unresolved(_, _, reasons) => outcomes[at] is :error(:unresolved(shown)) and shown == reasons

    // There are only so many marks, so if each of these needs another, they lead into a circle.
    :linked(_, _) if outcomes[at] is :error(:circular) => any input in 0..outcomes.size {
      node.refers_to(input) and outcomes[input] is :error(:circular)
    }
    :linked(formula, inputs) =>
      outcomes[at].follows_from(at, formula, inputs_among(inputs, outcomes))
  }
}

// Take any marks that each need one of those same marks. They're all errors.
pub spec fn circles_are_errors(nodes: [Node], outcomes: [Outcome]) -> Bool {
  every circle: List<Size> {
    if is_circle(nodes, circle) {
      every at in circle { outcomes.get(at) is some(:error(_)) }
    }
  }
}

spec fn is_circle(nodes: [Node], marks: [Size]) -> Bool {
  every at in marks {
    at < nodes.size and any next in marks { nodes[at].refers_to(next) }
  }
}

spec fn Node.refers_to(self, mark: Size) -> Bool {
  self is :linked(_, inputs) and any group in inputs { group.has(mark) }
}

pub spec fn inputs_among(inputs: [List<Size>], outcomes: [Outcome]) -> List<List<Outcome>> {
  inputs.map(group => group_among(group, outcomes))
}

pub spec fn group_among(group: [Size], outcomes: [Outcome]) -> List<Outcome> {
  group.map(input => outcomes.get(input) else Outcome.error(:inherited))
}

// Take any chain of marks in which each needs the next, however long. If the first has a number,
// then so does the last, and if the last has a guess in it, then the first rests on that guess.
// If the last is a missing amount, then the first is waiting for it, unless it's an error.
pub proof fn nothing_is_lost_along_a_chain(nodes: [Node], outcomes: [Outcome], chain: [Size]) {
  require are_up_to_date(nodes, outcomes)
  require chain.size > 0, every at in chain { at < nodes.size }
  require every i in 1..chain.size { nodes[chain[i - 1]].refers_to(chain[i]) }

  spec first = outcomes[chain[0]]
  spec last = chain[chain.size - 1]
  claim if first is :known(_, _) {
    nodes[last] is :linked(formula, _) and (not formula.has_guess or first.rests_on(last))
  }

  claim if nodes[last] is :missing { first.waits_for(last) or first is :error(_) }
  claim if outcomes[last] is :error(_) { first is :error(_) }

  prove is_up_to_date(chain[0], nodes[chain[0]], outcomes)
  if chain.size > 1 {
    prove nodes[chain[0]].refers_to(chain[1])
    nothing_is_lost_along_a_chain(nodes, outcomes, chain[1..])
  }
}

// An outcome that doesn't come from an error can't change any more.
spec fn is_final_or_spoiled(at: Size, node: Node, outcomes: [Outcome]) -> Bool {
  outcomes[at] is :error(:circular | :inherited)
    or (is_up_to_date(at, node, outcomes)
      and if node is :linked(_, inputs) { are_sound(inputs, outcomes) })
}

spec fn are_sound(inputs: [List<Size>], outcomes: [Outcome]) -> Bool {
  every group in inputs {
    every input in group { input < outcomes.size and outcomes[input] is not :error(_) }
  }
}

// A formula's inputs don't change once none is an error, since only an error is ever replaced.
proof fn inputs_stay(inputs: [List<Size>], earlier: [Outcome], later: [Outcome]) {
  require are_sound(inputs, earlier), later.size == earlier.size
  require every at, found in earlier {
    if found is not :error(_) { identical(later[at], found) }
  }

  claim are_sound(inputs, later)
  claim identical(inputs_among(inputs, later), inputs_among(inputs, earlier))
}

pub fn outcomes_of(inputs: [List<Size>], outcomes: [Outcome]) -> List<List<Outcome>> {
  require inputs.all(group => group.all(input => input < outcomes.size))
  claim never panics
  claim identical(result, inputs_among(inputs, outcomes))

  inputs.map(group => group.map(input => outcomes[input]))
}

fn Node.has_input(self, is_wanted: fn(Size) -> Bool) -> Bool {
  self is :linked(_, inputs) and inputs.any(group => group.any(is_wanted))
}

fn Node.needs(self) -> List<Int> {
  :linked(_, inputs) = self else return []
  inputs.flat_map(group => group.map(input => Int(input)))
}
