// Works out every mark, each after the ones that it needs.
import graph { Graph }
import ./formula { Formula }
import ./outcome { Outcome }

// A mark whose references have been looked up.
pub type Node =
  | missing
  | unresolved(Text)                           // Says what couldn't be found.
  | linked(Formula, inputs: List<List<Size>>)  // The marks that each reference stands for.

// Returns each mark's outcome.
pub fn evaluate(nodes: [Node]) -> List<Outcome> {
  claim result.size == nodes.size

  // No number is stale: it's what its formula gives for the final outcomes of its inputs.
  claim every at, node in nodes { is_up_to_date(at, node, result) }

  needs = Graph.of_lists(nodes.map(node => node.needs()))
  components = needs.strongly_connected_components()

  // The marks on a cycle are never worked out, so they keep this outcome.
  var outcomes = List.filled(nodes.size, Outcome.error(:circular))
  for next in components.order {
    // Working out one more mark can't make an earlier number stale.
    invariant every at, node in nodes { is_up_to_date(at, node, outcomes) }

    mark = Size(next)
    if needs.is_on_cycle(components, mark) { continue }
    if outcomes[mark] is :known(_, _) { panic("the order has each mark once") }
    spec earlier = outcomes
    outcomes[mark] = match nodes[mark] {
      :missing => :missing(Set.of([mark]))
      :unresolved(message) => :error(:unresolved(message))
      :linked(formula, inputs) => outcome.work_out(mark, formula, outcomes_of(inputs, outcomes))
    }

    prove every at, node in nodes { is_up_to_date(at, node, outcomes) } by {
      if node is :linked(_, inputs) and outcomes[at] is :known(_, _) {
        inputs_stay(inputs, earlier, outcomes)
      }
    }
  }

  outcomes
}

// Take any chain of marks in which each needs the next, however long. If the first has a number,
// then so does the last, and if the last has a guess in it, then the first rests on that guess.
pub proof fn nothing_is_lost_along_a_chain(nodes: [Node], outcomes: [Outcome], chain: [Size]) {
  require outcomes.size == nodes.size, every at, node in nodes { is_up_to_date(at, node, outcomes) }
  require chain.size > 0, every at in chain { at < nodes.size }
  require every i in 1..chain.size { nodes[chain[i - 1]].refers_to(chain[i]) }
  require outcomes[chain[0]] is :known(_, _)

  spec last = chain[chain.size - 1]
  claim nodes[last] is :linked(formula, _)
    and (not formula.has_guess or outcomes[chain[0]].rests_on(last))

  prove is_up_to_date(chain[0], nodes[chain[0]], outcomes)
  if chain.size > 1 {
    prove nodes[chain[0]].refers_to(chain[1])
    nothing_is_lost_along_a_chain(nodes, outcomes, chain[1..])
  }
}

spec fn Node.refers_to(self, mark: Size) -> Bool {
  self is :linked(_, inputs) and any group in inputs { group.has(mark) }
}

spec fn is_up_to_date(at: Size, node: Node, outcomes: [Outcome]) -> Bool {
  if outcomes[at] is :known(_, _) {
    node is :linked(formula, inputs)
      and are_known(inputs, outcomes)
      and outcome.work_out(at, formula, outcomes_of(inputs, outcomes)) returns _
      and identical(outcomes[at], outcome.work_out(at, formula, outcomes_of(inputs, outcomes)))
  }
}

spec fn are_known(inputs: [List<Size>], outcomes: [Outcome]) -> Bool {
  every group in inputs {
    every input in group { input < outcomes.size and outcomes[input] is :known(_, _) }
  }
}

// A formula's inputs don't change once they're all known, since no known outcome is replaced.
proof fn inputs_stay(inputs: [List<Size>], earlier: [Outcome], later: [Outcome]) {
  require are_known(inputs, earlier), later.size == earlier.size
  require every at, found in earlier {
    if found is :known(_, _) { identical(later[at], found) }
  }

  claim are_known(inputs, later)
  claim identical(outcomes_of(inputs, later), outcomes_of(inputs, earlier))
}

fn outcomes_of(inputs: [List<Size>], outcomes: [Outcome]) -> List<List<Outcome>> {
  require inputs.all(group => group.all(input => input < outcomes.size))
  claim never panics

  inputs.map(group => group.map(input => outcomes[input]))
}

fn Node.needs(self) -> List<Int> {
  :linked(_, inputs) = self else return []
  inputs.flat_map(group => group.map(input => Int(input)))
}
