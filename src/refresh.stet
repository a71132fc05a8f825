// A whole run, from the old text of the notes to the new one. Nothing here touches a file.
import ./evaluate { Node }
import ./links
import ./mistake { Refused }
import ./notes { Notes }
import ./outcome { Outcome }
import ./report { Report }

pub data Refreshed { text: Text, report: Report }

// Whether `text` is the notes with the right result in each slot.
pub spec fn is_refreshed(found: Notes, text: [u8]) -> Bool {
  opaque
  any nodes: List<Node>, outcomes: List<Outcome>, results: List<Text> {
    are_results_of(found, nodes, outcomes, results) and text == found.filled(results)
  }
}

spec fn are_results_of(found: Notes, nodes: [Node], outcomes: [Outcome], results: [Text]) -> Bool {
  links.are_nodes_of(found, nodes)
    and evaluate.are_up_to_date(nodes, outcomes)
    and evaluate.circles_are_errors(nodes, outcomes)
    and results.size == outcomes.size
    and every at, shown in results { outcomes[at].is_shown_by(shown) }
}

pub fn refresh(text: Str) -> Refreshed fails Refused {
  claim if succeeds { notes.own_words(result.text) == notes.own_words(text) }
  claim fails == (notes.read(text) fails)
  claim if notes.read(text) returns found { succeeds and is_refreshed(found, result.text) }

  found = notes.read(text)
  nodes = links.link(found)
  outcomes = evaluate.evaluate(nodes)
  results = outcomes.map(outcome => outcome.text())
  refreshed = found.with_results(results)
  proof filling_refreshes(found, nodes, outcomes, results, refreshed)
  summary = report.summary(found.marks, nodes, outcomes)
  mistakes = report.mistakes(found.marks, outcomes)
  Refreshed { text: refreshed, report: Report { summary, mistakes } }
}

// The prover finds this quickly here, but only after a long search inside `refresh`.
proof fn filling_refreshes(
  found: Notes,
  nodes: List<Node>,
  outcomes: List<Outcome>,
  results: List<Text>,
  text: [u8],
) {
  require nodes.size <= Size.max_items(), every shown in results { shown.size <= Size.max_items() }
  require are_results_of(found, nodes, outcomes, results), text == found.filled(results)
  claim is_refreshed(found, text)
}
