// A whole run, from the old text of the notes to the new one. Nothing here touches a file.
import ./evaluate
import ./links
import ./notes { Mistake, Unreadable }
import ./report

pub data Refreshed { text: Text, summary: Text, mistakes: List<Mistake> }

pub fn refresh(text: Str) -> Refreshed fails Unreadable {
  claim if succeeds { notes.own_words(result.text) == notes.own_words(text) }

  found = notes.read(text)
  nodes = links.link(found)
  outcomes = evaluate.evaluate(nodes)
  Refreshed {
    text: found.with_results(outcomes.map(outcome => outcome.text())),
    summary: report.summary(found.marks, nodes, outcomes),
    mistakes: report.mistakes(found.marks, outcomes),
  }
}
