// Says how far each guess could move one result. Nothing here touches a file.
import ./bounds
import ./evaluate
import ./figure
import ./fraction { Fraction }
import ./links
import ./mark { Range }
import ./mistake { Refused }
import ./notes
import ./outcome { Outcome }
import ./report { Report }
import ./spelling
import ./what_if

pub data UnknownName { name: Text }

type Weight = breaks | moves(Fraction) | no_range

data Line { weight: Weight, text: Text }

pub fn weigh(text: Str, name: Str) -> Report fails Refused | UnknownName {
  found = notes.read(text)
  goal = found.named.get(spelling.key(name)) else fail UnknownName { name }
  marks = found.marks
  nodes = links.link(found)
  outcomes = evaluate.evaluate(nodes)
  mistakes = report.mistakes(marks, outcomes)

  bounded = if outcomes[goal].is_estimate() { bounds.find(marks, nodes, outcomes) } else { Map() }
  heading = report.statement(marks[goal], outcomes[goal].text(), bounded.get(goal)) + "\n"
  :known(today, guesses) = outcomes[goal] else return Report { summary: heading, mistakes }

  estimates = what_if.estimates_behind(goal, nodes, outcomes)
  var lines = guesses.keys().sorted().map(guess => {
    start = "  line {marks[guess].line}: {marks[guess].label()}"
    Range { low, high } = marks[guess].range
      else return Line { weight: :no_range, text: "{start} has no range\n" }
    at_low = what_if.outcome_of(goal, estimates, nodes, outcomes, guess, low.figure)
    at_high = what_if.outcome_of(goal, estimates, nodes, outcomes, guess, high.figure)
    giving = "giving {at_low.text()} at {low.source} and {at_high.text()} at {high.source}"
    distance = move(today, at_low, at_high)
      else return Line { weight: :breaks, text: "{start} can break it, {giving}\n" }
    shown = figure.text_of(distance)
    Line { weight: :moves(distance), text: "{start} moves it by {shown}, {giving}\n" }
  })

  lines.sort_with((a, b) => comes_before(a.weight, b.weight))
  Report { summary: heading + lines.map(line => line.text).join(""), mistakes }
}

// Today's figure counts too, since a result may peak between the ends. This is none for an error.
fn move(today: Fraction, at_low: Outcome, at_high: Outcome) -> Fraction? {
  :known(first, _) = at_low else return none
  :known(second, _) = at_high else return none
  var figures = [today, first, second]
  figures.sort_with((a, b) => a.is_below(b))
  figures[2].minus(figures[0])
}

fn comes_before(a: Weight, b: Weight) -> Bool {
  match a {
    :breaks => b is not :breaks
    :moves(ours) => b is :no_range or (b is :moves(theirs) and theirs.is_below(ours))
    :no_range => false
  }
}
