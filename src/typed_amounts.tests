// Numbers that we typed after =>, on notes that are generated.
import ./refresh
import ./refusals { mistakes_in, refused_lines, with_lines }

type Name = wages | tips  // With so few, marks often share a name.
type Formula = missing | amount | name(Name) | more(Name, Decoration) | unreadable
type Decoration = guessed | bracketed | negated | doubled | rounded
type Shown = nothing | blank | waiting | error | number(Number)

table Number | text: Str {
  plain      | "52,300"
  zero       | "0"
  guess      | "~500"
  loss       | "-1,200.50"
  guess_loss | "~-7"
  rate       | "7.65%"
}

// One line of the notes.
data Entry { name: Name?, formula: Formula, has_tag: Bool, shown: Shown }
type Entries = List<Entry> where it.size <= 6

fn written(formula: Formula) -> Text {
  match formula {
    :missing => "?"
    :amount => "12"
    :name(name) => name.name
    :more(name, :guessed) => "~{name.name}"
    :more(name, :bracketed) => "({name.name})"
    :more(name, :negated) => "-{name.name}"
    :more(name, :doubled) => "{name.name} * 2"
    :more(name, :rounded) => "round({name.name})"
    :unreadable => "1 +"
  }
}

fn Entry.own_name(self) -> Text? { @name.map(name => name.name.upper_ascii()) }

fn Entry.tag(self) -> Text {
  if @has_tag { " #pay" } else { "" }
}

fn Entry.line(self) -> Text {
  definition = @own_name().map(name => "{name} = ") else ""
  ending: Text = match @shown {
    :nothing => ""
    :blank => " =>"
    :waiting => " => ?"
    :error => " => error"
    :number(number) => " => {number.text}"
  }

  "It was \{{definition}{written(@formula)}{@tag()}{ending}}.\n"
}

// The lines that have a mark which can't be read, or a name that's taken.
fn lines_with_other_mistakes(entries: [Entry]) -> List<Int> {
  var lines = List<Int>(), taken = List<Name>()
  for at, entry in entries {
    if entry.formula is :unreadable {
      lines.push(at + 1)
    } else if entry.name is some(name) {
      if taken.has(name) { lines.push(at + 1) } else { taken.push(name) }
    }
  }

  lines
}

fn complaint_about(entry: Entry, entries: [Entry]) -> Text? {
  :number(number) = entry.shown else return none
  match entry.formula {
    :missing => {
      label = entry.own_name() else "\{?{entry.tag()}}"
      "{label} is missing but shows {number.text}, so put that number in place of the ?, or delete it"
    }
    :name(name) if entry.name is none => {
      if entries.any(other => other.name == name or other.formula is :unreadable) { return none }
      tags = if entry.has_tag { " with its tags" } else { "" }
      "nothing is named {name.name}, so write \{{name.name} = {number.text}}{tags} if that's its amount, or correct the name"
    }
    else => none
  }
}

fn expect_refusals(entries: [Entry]) {
  var complaints = List<Text>(), lines = lines_with_other_mistakes(entries)
  for at, entry in entries {
    complaint = complaint_about(entry, entries) else continue
    complaints.push("{at + 1}: {complaint}")
    lines.push(at + 1)
  }

  mistakes = mistakes_in(entries.map(entry => entry.line()).join(""))
  expect mistakes.map(mistake => mistake.line) == lines.sorted()
  expect with_lines(mistakes.filter(mistake => mistake.message.contains(", so "))) == complaints
}

test "a number after => is refused just where the notes have no other amount" (entries: Entries) {
  expect_refusals(entries)
}

test "each kind of mark is refused or not, whatever its number and its neighbor" {
  simple: List<Formula> = [:missing, :amount, :name(:wages)]
  formula = each(simple + Decoration.all.map(decoration => Formula.more(:wages, decoration)))
  names: List<Name?> = [none, :wages, :tips]
  neighbor = Entry {
    name: each(names),
    formula: each(Formula.amount, :missing, :unreadable),
    has_tag: false,
    shown: :nothing,
  }

  for name in names {
    for number in Number.all {
      entry = Entry { name, formula, has_tag: number is :guess | :zero, shown: :number(number) }
      expect_refusals([entry, neighbor])
      expect_refusals([neighbor, entry])
    }
  }
}

type Typing = right | arrow_for_equals | after_the_gap

// This one knows nothing of which marks are refused. Each amount has its own name.
test "however an amount is typed, it's still in the notes" (amounts: List<(Typing, Number, Bool)>) {
  gap = each(" ", "", "\r\n", "\t")
  var text = "", marks = List<Text>()
  for at, (typing, number, has_tag) in amounts {
    tag = if has_tag { " #pay" } else { "" }
    words: List<Text> = match typing {
      :right => ["n{at}", "=", "{number.text}{tag}"]
      :arrow_for_equals => ["n{at}{tag}", "=>", number.text]
      :after_the_gap => ["n{at}", "=", "?{tag}", "=>", number.text]
    }

    marks.push("\{{gap}{words.join(gap)}{gap}}")
    text.add("We had {marks[at]}, or \{n{at} / 2} each.\n")
  }

  saved = refresh.refresh(text).text catch _ {
    expect amounts.any(amount => amount.0 is not :right)
    return
  }

  for mark in marks { expect saved.contains(mark) }
}

test "a mark that has lost a brace may have the name" {
  broken = each(`wages = 5}`, `{wages = 5`, `{wages = é`)
  expect refused_lines("\{wages => 7}\n{broken}") == [2]
}
