// A mark is what's written between braces in the notes:
//
//     {name = formula #tag #tag => result}
//
// Everything but the formula may be left out. A guessed amount may have a range before its tags:
//
//     {name = ~900 from 800 to 1,200 #tag}
import ./figure { Figure }
import ./formula { Formula }

pub data Mark {
  line: Int,
  name: Text?,
  formula: Formula?,      // This is none for an amount that's written as ?.
  range: Frozen<Range>?,  // Few marks have one, so it takes no room in the others.
  tags: List<Text>,       // These are keys (see `spelling.key`), with no repeats.
  source: Text,           // The formula, range and tags as written, on one line and safe to print.
  slot: Slot?,            // A plain amount shows no result, so it has none.
}

// The least and the greatest that a guess could turn out to be.
pub data Range { low: End, high: End }
pub data End { figure: Figure, source: Text }

// The bytes of the notes that hold a mark's result. A mark that has no result yet has an empty
// slot, and `lead` is what has to be written before its first one.
pub data Slot { start: Size, shown: Text, lead: Text }

// What to call the mark in a message.
pub fn Mark.label(self) -> Text { @name else "\{{@source}}" }

// The mark as it's written, without its result.
pub fn Mark.definition(self) -> Text {
  if @name is some(name) { "{name} = {@source}" } else { @label() }
}

// What follows the mark's =>, if that's a number.
pub fn Mark.shown_number(self) -> Text? {
  slot = try @slot
  if slot.shown is "" | "?" | "error" { none } else { slot.shown }
}

// The name that's the whole of a mark such as {net} or {net #tag}.
pub fn Mark.quoted_name(self) -> Text? {
  formula = try @formula
  :reference(at) = formula.expression else return none
  :name(name) = formula.references[at] else return none

  // The expression doesn't show a ~ or parentheses.
  if @name is none and not formula.has_guess and not @source.has('(') { name } else { none }
}

// Whether its formula has a total with `here` or `in`.
pub fn Mark.has_section_total(self) -> Bool {
  formula = @formula else return false
  formula.references.any(reference => reference is :total(_, :here | :section(_)))
}
