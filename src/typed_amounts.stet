// Finds a number that was typed after a mark's =>, for an amount that the notes don't otherwise
// have. Refreshing the result would wipe it out.
import ./mark { Mark }
import ./mistake { Mistake }
import ./names { Names }
import ./spelling

// The mistake in {bonus = ? => 500}.
pub fn number_after_gap(mark: Mark) -> Mistake? {
  claim if is_gap_with_digits(mark) { result is not none }

  if mark.formula is not none { return none }
  number = try mark.shown_number()
  problem = "{mark.label()} is missing but shows {number}"
  advice = if number.ends_with("…") {
    "put its exact amount or formula in place of the ?, or delete that number"
  } else {
    "put that number in place of the ?, or delete it"
  }

  Mistake { line: mark.line, message: "{problem}, so {advice}" }
}

// The mistake in {wages => 52,300}, if nothing is named wages.
pub fn arrow_for_equals(mark: Mark, named: Names) -> Mistake? {
  claim every marks: List<Mark> {
    if named.are_of(marks) and is_unknown_name_with_digits(mark, marks) { result is not none }
  }

  name = try mark.quoted_name()
  number = try mark.shown_number()
  if named.first.has(spelling.key(name)) { return none }
  tags = if mark.tags.is_empty() { "" } else { " with its tags" }
  advice = if number.ends_with("…") {
    "give that name to its exact amount or formula"
  } else {
    "write \{{name} = {number}}{tags} if that's its amount"
  }

  Mistake { line: mark.line, message: "nothing is named {name}, so {advice}, or correct the name" }
}

spec fn has_digits_after_arrow(mark: Mark) -> Bool {
  mark.slot is some(slot) and any byte in slot.shown.bytes { '0' <= byte <= '9' }
}

pub spec fn is_gap_with_digits(mark: Mark) -> Bool {
  has_digits_after_arrow(mark) and mark.formula is none
}

pub spec fn is_unknown_name_with_digits(mark: Mark, marks: [Mark]) -> Bool {
  has_digits_after_arrow(mark)
    and mark.name is none
    and mark.formula is some(formula)
    and formula.expression is :reference(at)
    and formula.references.get(at) is some(:name(name))
    and not (formula.has_guess or mark.source.has('('))
    and not any other in marks {
      other.name is some(own) and spelling.key(own) == spelling.key(name)
    }
}
