// Finds the marks in the notes, and writes new results into them.
import ./contents
import ./doubtful_headings
import ./mark { Mark }
import ./mistake { Mistake, Refused }
import ./sections { Outline }
import ./spelling

pub type Notes {
  pub readonly text: Str,
  pub readonly outline: Outline = Outline([]),
  pub readonly marks: List<Mark> = [],

  // The position of the mark that has each name, by its key.
  pub readonly named: Map<Text, Size> = Map(),
}
  // So no two marks have the same name.
  claim every at, mark in @marks {
    if mark.name is some(name) {
      spelling.key(name) returns _ and @named.get(spelling.key(name)) == at
    }
  }
  claim every key, at in @named {
    at < @marks.size and @marks[at].name is some(name) and spelling.key(name) == key
  }

pub fn read(text: Str) -> Notes fails Refused {
  claim if succeeds { result.text == text }

  // A run overwrites what follows each =>, so no amount may be there and nowhere else.
  claim if succeeds {
    every mark in result.marks {
      not is_gap_with_digits(mark) and not is_unknown_name_with_digits(mark, result.marks)
    }
  }

  found = contents.of(text)
  var notes = Notes { text }
  var placed = found.unreadable.map(it => (it.marks_before, it.mistake))
  for at, mark in found.marks {
    invariant if placed.is_empty() {
      every added in notes.marks { not is_gap_with_digits(added) }
    }

    if number_after_gap(mark) is some(mistake) { placed.push((at, mistake)) }
    notes.add(mark) catch mistake { placed.push((at, mistake)) }
  }

  var mistakes = placed.sorted_by(it => it.0).map(it => it.1)

  // A mark that can't be read may have any name.
  if found.unreadable.is_empty() {
    mistakes.append(notes.marks.filter_map(mark => notes.arrow_for_equals(mark)))
  }

  if found.marks.any(mark => mark.has_section_total()) {
    mistakes.append(doubtful_headings.find(found.lf_text, found.headings, found.mark_spans))
  }

  if not mistakes.is_empty() { fail Refused { mistakes: mistakes.sorted_by(it => it.line) } }

  notes.outline = Outline(found.headings)
  notes
}

// The mistake in {bonus = ? => 500}.
fn number_after_gap(mark: Mark) -> Mistake? {
  claim if is_gap_with_digits(mark) { result is not none }

  if mark.formula is not none { return none }
  number = try mark.shown_number()
  problem = "{mark.label()} is missing but shows {number}"
  advice = if number.ends_with("…") {
    "put its exact amount or formula in place of the ?, or delete that number"
  } else {
    "put that number in place of the ?, or delete it"
  }

  Mistake { line: mark.line, message: "{problem}, so {advice}" }
}

// The mistake in {wages => 52,300}, if nothing is named wages.
fn Notes.arrow_for_equals(self, mark: Mark) -> Mistake? {
  claim if is_unknown_name_with_digits(mark, @marks) { result is not none }

  name = try mark.quoted_name()
  number = try mark.shown_number()
  if @named.has(spelling.key(name)) { return none }
  tags = if mark.tags.is_empty() { "" } else { " with its tags" }
  advice = if number.ends_with("…") {
    "give that name to its exact amount or formula"
  } else {
    "write \{{name} = {number}}{tags} if that's its amount"
  }

  Mistake { line: mark.line, message: "nothing is named {name}, so {advice}, or correct the name" }
}

spec fn has_digits_after_arrow(mark: Mark) -> Bool {
  mark.slot is some(slot) and any byte in slot.shown.bytes { '0' <= byte <= '9' }
}

spec fn is_gap_with_digits(mark: Mark) -> Bool {
  has_digits_after_arrow(mark) and mark.formula is none
}

spec fn is_unknown_name_with_digits(mark: Mark, marks: [Mark]) -> Bool {
  has_digits_after_arrow(mark)
    and mark.name is none
    and mark.formula is some(formula)
    and formula.expression is :reference(at)
    and formula.references.get(at) is some(:name(name))
    and not (formula.has_guess or mark.source.has('('))
    and not any other in marks {
      other.name is some(own) and spelling.key(own) == spelling.key(name)
    }
}

fn Notes.add(edit self, take mark: Mark) {
  claim if succeeds { identical(@marks, old @marks + [mark]) }

  if mark.name is some(name) {
    key = spelling.key(name)
    if @named.get(key) is some(first) {
      message = "{name} is already the name of the mark on line {@marks[first].line}"
      fail Mistake { line: mark.line, message }
    }

    @named[key] = @marks.size
  }

  @marks.push(mark)
}

// The notes with `results[i]` in the slot of mark i, if it has one.
pub spec fn Notes.filled(self, results: [Text]) -> [u8] {
  (done, end) = @filled_up_to(@marks.size, results)
  done + (@text.bytes.slice(end, @text.size) else [])
}

// The new text as far as the first `count` marks' results, and how much of the old one it replaces.
spec fn Notes.filled_up_to(self, count: Int, results: [Text]) -> ([u8], Int) {
  if not 0 < count <= min(@marks.size, results.size) { return ([], 0) }
  (done, end) = @filled_up_to(count - 1, results)
  slot = @marks[count - 1].slot else return (done, end)
  between = @text.bytes.slice(end, slot.start) else []
  (done + between + slot.lead.bytes + results[count - 1].bytes, slot.start + slot.shown.size)
}

pub fn Notes.with_results(self, results: [Text]) -> Text {
  require results.size == @marks.size
  claim result == @filled(results)
  claim own_words(result) == own_words(@text)

  var text = "", done = 0
  for at, mark in @marks {
    invariant @filled_up_to(at, results) == (text.bytes, done)

    slot = mark.slot else continue
    text.add("{@text[done..slot.start]}{slot.lead}{results[at]}")
    done = slot.start + slot.shown.size
  }

  text.add(@text[done..])
  if own_words(text) != own_words(@text) { panic("refreshing the results would change the prose") }
  text
}

// The text without its results. This checks the code above, so it shares nothing with it.
pub fn own_words(text: Str) -> List<u8> {
  var words = List<u8>(), mark_start: Int? = none
  for at, byte in text.bytes {
    if byte == '{' and (at == 0 or text[at - 1] != '\\') { mark_start = words.size }
    if byte == '}' and mark_start.take() is some(start) {
      // A => inside a title's quotes isn't the result's.
      after_titles = start + (words[start..].find_last('"') else 0)
      words.truncate(after_titles + words[after_titles..].cut_bytes("=>").0.trim_end().size)
    }

    words.push(byte)
  }

  words
}
