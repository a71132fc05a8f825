// Notes that have been read and weren't refused, and how new results are written into them.
import ./contents
import ./mark { Mark }
import ./mistake { Refused }
import ./names
import ./refusals
import ./sections { Outline }
import ./spelling
import ./typed_amounts { is_gap_with_digits, is_unknown_name_with_digits }

pub type Notes {
  pub readonly text: Str,
  pub readonly outline: Outline,
  pub readonly marks: List<Mark>,

  // The position of the mark that has each name, by its key.
  pub readonly named: Map<Text, Size>,
}
  // So no two marks have the same name.
  claim every at, mark in @marks {
    if mark.name is some(name) {
      spelling.key(name) returns _ and @named.get(spelling.key(name)) == at
    }
  }
  claim every key, at in @named {
    at < @marks.size and @marks[at].name is some(name) and spelling.key(name) == key
  }

pub fn read(text: Str) -> Notes fails Refused {
  claim if succeeds { result.text == text }

  // A run overwrites what follows each =>, so no amount may be there and nowhere else.
  claim if succeeds {
    every mark in result.marks {
      not is_gap_with_digits(mark) and not is_unknown_name_with_digits(mark, result.marks)
    }
  }

  found = contents.of(text)
  named = names.of(found.marks)
  mistakes = refusals.find(found, named)
  if not mistakes.is_empty() { fail Refused { mistakes } }
  Notes { text, outline: Outline(found.headings), marks: take found.marks, named: take named.first }
}

// The notes with `results[i]` in the slot of mark i, if it has one.
pub spec fn Notes.filled(self, results: [Text]) -> [u8] {
  (done, end) = @filled_up_to(@marks.size, results)
  done + (@text.bytes.slice(end, @text.size) else [])
}

// The new text as far as the first `count` marks' results, and how much of the old one it replaces.
spec fn Notes.filled_up_to(self, count: Int, results: [Text]) -> ([u8], Int) {
  if not 0 < count <= min(@marks.size, results.size) { return ([], 0) }
  (done, end) = @filled_up_to(count - 1, results)
  slot = @marks[count - 1].slot else return (done, end)
  between = @text.bytes.slice(end, slot.start) else []
  (done + between + slot.lead.bytes + results[count - 1].bytes, slot.start + slot.shown.size)
}

pub fn Notes.with_results(self, results: [Text]) -> Text {
  require results.size == @marks.size
  claim result == @filled(results)
  claim own_words(result) == own_words(@text)

  var text = "", done = 0
  for at, mark in @marks {
    invariant @filled_up_to(at, results) == (text.bytes, done)

    slot = mark.slot else continue
    text.add("{@text[done..slot.start]}{slot.lead}{results[at]}")
    done = slot.start + slot.shown.size
  }

  text.add(@text[done..])
  if own_words(text) != own_words(@text) { panic("refreshing the results would change the prose") }
  text
}

// The text without its results. This checks the code above, so it shares nothing with it.
pub fn own_words(text: Str) -> List<u8> {
  var words = List<u8>(), mark_start: Int? = none
  for at, byte in text.bytes {
    if byte == '{' and (at == 0 or text[at - 1] != '\\') { mark_start = words.size }
    if byte == '}' and mark_start.take() is some(start) {
      // A => inside a title's quotes isn't the result's.
      after_titles = start + (words[start..].find_last('"') else 0)
      words.truncate(after_titles + words[after_titles..].cut_bytes("=>").0.trim_end().size)
    }

    words.push(byte)
  }

  words
}
