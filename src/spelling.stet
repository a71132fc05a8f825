// Which characters make up a name, and which spellings of a name, a tag or a title are the same.
import unicode

// Names, tags and headings match whatever their case and spacing.
pub fn key(name: Str) -> Text { unicode.name_key(on_one_line(as_seen(name))) }

// The text as a reader sees it: nothing in it is invisible, and any blank but a tab is a space.
pub fn as_seen(text: Str) -> Text {
  var seen = ""
  for c in text.chars {
    if unicode.is_default_ignorable(c) { continue }
    seen.push_char(if c.is_space() and c != '\t' { ' ' } else { c })
  }

  seen
}

pub fn on_one_line(text: Str) -> Text { text.words().list().join(" ") }

pub fn is_name_part(c: Char) -> Bool {
  c == '_' or c.is_digit() or unicode.is_letter(c) or unicode.category(c).label.starts_with("M")
}
