// Tidies text that someone has typed, so that a label can be matched with a table's letters.
//
// Text that looks the same has to be spelled the same, whichever keyboard typed it. So what's
// spelled has no invisible characters, and has its accents in one form.
import unicode
import ./alphabet { Alphabet }

// A letter table's text. Its entries are all small letters.
pub fn normalize(text: Str) -> Text { unicode.nfc(unicode.lower(without_invisibles(text))) }

// A label as its card shows it. This keeps any joiners, which choose how Devanagari is drawn.
pub fn as_shown(typed: Str, letters: Alphabet, marks_capitals: Bool) -> Text {
  with_apostrophes(if marks_capitals { typed } else { unicode.lower(typed) }, letters)
}

// A label as it's spelled, which is its card's text in the form that a table's entries have.
pub fn as_spelled(typed: Str, letters: Alphabet, marks_capitals: Bool) -> Text {
  unicode.nfc(as_shown(without_invisibles(typed), letters, marks_capitals))
}

// Nepali keyboards often put joiners between letters.
fn without_invisibles(text: Str) -> Text {
  var visible = ""
  for character in text.chars {
    if not unicode.is_default_ignorable(character) { visible.push_char(character) }
  }

  visible
}

// Many keyboards type ’ for an apostrophe. A table that has its own entry for that keeps it.
fn with_apostrophes(text: Str, letters: Alphabet) -> Text {
  is_straightened = text.contains("’")
    and letters.letters.any(it => it.print == "'")
    and not letters.letters.any(it => it.print.contains("’"))
  if is_straightened { text.replace("’", "'") } else { text }
}
