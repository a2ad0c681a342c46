// Tidies text that someone has typed, so that it can be matched with a table's letters.
import unicode
import ./alphabet { Alphabet }

// Text that looks the same has to be spelled the same, whichever keyboard typed it. Nepali ones
// often put invisible joiners between letters.
pub fn normalize(text: Str, keeps_capitals: Bool = false) -> Text {
  var visible = ""
  for character in text.chars {
    if not unicode.is_default_ignorable(character) { visible.push_char(character) }
  }

  unicode.nfc(if keeps_capitals { visible } else { unicode.lower(visible) })
}

// Many keyboards type ’ for an apostrophe. A table that has its own entry for that keeps it.
pub fn with_apostrophes(text: Str, known: Alphabet) -> Text {
  is_straightened = text.contains("’")
    and known.letters.any(it => it.print == "'")
    and not known.letters.any(it => it.print.contains("’"))
  if is_straightened { text.replace("’", "'") } else { text }
}
