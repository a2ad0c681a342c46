// Where a word's capital signs go.
import unicode

// Which letters are capitals, and how many capital signs say so.
pub table Case | sign_count: Int {
  small        | 0
  initial      | 1
  capitals     | 2
}

// Part of a word, which has no capital sign inside it.
pub data Piece { case: Case, text: Text }

pub spec fn text_of(pieces: [Piece]) -> [u8] { pieces.flat_map(piece => piece.text.bytes) }

// A piece starts wherever capital signs go, and after a run that's all in capitals.
pub fn pieces_of(word: Str) -> List<Piece> {
  claim text_of(result) == word.bytes

  var pieces = List<Piece>(), rest = word
  while not rest.is_empty() {
    invariant text_of(pieces) + rest.bytes == word.bytes

    (run, after) = unicode.split_prefix_where(rest, is_in_run)
    (gap, next) = unicode.split_prefix_where(after, character => not is_in_run(character))
    if is_all_capitals(run) {
      pieces.push(Piece { case: :capitals, text: run })
    } else {
      add_each(edit pieces, run)
    }

    add_each(edit pieces, gap)
    rest = next
  }

  pieces
}

// Each capital starts a piece of its own.
fn add_each(edit pieces: List<Piece>, text: Str) {
  claim text_of(pieces) == text_of(old pieces) + text.bytes

  for character in text.chars {
    invariant text_of(pieces) + _rest.bytes == text_of(old pieces) + text.bytes

    if is_capital(character) {
      pieces.push(Piece { case: :initial, text: "" })
    } else if (pieces.last()?.case else :capitals) == :capitals {
      pieces.push(Piece { case: :small, text: "" })
    }

    pieces[pieces.size - 1].text.push_char(character)
  }
}

// A run of letters ends at a space, a digit or punctuation.
pub fn is_in_run(character: Char) -> Bool {
  character != ' '
    and not unicode.is_digit(character)
    and not unicode.is_punctuation_or_symbol(character)
}

fn is_capital(character: Char) -> Bool { unicode.lower_char(character) != character }

// It has two or more letters, all capitals. An accent isn't a letter.
fn is_all_capitals(run: Str) -> Bool {
  var count = 0
  for character in run.chars {
    if is_capital(character) {
      count += 1
    } else if unicode.mark_category(character) is none {
      return false
    }
  }

  count >= 2
}

// A small letter, as it's printed in this case. It stays small if its capital is another letter's,
// as I is i's and not ı's.
pub fn capitalize(print: Str, case: Case) -> Text {
  if case == :small { return print }
  var changed = ""
  for character in print.chars {
    changed.push_char(
      if case == :capitals or changed.is_empty() {
        unicode.upper_char(character)
      } else {
        character
      }
    )
  }

  if unicode.lower(changed) == print { unicode.nfc(changed) } else { print }
}
