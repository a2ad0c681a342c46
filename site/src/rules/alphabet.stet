// A table of letters, which turns print into cells and cells back into print.
import unicode
import ./cell { Cell, blank }

// A letter may take several characters in print, as क्ष does, and several cells in braille.
pub data Letter { print: Text, cells: List<Cell> }
  where not print.is_empty() and not cells.is_empty()

pub data Alphabet { letters: List<Letter> = [] }

pub data UnknownLetter { print: Text }

pub const space = Letter { print: " ", cells: [blank] }

// What's printed for a cell that isn't in the table.
pub const unreadable = "□"

// Text that looks the same has to be spelled the same, whichever keyboard typed it. Nepali ones
// often put invisible joiners between letters.
pub fn normalize(text: Str) -> Text {
  var visible = ""
  for character in text.chars {
    if not unicode.is_default_ignorable(character) { visible.push_char(character) }
  }

  unicode.nfc(unicode.lower(visible))
}

pub fn cells_of(letters: [Letter]) -> List<Cell> { letters.flat_map(letter => letter.cells) }

pub fn print_of(letters: [Letter]) -> Text { letters.map(letter => letter.print).join("") }

// Spells one word, taking the longest letter that fits at each point.
pub fn Alphabet.spell(self, word: Str) -> List<Letter> {
  text = normalize(word)
  var letters = List<Letter>(), rest: Str = text
  while not rest.is_empty() {
    fitting = @letters.filter(letter => rest.starts_with(letter.print))
    letter = fitting.max_by(it => it.print.size) else fail UnknownLetter { print: first_of(rest) }
    rest = rest[letter.print.size..]
    letters.push(letter)
  }

  letters
}

fn first_of(text: Str) -> Text {
  for character in text.chars { return "{character}" }
  ""
}

// What a reader who knows only this table makes of some cells. Every cell is in just one letter.
pub fn Alphabet.read(self, cells: [Cell]) -> List<Letter> {
  var letters = List<Letter>(), at = 0, expects_sign = false
  while at < cells.size {
    fitting = @letters.filter(letter => letter.begins(cells[at..]))
    letter =
      fitting.min_by(it => (-it.cells.size, it.is_sign() != expects_sign)) else unlisted(cells[at])

    // A Devanagari vowel shares its cell with its sign, and it's the sign that follows a consonant.
    expects_sign = not fitting.is_empty() and not fitting.any(it => it.is_sign())
    at += letter.cells.size
    letters.push(letter)
  }

  letters
}

fn unlisted(cell: Cell) -> Letter {
  if cell == blank { space } else { Letter { print: unreadable, cells: [cell] } }
}

fn Letter.begins(self, cells: [Cell]) -> Bool {
  @cells.size <= cells.size and cells[..@cells.size] == @cells
}

// A sign is printed on the letter before it, as ा is in का.
fn Letter.is_sign(self) -> Bool {
  for character in @print.chars { return unicode.mark_category(character) is not none }
  false
}

// The letter that this cell is by itself, if there is one.
pub fn Alphabet.name_of(self, cell: Cell) -> Text? {
  @letters.first_where(letter => letter.cells == [cell])?.print
}
