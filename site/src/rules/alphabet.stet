// A table of letters, which turns print into cells and cells back into print.
import unicode
import ./cell { Cell, blank }

// A letter may take several characters in print, as क्ष does, and several cells in braille.
pub data Letter { print: Text, cells: List<Cell> }
  where not print.is_empty() and not cells.is_empty()

pub data Alphabet { letters: List<Letter> = [] }

pub data UnknownLetter { print: Text }

pub const space = Letter { print: " ", cells: [blank] }

// What's printed for a cell that isn't in the table.
pub const unreadable = "□"

// Text that looks the same has to be spelled the same, whichever keyboard typed it. Nepali ones
// often put invisible joiners between letters.
pub fn normalize(text: Str) -> Text {
  var visible = ""
  for character in text.chars {
    if not unicode.is_default_ignorable(character) { visible.push_char(character) }
  }

  unicode.nfc(unicode.lower(visible))
}

pub fn cells_of(letters: [Letter]) -> List<Cell> { letters.flat_map(letter => letter.cells) }

pub fn print_of(letters: [Letter]) -> Text {
  claim result == printed(letters)

  letters.map(letter => letter.print).join("")
}

pub spec fn printed(letters: [Letter]) -> [u8] { letters.flat_map(letter => letter.print.bytes) }

// These letters of the table spell the start of the text, and each is the longest that fits there.
pub spec fn Alphabet.starts_to_spell(self, letters: [Letter], text: [u8]) -> Bool {
  printed(letters).is_prefix_of(text) and every at, letter in letters {
    @letters.has(letter) and every other in @letters {
      other.print.size <= letter.print.size
        or not appears_at(text, other.print, printed(letters[..at]).size)
    }
  }
}

pub spec fn Alphabet.spells(self, letters: [Letter], text: [u8]) -> Bool {
  @starts_to_spell(letters, text) and printed(letters) == text
}

// Taking the longest letter each time leads to a point where none fits.
pub spec fn Alphabet.gets_stuck_on(self, text: [u8]) -> Bool {
  decreases text.size

  if text.is_empty() { return false }
  longest = @letters
      .filter(letter => letter.print.bytes.is_prefix_of(text))
      .map(letter => letter.print.size)
      .max()
    else return true
  @gets_stuck_on(text[longest..])
}

// Spells one word, taking the longest letter that fits at each point.
pub fn Alphabet.spell(self, word: Str) -> List<Letter> {
  claim if succeeds { @spells(result, normalize(word)) }
  claim fails == @gets_stuck_on(normalize(word))

  text = normalize(word)
  var letters = List<Letter>(), rest: Str = text
  while not rest.is_empty() {
    invariant printed(letters) + rest.bytes == text.bytes and @starts_to_spell(letters, text)
    invariant @gets_stuck_on(rest) == @gets_stuck_on(text)

    fitting = @letters.filter(letter => rest.starts_with(letter.print))
    letter = fitting.max_by(it => it.print.size) else fail UnknownLetter { print: first_of(rest) }
    rest = rest[letter.print.size..]
    letters.push(letter)
  }

  letters
}

fn first_of(text: Str) -> Text {
  for character in text.chars { return "{character}" }
  ""
}

// Each letter is one of the longest in the table that fit there. If none fits, it's a space for a
// blank cell, and otherwise it's unreadable.
pub spec fn Alphabet.reads_as(self, cells: [Cell], letters: [Letter]) -> Bool {
  every position, letter in letters {
    @reads_at(cells, letters[..position].flat_map(it => it.cells).size, letter)
  }
}

spec fn Alphabet.reads_at(self, cells: [Cell], at: Int, letter: Letter) -> Bool {
  if not (0 <= at < cells.size) { return false }
  fitting = @letters.filter(it => it.cells.is_prefix_of(cells[at..]))
  if fitting.is_empty() {
    letter.cells == [cells[at]]
      and letter.print == if cells[at] == blank { " " } else { unreadable }
  } else {
    fitting.has(letter) and fitting.all(it => it.cells.size <= letter.cells.size)
  }
}

// What a reader who knows only this table makes of some cells. Every cell is in just one letter.
pub fn Alphabet.read(self, cells: [Cell]) -> List<Letter> {
  claim result.flat_map(letter => letter.cells) == cells
  claim @reads_as(cells, result)

  var letters = List<Letter>(), at = 0, expects_sign = false
  while at < cells.size {
    invariant 0 <= at <= cells.size and letters.flat_map(letter => letter.cells) == cells[..at]
    invariant @reads_as(cells, letters)

    fitting = @letters.filter(letter => letter.begins(cells[at..]))
    letter =
      fitting.min_by(it => (-it.cells.size, it.is_sign() != expects_sign)) else unlisted(cells[at])

    // A Devanagari vowel shares its cell with its sign, and it's the sign that follows a consonant.
    expects_sign = letter.can_carry_sign() and not fitting.any(it => it.is_sign())
    at += letter.cells.size
    letters.push(letter)
  }

  letters
}

fn unlisted(cell: Cell) -> Letter {
  if cell == blank { space } else { Letter { print: unreadable, cells: [cell] } }
}

fn Letter.begins(self, cells: [Cell]) -> Bool {
  @cells.size <= cells.size and cells[..@cells.size] == @cells
}

// A sign is printed on the letter before it, as ा is in का.
fn Letter.is_sign(self) -> Bool {
  for character in @print.chars { return unicode.mark_category(character) is not none }
  false
}

// A digit, a stop or a halant can't. Nor can अ, the one vowel that has no sign of its own.
fn Letter.can_carry_sign(self) -> Bool {
  nukta = '\u{093c}'
  var last = ' '
  for character in @print.chars { last = character }
  last == nukta or (unicode.is_letter(last) and last != 'अ')
}

// The letter of the table that a reader takes one of these cells to belong to, if there is one.
pub fn Alphabet.letter_at(self, cells: [Cell], index: Int) -> Letter? {
  letter = @read(cells).flat_map(it => List.filled(it.cells.size, it))[index]
  if @letters.has(letter) { letter } else { none }
}
