// A table of letters, and what spelling and reading both ask of it.
import unicode
import ./capitals { Case, Piece, is_in_run, pieces_of }
import ./cell { Cell, blank }
import ./devanagari { inherent_vowel, is_consonant, is_full_vowel, is_vowel_sign }

part reading
part spelling

// A sign tells a reader how to take the cells after it, and has no print.
pub table Sign | caption: Str | title: Str {
  number       | "#"          | "number sign"
  letter       | "ltr"        | "letter sign"
  capital      | "⇧"          | "capital sign"
}

// A letter may take several characters in print, as क्ष does, and several cells in braille. One that
// `is_added` is punched but isn't printed, like the अ that keeps भएको apart from भेको. So is a
// sign, whose `print` is its caption.
pub data Letter { print: Text, cells: List<Cell>, is_added: Bool = false, sign: Sign? = none }
  where not print.is_empty() and not cells.is_empty() and (is_added or sign is none)

pub const space = Letter { print: " ", cells: [blank] }

// What a sentence calls it.
pub fn Letter.name(self) -> Text {
  if @sign is some(sign) { return "the {sign.title}" }
  if self == space { "the space" } else { "“{@print}”" }
}

fn Letter.printed_in(self, case: Case) -> Letter {
  if @is_added { self } else { Letter { ..self, print: capitals.capitalize(@print, case) } }
}

fn Letter.begins(self, cells: [Cell]) -> Bool {
  @cells.size <= cells.size and cells[..@cells.size] == @cells
}

fn Letter.first_character(self) -> Char {
  var characters = @print.chars
  characters.next() else panic("every letter has a print")
}

fn Letter.last_character(self) -> Char {
  claim if @print == inherent_vowel { result == 'अ' }

  var characters = @print.chars
  characters.next_back() else panic("every letter has a print")
}

// A mark is printed on the letter before it, as ा is in का.
pub fn Letter.is_mark(self) -> Bool { unicode.mark_category(@first_character()) is not none }

fn Letter.is_digit(self) -> Bool {
  claim if @print == inherent_vowel { not result }

  not @is_added and unicode.trim_where(@print, unicode.is_digit).is_empty()
}

// A number runs on through these.
fn Letter.is_separator(self) -> Bool { not @is_added and (@print == "." or @print == ",") }

pub fn cells_of(letters: [Letter]) -> List<Cell> { letters.flat_map(letter => letter.cells) }

pub fn print_of(letters: [Letter]) -> Text {
  claim result == printed(letters)

  var text = ""
  for letter in letters {
    if not letter.is_added { text.add(letter.print) }
  }

  text
}

pub spec fn printed(letters: [Letter]) -> [u8] {
  letters.filter(letter => not letter.is_added).flat_map(letter => letter.print.bytes)
}

pub data Alphabet { letters: List<Letter> = [], signs: Map<Sign, List<Cell>> = Map() }
  where letters.all(letter => not letter.is_added)

pub fn Alphabet.sign(self, kind: Sign) -> Letter? {
  Letter { print: kind.caption, cells: try @signs.get(kind), is_added: true, sign: kind }
}

// All that a chart of the table shows.
pub fn Alphabet.entries(self) -> List<Letter> {
  @letters + Sign.all.filter_map(kind => @sign(kind))
}

fn Alphabet.lists(self, letter: Letter) -> Bool {
  @letters.any(it => it.print == letter.print and it.cells == letter.cells)
}

// The longest digit that these cells start with.
fn Alphabet.first_digit(self, cells: [Cell]) -> Letter? {
  claim (result is not none) == @starts_with_digit(cells)
  claim if result is some(digit) {
    @letters.has(digit) and digit.is_digit() and digit.cells.is_prefix_of(cells)
  }

  @letters.filter(it => it.begins(cells) and it.is_digit()).min_by(it => -it.cells.size)
}

spec fn Alphabet.starts_with_digit(self, cells: [Cell]) -> Bool {
  @letters.any(it => it.is_digit() and it.cells.is_prefix_of(cells))
}

// A consonant is followed by a full vowel that has a sign's cells, and the table has no entry of
// its own for the pair.
fn Alphabet.must_part(self, before: Letter, after: Letter) -> Bool {
  claim if before.print == inherent_vowel { not result }

  is_consonant(before.last_character())
    and is_full_vowel(after.first_character())
    and @letters.any(
      vowel => after.print.starts_with(vowel.print) and @has_vowel_sign_with(vowel.cells)
    )
    and not @letters.any(pair => pair.print == before.print + after.print)
}

fn Alphabet.has_vowel_sign_with(self, cells: [Cell]) -> Bool {
  @letters.any(it => it.cells == cells and is_vowel_sign(it.first_character()))
}

// This is the table's अ, between two letters that need it.
spec fn Alphabet.is_parting_at(self, letters: [Letter], at: Int) -> Bool {
  0 < at < letters.size - 1
    and letters[at].print == inherent_vowel
    and @lists(letters[at])
    and @must_part(letters[at - 1], letters[at + 1])
}
