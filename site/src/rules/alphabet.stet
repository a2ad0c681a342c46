// A table of letters, which turns print into cells and cells back into print.
import unicode
import ./capitals { Case, Piece, is_in_run, pieces_of }
import ./cell { Cell, blank }
import ./devanagari { inherent_vowel, is_consonant, is_full_vowel, is_vowel_sign }

part numbers

// A sign tells a reader how to take the cells after it, and has no print.
pub table Sign | caption: Str | title: Str {
  number       | "#"          | "number sign"
  letter       | "ltr"        | "letter sign"
  capital      | "⇧"          | "capital sign"
}

// A letter may take several characters in print, as क्ष does, and several cells in braille. One that
// `is_added` is punched but isn't printed, like the अ that keeps भएको apart from भेको. So is a
// sign, whose `print` is its caption.
pub data Letter { print: Text, cells: List<Cell>, is_added: Bool = false, sign: Sign? = none }
  where not print.is_empty() and not cells.is_empty() and (is_added or sign is none)

// What a sentence calls it.
pub fn Letter.name(self) -> Text {
  if @sign is some(sign) { return "the {sign.title}" }
  if self == space { "the space" } else { "“{@print}”" }
}

pub data Alphabet { letters: List<Letter> = [], signs: Map<Sign, List<Cell>> = Map() }
  where letters.all(letter => not letter.is_added)

pub fn Alphabet.sign(self, kind: Sign) -> Letter? {
  Letter { print: kind.caption, cells: try @signs.get(kind), is_added: true, sign: kind }
}

// All that a chart of the table shows.
pub fn Alphabet.entries(self) -> List<Letter> {
  @letters + Sign.all.filter_map(kind => @sign(kind))
}

pub data UnknownLetter { print: Text }
pub data MissingSign { sign: Sign }

pub const space = Letter { print: " ", cells: [blank] }

// What's printed for a cell that isn't in the table.
pub const unreadable = "□"

// Text that looks the same has to be spelled the same, whichever keyboard typed it. Nepali ones
// often put invisible joiners between letters.
pub fn normalize(text: Str, keeps_capitals: Bool = false) -> Text {
  var visible = ""
  for character in text.chars {
    if not unicode.is_default_ignorable(character) { visible.push_char(character) }
  }

  unicode.nfc(if keeps_capitals { visible } else { unicode.lower(visible) })
}

// Many keyboards type ’ for an apostrophe. A table that has its own entry for that keeps it.
pub fn Alphabet.with_apostrophes(self, text: Str) -> Text {
  is_straightened = text.contains("’")
    and @letters.any(it => it.print == "'")
    and not @letters.any(it => it.print.contains("’"))
  if is_straightened { text.replace("’", "'") } else { text }
}

pub fn cells_of(letters: [Letter]) -> List<Cell> { letters.flat_map(letter => letter.cells) }

pub fn print_of(letters: [Letter]) -> Text {
  claim result == printed(letters)

  var text = ""
  for letter in letters {
    if not letter.is_added { text.add(letter.print) }
  }

  text
}

pub spec fn printed(letters: [Letter]) -> [u8] {
  letters.filter(letter => not letter.is_added).flat_map(letter => letter.print.bytes)
}

// These letters of the table spell the start of the text, and each is the longest that fits there.
pub spec fn Alphabet.starts_to_spell(self, letters: [Letter], text: [u8]) -> Bool {
  printed(letters).is_prefix_of(text) and every at, letter in letters {
    @letters.has(letter) and every other in @letters {
      other.print.size <= letter.print.size
        or not appears_at(text, other.print, printed(letters[..at]).size)
    }
  }
}

// Apart from each अ that has to be added, these are the table's longest letters for the text.
pub spec fn Alphabet.spells(self, letters: [Letter], text: [u8]) -> Bool {
  @starts_to_spell(letters.filter(letter => not letter.is_added), text)
    and printed(letters) == text
    and (every at, letter in letters { not letter.is_added or @is_parting_at(letters, at) })
    and not @needs_parting(letters)
}

// This is the table's अ, between two letters that need it.
spec fn Alphabet.is_parting_at(self, letters: [Letter], at: Int) -> Bool {
  0 < at < letters.size - 1
    and letters[at].print == inherent_vowel
    and @lists(letters[at])
    and @must_part(letters[at - 1], letters[at + 1])
}

// Somewhere a full vowel comes straight after a consonant, and would be taken for a sign.
spec fn Alphabet.needs_parting(self, letters: [Letter]) -> Bool {
  any at in 1..letters.size {
    not letters[at].is_added and @must_part(letters[at - 1], letters[at])
  }
}

// Taking the longest letter each time leads to a point where none fits.
pub spec fn Alphabet.gets_stuck_on(self, text: [u8]) -> Bool {
  decreases text.size

  if text.is_empty() { return false }
  longest = @letters
      .filter(letter => letter.print.bytes.is_prefix_of(text))
      .map(letter => letter.print.size)
      .max()
    else return true
  @gets_stuck_on(text[longest..])
}

// Spells one word that's been normalized, with the signs that it needs.
pub fn Alphabet.spell(self, word: Str) -> List<Letter> {
  claim if succeeds { printed(result) == word.bytes and @marks_numbers(result) }
  claim if succeeds {
    @spell_pieces(word) returns letters and without_number_signs(result) == letters
  }

  claim succeeds == (@spell_pieces(word) returns letters and not @lacks_letter_sign_for(letters))

  @with_number_signs(@spell_pieces(word))
}

fn Alphabet.spell_pieces(self, word: Str) -> List<Letter> {
  claim if succeeds {
    printed(result) == word.bytes and has_no_number_signs(result)
  }

  claim if succeeds {
    result == pieces_of(word).flat_map(piece => @spell_piece(piece) catch _ { [] })
  }

  claim succeeds == every piece in pieces_of(word) { @spell_piece(piece) succeeds }

  var letters = List<Letter>()
  pieces = pieces_of(word)
  for done, piece in pieces {
    invariant printed(letters) == pieces[..done].flat_map(it => it.text.bytes)

    letters.append(@spell_piece(piece))
  }

  letters
}

// The piece's capital signs, and then its letters.
fn Alphabet.spell_piece(self, piece: Piece) -> List<Letter> {
  spec count = piece.case.sign_count
  claim if succeeds {
    result.size >= count
      and result[..count].all(it => it == @sign(:capital))
      and @with_forms_for(piece.case).spells(result[count..], piece.text)
  }

  claim if succeeds {
    printed(result) == piece.text.bytes and has_no_number_signs(result)
  }

  claim succeeds
    == (@with_forms_for(piece.case).spell_letters(piece.text) succeeds
      and (count == 0 or @signs.has(:capital)))

  letters = @with_forms_for(piece.case).spell_letters(piece.text)
  if piece.case == :small { return letters }
  sign = @sign(:capital) else fail MissingSign { sign: :capital }
  List.filled(piece.case.sign_count, sign) + letters
}

// The table, with the forms that its letters can have in a piece of this case.
fn Alphabet.with_forms_for(self, case: Case) -> Alphabet {
  if case == :small { return self }
  Alphabet { ..self, letters: @letters + @letters.map(letter => letter.printed_in(case)) }
}

fn Letter.printed_in(self, case: Case) -> Letter {
  if @is_added { self } else { Letter { ..self, print: capitals.capitalize(@print, case) } }
}

// Puts an अ before each full vowel that a reader would otherwise take for a vowel sign.
fn Alphabet.spell_letters(self, word: Str) -> List<Letter> {
  claim if succeeds { @spells(result, word) and result.all(it => it.sign is none) }
  claim succeeds
    == (@longest_letters(word) returns longest
      and (@letters.any(it => it.print == inherent_vowel) or not @needs_parting(longest)))

  var letters = List<Letter>()
  written = @longest_letters(word)
  for done, letter in written {
    invariant letters.filter(it => not it.is_added) == written[..done]
    invariant letters.all(it => it.sign is none)
    invariant printed(letters) == printed(written[..done])
    invariant letters.last() == written[..done].last()
    invariant every at, it in letters { not it.is_added or @is_parting_at(letters, at) }
    invariant not @needs_parting(letters)
    invariant @letters.any(it => it.print == inherent_vowel) or not @needs_parting(written[..done])

    if letters.last() is some(before) and @must_part(before, letter) {
      parting = @letters.first_where(it => it.print == inherent_vowel)
        else fail UnknownLetter { print: inherent_vowel }
      letters.push(Letter { ..parting, is_added: true })
    }

    letters.push(letter)
  }

  letters
}

// A consonant is followed by a full vowel that has a sign's cells, and the table has no entry of
// its own for the pair.
fn Alphabet.must_part(self, before: Letter, after: Letter) -> Bool {
  claim if before.print == inherent_vowel { not result }

  is_consonant(before.last_character())
    and is_full_vowel(after.first_character())
    and @letters.any(
      vowel => after.print.starts_with(vowel.print) and @has_vowel_sign_with(vowel.cells)
    )
    and not @letters.any(pair => pair.print == before.print + after.print)
}

fn Alphabet.has_vowel_sign_with(self, cells: [Cell]) -> Bool {
  @letters.any(it => it.cells == cells and is_vowel_sign(it.first_character()))
}

fn Alphabet.lists(self, letter: Letter) -> Bool {
  @letters.any(it => it.print == letter.print and it.cells == letter.cells)
}

// Takes the longest letter that fits at each point.
fn Alphabet.longest_letters(self, text: Str) -> List<Letter> {
  claim if succeeds {
    @starts_to_spell(result, text) and printed(result) == text.bytes
  }

  claim fails == @gets_stuck_on(text)

  var letters = List<Letter>(), rest = text
  while not rest.is_empty() {
    invariant printed(letters) + rest.bytes == text.bytes and @starts_to_spell(letters, text)
    invariant @gets_stuck_on(rest) == @gets_stuck_on(text)

    fitting = @letters.filter(letter => rest.starts_with(letter.print))
    letter = fitting.max_by(it => it.print.size) else fail UnknownLetter { print: first_of(rest) }
    rest = rest[letter.print.size..]
    letters.push(letter)
  }

  letters
}

fn first_of(text: Str) -> Text {
  for character in text.chars { return "{character}" }
  ""
}

pub spec fn Alphabet.reads_as(self, cells: [Cell], letters: [Letter]) -> Bool {
  every position, letter in letters {
    at = letters[..position].flat_map(it => it.cells).size
    at < cells.size and @reads_next(letters[..position], cells[at..], letter)
  }
}

// In a number, a digit's cells are always a digit. Otherwise it's a full stop or a comma in a
// number, a sign that has work to do, or failing those a letter.
spec fn Alphabet.reads_next(self, before: [Letter], cells: [Cell], letter: Letter) -> Bool {
  if not letter.cells.is_prefix_of(cells) { return false }
  if @is_in_number(before) and @starts_with_digit(cells) {
    return @letters.has(letter) and letter.is_digit()
  }

  if @is_in_number(before) and @letters.has(letter) and letter.is_separator() { return true }
  if letter.sign is some(kind) {
    return letter == @sign(kind) and @is_working(kind, before, cells)
  }

  (every kind: Sign { not @is_working(kind, before, cells) })
    and @is_longest_at(cells, letter, case_after(before))
}

spec fn Alphabet.is_working(self, kind: Sign, before: [Letter], cells: [Cell]) -> Bool {
  @signs.get(kind) is some(own)
    and own.is_prefix_of(cells)
    and @has_work(kind, before, cells[own.size..])
}

// It's one of the longest letters that fit, leaving out digits that need a number sign. If none
// fits, it's a space for a blank cell, and otherwise it's unreadable.
spec fn Alphabet.is_longest_at(self, cells: [Cell], letter: Letter, case: Case) -> Bool {
  fitting = @letters.filter(it => it.cells.is_prefix_of(cells) and not @needs_number_sign(it))
  if fitting.is_empty() {
    letter.cells == cells[..1] and letter.print == if cells[0] == blank { " " } else { unreadable }
  } else {
    (@lists(letter) or any it in fitting { letter == it.printed_in(case) })
      and letter.cells.is_prefix_of(cells)
      and fitting.all(it => it.cells.size <= letter.cells.size)
  }
}

// What a reader who knows only this table makes of some cells. Every cell is in just one letter.
pub fn Alphabet.read(self, cells: [Cell]) -> List<Letter> {
  spec plain = @find_letters(cells)
  claim result.flat_map(letter => letter.cells) == cells
  claim @reads_as(cells, plain) and result.size == plain.size
  claim every at, letter in plain {
    result[at]
      == Letter { ..letter, is_added: letter.sign is not none or @is_parting_at(plain, at) }
  }

  found = @find_letters(cells)
  var letters = List<Letter>()
  for at, letter in found {
    invariant letters.flat_map(it => it.cells) == found[..at].flat_map(it => it.cells)

    is_parting = letter.print == inherent_vowel
      and 0 < at < found.size - 1
      and @lists(letter)
      and @must_part(found[at - 1], found[at + 1])
    letters.push(Letter { ..letter, is_added: letter.sign is not none or is_parting })
  }

  letters
}

fn Alphabet.find_letters(self, cells: [Cell]) -> List<Letter> {
  claim result.flat_map(letter => letter.cells) == cells
  claim @reads_as(cells, result)

  var letters = List<Letter>(), at = 0
  while at < cells.size {
    invariant 0 <= at <= cells.size and letters.flat_map(letter => letter.cells) == cells[..at]
    invariant @reads_as(cells, letters)

    letter = @next_letter(letters, cells[at..])
    at += letter.cells.size
    letters.push(letter)
  }

  letters
}

// What these cells start with, for a reader who has found the letters `before` them.
fn Alphabet.next_letter(self, before: [Letter], cells: [Cell]) -> Letter {
  proved require not cells.is_empty()
  claim @reads_next(before, cells, result)

  if @is_in_number(before) and @rest_of_number(cells) is some(next) { return next }
  @first_sign(before, cells) else @letter_after(before, cells)
}

// The sign that these cells start with, if it has work to do here.
fn Alphabet.first_sign(self, before: [Letter], cells: [Cell]) -> Letter? {
  claim match result {
    some(it) => it.sign is some(kind) and it == @sign(kind) and @is_working(kind, before, cells)
    none => every kind: Sign { not @is_working(kind, before, cells) }
  }

  for done, kind in Sign.all {
    invariant Sign.all[..done].all(it => not @is_working(it, before, cells))

    if @sign(kind) is some(sign)
        and sign.begins(cells)
        and @has_work(kind, before, cells[sign.cells.size..]) {
      return sign
    }
  }

  none
}

fn Alphabet.letter_after(self, before: [Letter], cells: [Cell]) -> Letter {
  proved require not cells.is_empty()
  claim result.sign is none and @is_longest_at(cells, result, case_after(before))

  last = before.last() else return @first_letter(cells)
  letter = @first_letter(cells, prefers_mark: @can_carry_mark(last), case: case_after(before))

  // Another letter may have the cells of an अ that parts two others.
  parting = Letter { print: inherent_vowel, cells: letter.cells }
  rest = cells[letter.cells.size..]
  if @lists(parting) and not rest.is_empty() and @must_part(last, @first_letter(rest)) {
    return parting
  }

  letter
}

// A sign here would change how the cells `after` it are read.
fn Alphabet.has_work(self, kind: Sign, before: [Letter], after: [Cell]) -> Bool {
  match kind {
    :number => @first_digit(after) is not none and @can_start_number(before)
    :letter => @first_digit(after) is not none and @is_in_number(before)
    :capital => match case_after(before) {
      :small => @has_capital(after) or @has_capital(after.strip_prefix(@signs[kind]) else [])
      :initial => @has_capital(after)
      :capitals => false
    }
  }
}

// These cells start with a letter that can be a capital.
fn Alphabet.has_capital(self, cells: [Cell]) -> Bool {
  not cells.is_empty() and @first_letter(cells, case: :initial) != @first_letter(cells)
}

// How the letter after these is printed. Two capital signs last until the end of their run, which
// an unreadable cell doesn't end.
fn case_after(before: [Letter]) -> Case {
  run = before[(before.find_last_where(it => it.ends_run()) else -1) + 1..]
  for at in 1..run.size {
    if run[at - 1].sign == :capital and run[at].sign == :capital { return :capitals }
  }

  if run.last()?.sign == :capital { :initial } else { :small }
}

fn Letter.ends_run(self) -> Bool {
  @sign is none and @print != unreadable and not is_in_run(@last_character())
}

// The longest letter that these cells start with. A Devanagari vowel shares its cell with its sign,
// so `prefers_mark` asks for the sign, as it should be after a consonant.
fn Alphabet.first_letter(
  self,
  cells: [Cell],
  prefers_mark: Bool = false,
  case: Case = :small,
) -> Letter {
  claim result.sign is none and @is_longest_at(cells, result, case)

  fitting = @letters.filter(letter => letter.begins(cells) and not @needs_number_sign(letter))
  letter = fitting.min_by(it => (-it.cells.size, it.is_mark() != prefers_mark))
    else return unlisted(cells[0])
  letter.printed_in(case)
}

fn unlisted(cell: Cell) -> Letter {
  if cell == blank { space } else { Letter { print: unreadable, cells: [cell] } }
}

fn Letter.begins(self, cells: [Cell]) -> Bool {
  @cells.size <= cells.size and cells[..@cells.size] == @cells
}

fn Letter.first_character(self) -> Char {
  var characters = @print.chars
  characters.next() else panic("every letter has a print")
}

fn Letter.last_character(self) -> Char {
  claim if @print == inherent_vowel { result == 'अ' }

  var characters = @print.chars
  characters.next_back() else panic("every letter has a print")
}

// A mark is printed on the letter before it, as ा is in का.
pub fn Letter.is_mark(self) -> Bool { unicode.mark_category(@first_character()) is not none }

// A digit, a stop, a halant or a vowel can't. In other scripts, a vowel is known by sharing its
// cells with a sign.
fn Alphabet.can_carry_mark(self, letter: Letter) -> Bool {
  claim if letter.print == inherent_vowel { not result }

  if letter.sign is not none { return false }
  last = letter.last_character()
  if is_consonant(last) { return true }
  unicode.is_letter(last)
    and not is_full_vowel(last)
    and not @letters.any(it => it.is_mark() and it.begins(letter.cells))
}

// The letter or sign that a reader takes one of these cells to belong to, if there is one.
pub fn Alphabet.letter_at(self, cells: [Cell], index: Int) -> Letter? {
  letter = @read(cells).flat_map(it => List.filled(it.cells.size, it))[index]
  if letter == unlisted(cells[index]) { none } else { letter }
}
