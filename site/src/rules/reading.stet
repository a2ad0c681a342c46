// Turns cells back into print, as a reader would who knows the table and not the label.
part of alphabet

// What's printed for a cell that isn't in the table.
pub const unreadable = "□"

// What a reader who knows only this table makes of some cells. Every cell is in just one letter.
pub fn Alphabet.read(self, cells: [Cell]) -> List<Letter> {
  spec plain = @find_letters(cells)
  claim result.flat_map(letter => letter.cells) == cells
  claim @reads_as(cells, plain) and result.size == plain.size
  claim every at, letter in plain {
    result[at]
      == Letter { ..letter, is_added: letter.sign is not none or @is_parting_at(plain, at) }
  }

  found = @find_letters(cells)
  var letters = List<Letter>()
  for at, letter in found {
    invariant letters.flat_map(it => it.cells) == found[..at].flat_map(it => it.cells)

    is_parting = letter.print == inherent_vowel
      and 0 < at < found.size - 1
      and @lists(letter)
      and @must_part(found[at - 1], found[at + 1])
    letters.push(Letter { ..letter, is_added: letter.sign is not none or is_parting })
  }

  letters
}

// The letter or sign that a reader takes one of these cells to belong to, if there is one.
pub fn Alphabet.letter_at(self, cells: [Cell], index: Int) -> Letter? {
  letter = @read(cells).flat_map(it => List.filled(it.cells.size, it))[index]
  if letter == unlisted(cells[index]) { none } else { letter }
}

fn Alphabet.find_letters(self, cells: [Cell]) -> List<Letter> {
  claim result.flat_map(letter => letter.cells) == cells
  claim @reads_as(cells, result)

  var letters = List<Letter>(), at = 0
  while at < cells.size {
    invariant 0 <= at <= cells.size and letters.flat_map(letter => letter.cells) == cells[..at]
    invariant @reads_as(cells, letters)

    letter = @next_letter(letters, cells[at..])
    at += letter.cells.size
    letters.push(letter)
  }

  letters
}

// What these cells start with, for a reader who has found the letters `before` them.
fn Alphabet.next_letter(self, before: [Letter], cells: [Cell]) -> Letter {
  proved require not cells.is_empty()
  claim @reads_next(before, cells, result)

  if @is_in_number(before) and @rest_of_number(cells) is some(next) { return next }
  @first_sign(before, cells) else @letter_after(before, cells)
}

// A reader who has found these letters would take a digit's cell for a digit. That goes by cells,
// so a danda doesn't end a number if it has those of a full stop. Nor does a spare number sign.
fn Alphabet.is_in_number(self, before: [Letter]) -> Bool {
  start = before.find_last_where(it => it.sign == :number) else return false
  before[start + 1..].all(letter => {
    letter.is_digit()
      or @letters.any(it => it.is_separator() and it.cells == letter.cells)
      or (letter.print == unreadable and letter.cells == before[start].cells)
  })
}

// The digit that these cells start with, or else a full stop or a comma that leads on to one.
fn Alphabet.rest_of_number(self, cells: [Cell]) -> Letter? {
  claim if @starts_with_digit(cells) { result is some(digit) and digit.is_digit() }
  claim if result is some(it) {
    @letters.has(it)
      and it.cells.is_prefix_of(cells)
      and (@starts_with_digit(cells) or it.is_separator())
  }

  if @first_digit(cells) is some(digit) { return digit }
  separator = try @letters.first_where(it => it.is_separator() and it.begins(cells))
  if @rest_of_number(cells[separator.cells.size..]) is none { none } else { separator }
}

// The sign that these cells start with, if it has work to do here.
fn Alphabet.first_sign(self, before: [Letter], cells: [Cell]) -> Letter? {
  claim match result {
    some(it) => it.sign is some(kind) and it == @sign(kind) and @is_working(kind, before, cells)
    none => every kind: Sign { not @is_working(kind, before, cells) }
  }

  for done, kind in Sign.all {
    invariant Sign.all[..done].all(it => not @is_working(it, before, cells))

    if @sign(kind) is some(sign)
        and sign.begins(cells)
        and @has_work(kind, before, cells[sign.cells.size..]) {
      return sign
    }
  }

  none
}

// A sign here would change how the cells `after` it are read.
fn Alphabet.has_work(self, kind: Sign, before: [Letter], after: [Cell]) -> Bool {
  match kind {
    :number => @first_digit(after) is not none and @can_start_number(before)
    :letter => @first_digit(after) is not none and @is_in_number(before)
    :capital => match case_after(before) {
      :small => @has_capital(after) or @has_capital(after.strip_prefix(@signs[kind]) else [])
      :initial => @has_capital(after)
      :capitals => false
    }
  }
}

// A number sign that's also a letter, as ण is, has to start a word or follow punctuation.
fn Alphabet.can_start_number(self, before: [Letter]) -> Bool {
  last = before.last() else return true
  if @is_in_number(before) and (last.is_digit() or last.is_separator()) { return false }
  last == space or last.is_punctuation() or not @letters.any(it => @signs.get(:number) == it.cells)
}

fn Letter.is_punctuation(self) -> Bool {
  not @is_added and @print != unreadable and unicode.is_punctuation_or_symbol(@last_character())
}

// These cells start with a letter that can be a capital.
fn Alphabet.has_capital(self, cells: [Cell]) -> Bool {
  not cells.is_empty() and @first_letter(cells, case: :initial) != @first_letter(cells)
}

// How the letter after these is printed. Two capital signs last until the end of their run, which
// an unreadable cell doesn't end.
fn case_after(before: [Letter]) -> Case {
  run = before[(before.find_last_where(it => it.ends_run()) else -1) + 1..]
  for at in 1..run.size {
    if run[at - 1].sign == :capital and run[at].sign == :capital { return :capitals }
  }

  if run.last()?.sign == :capital { :initial } else { :small }
}

fn Letter.ends_run(self) -> Bool {
  @sign is none and @print != unreadable and not is_in_run(@last_character())
}

fn Alphabet.letter_after(self, before: [Letter], cells: [Cell]) -> Letter {
  proved require not cells.is_empty()
  claim result.sign is none and @is_longest_at(cells, result, case_after(before))

  last = before.last() else return @first_letter(cells)
  letter = @first_letter(cells, prefers_mark: @can_carry_mark(last), case: case_after(before))

  // Another letter may have the cells of an अ that parts two others.
  parting = Letter { print: inherent_vowel, cells: letter.cells }
  rest = cells[letter.cells.size..]
  if @lists(parting) and not rest.is_empty() and @must_part(last, @first_letter(rest)) {
    return parting
  }

  letter
}

// A digit, a stop, a halant or a vowel can't. In other scripts, a vowel is known by sharing its
// cells with a sign.
fn Alphabet.can_carry_mark(self, letter: Letter) -> Bool {
  claim if letter.print == inherent_vowel { not result }

  if letter.sign is not none { return false }
  last = letter.last_character()
  if is_consonant(last) { return true }
  unicode.is_letter(last)
    and not is_full_vowel(last)
    and not @letters.any(it => it.is_mark() and it.begins(letter.cells))
}

// The longest letter that these cells start with. A Devanagari vowel shares its cell with its sign,
// so `prefers_mark` asks for the sign, as it should be after a consonant.
fn Alphabet.first_letter(
  self,
  cells: [Cell],
  prefers_mark: Bool = false,
  case: Case = :small,
) -> Letter {
  claim result.sign is none and @is_longest_at(cells, result, case)

  fitting = @letters.filter(letter => letter.begins(cells) and not @needs_number_sign(letter))
  letter = fitting.min_by(it => (-it.cells.size, it.is_mark() != prefers_mark))
    else return unlisted(cells[0])
  letter.printed_in(case)
}

fn Alphabet.needs_number_sign(self, letter: Letter) -> Bool {
  @signs.has(:number) and letter.is_digit()
}

fn unlisted(cell: Cell) -> Letter {
  if cell == blank { space } else { Letter { print: unreadable, cells: [cell] } }
}

// What the claims above mean by reading cells rightly.

pub spec fn Alphabet.reads_as(self, cells: [Cell], letters: [Letter]) -> Bool {
  every position, letter in letters {
    at = letters[..position].flat_map(it => it.cells).size
    at < cells.size and @reads_next(letters[..position], cells[at..], letter)
  }
}

// In a number, a digit's cells are always a digit. Otherwise it's a full stop or a comma in a
// number, a sign that has work to do, or failing those a letter.
spec fn Alphabet.reads_next(self, before: [Letter], cells: [Cell], letter: Letter) -> Bool {
  if not letter.cells.is_prefix_of(cells) { return false }
  if @is_in_number(before) and @starts_with_digit(cells) {
    return @letters.has(letter) and letter.is_digit()
  }

  if @is_in_number(before) and @letters.has(letter) and letter.is_separator() { return true }
  if letter.sign is some(kind) {
    return letter == @sign(kind) and @is_working(kind, before, cells)
  }

  (every kind: Sign { not @is_working(kind, before, cells) })
    and @is_longest_at(cells, letter, case_after(before))
}

spec fn Alphabet.is_working(self, kind: Sign, before: [Letter], cells: [Cell]) -> Bool {
  @signs.get(kind) is some(own)
    and own.is_prefix_of(cells)
    and @has_work(kind, before, cells[own.size..])
}

// It's one of the longest letters that fit, leaving out digits that need a number sign. If none
// fits, it's a space for a blank cell, and otherwise it's unreadable.
spec fn Alphabet.is_longest_at(self, cells: [Cell], letter: Letter, case: Case) -> Bool {
  fitting = @letters.filter(it => it.cells.is_prefix_of(cells) and not @needs_number_sign(it))
  if fitting.is_empty() {
    letter.cells == cells[..1] and letter.print == if cells[0] == blank { " " } else { unreadable }
  } else {
    (@lists(letter) or any it in fitting { letter == it.printed_in(case) })
      and letter.cells.is_prefix_of(cells)
      and fitting.all(it => it.cells.size <= letter.cells.size)
  }
}
