// Where a number starts and ends, and the signs that tell it from a word with the same cells.
part of alphabet

fn Letter.is_digit(self) -> Bool {
  not @is_added and unicode.trim_where(@print, unicode.is_digit).is_empty()
}

// A number runs on through these.
fn Letter.is_separator(self) -> Bool { not @is_added and (@print == "." or @print == ",") }

// The longest digit that these cells start with.
fn Alphabet.first_digit(self, cells: [Cell]) -> Letter? {
  @letters.filter(it => it.begins(cells) and it.is_digit()).min_by(it => -it.cells.size)
}

// Starts each number with the number sign, and ends it with the letter sign where that's needed.
fn Alphabet.with_number_signs(self, letters: [Letter]) -> List<Letter> {
  number_sign = @sign(:number) else return letters.list()
  var signed = List<Letter>(), is_in_number = false
  for letter in letters {
    goes_on = is_in_number and (letter.is_digit() or letter.is_separator())
    if not is_in_number and letter.is_digit() { signed.push(number_sign) }
    if is_in_number and not goes_on and @passes_for_digit(letter) {
      signed.push(@sign(:letter) else fail MissingSign { sign: :letter })
    }

    is_in_number = goes_on or letter.is_digit()
    signed.push(letter)
  }

  signed
}

fn Alphabet.passes_for_digit(self, letter: Letter) -> Bool {
  letter.sign is none and @first_digit(letter.cells) is not none
}

fn Alphabet.needs_number_sign(self, letter: Letter) -> Bool {
  @signs.has(:number) and letter.is_digit()
}

// A reader who has found these letters would take a digit's cell for a digit. That goes by cells,
// so a danda doesn't end a number if it has those of a full stop. Nor does a spare number sign.
fn Alphabet.is_in_number(self, before: [Letter]) -> Bool {
  start = before.find_last_where(it => it.sign == :number) else return false
  before[start + 1..].all(letter => {
    letter.is_digit()
      or @letters.any(it => it.is_separator() and it.cells == letter.cells)
      or (letter.print == unreadable and letter.cells == before[start].cells)
  })
}

// The digit that these cells start with, or else a full stop or a comma that leads on to one.
fn Alphabet.rest_of_number(self, cells: [Cell]) -> Letter? {
  if @first_digit(cells) is some(digit) { return digit }
  separator = try @letters.first_where(it => it.is_separator() and it.begins(cells))
  if @rest_of_number(cells[separator.cells.size..]) is none { none } else { separator }
}

// A number sign that's also a letter, as ण is, has to start a word or follow punctuation.
fn Alphabet.can_start_number(self, before: [Letter]) -> Bool {
  last = before.last() else return true
  if @is_in_number(before) and (last.is_digit() or last.is_separator()) { return false }
  last == space or last.is_punctuation() or not @letters.any(it => @signs.get(:number) == it.cells)
}

fn Letter.is_punctuation(self) -> Bool {
  not @is_added and @print != unreadable and unicode.is_punctuation_or_symbol(@last_character())
}
