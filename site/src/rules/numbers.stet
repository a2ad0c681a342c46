// Where a number starts and ends, and the signs that tell it from a word with the same cells.
part of alphabet

fn Letter.is_digit(self) -> Bool {
  claim if @print == inherent_vowel { not result }

  not @is_added and unicode.trim_where(@print, unicode.is_digit).is_empty()
}

// A number runs on through these.
fn Letter.is_separator(self) -> Bool { not @is_added and (@print == "." or @print == ",") }

// The longest digit that these cells start with.
fn Alphabet.first_digit(self, cells: [Cell]) -> Letter? {
  claim (result is not none) == @starts_with_digit(cells)
  claim if result is some(digit) {
    @letters.has(digit) and digit.is_digit() and digit.cells.is_prefix_of(cells)
  }

  @letters.filter(it => it.begins(cells) and it.is_digit()).min_by(it => -it.cells.size)
}

spec fn Alphabet.starts_with_digit(self, cells: [Cell]) -> Bool {
  @letters.any(it => it.is_digit() and it.cells.is_prefix_of(cells))
}

// There's a digit with nothing after it but full stops and commas.
spec fn ends_in_number(letters: [Letter]) -> Bool {
  any at in 0..letters.size {
    letters[at].is_digit() and letters[at + 1..].all(it => it.is_separator())
  }
}

// Straight after a number, this letter would be taken for more of it.
spec fn Alphabet.is_mistakable(self, letter: Letter) -> Bool {
  letter.sign is none
    and not letter.is_digit()
    and not letter.is_separator()
    and @starts_with_digit(letter.cells)
}

// No digit can pass for a letter, and no letter for a digit.
spec fn Alphabet.is_unmistakable(self, before: [Letter], letter: Letter) -> Bool {
  if ends_in_number(before) {
    not @is_mistakable(letter)
  } else {
    not letter.is_digit() or before.last()?.sign == :number
  }
}

// The number sign or letter sign at this place is the table's, and the letter after it needs it.
spec fn Alphabet.is_needed_at(self, letters: [Letter], at: Int) -> Bool {
  0 <= at < letters.size - 1
    and if ends_in_number(letters[..at]) {
      letters[at] == @sign(:letter) and @is_mistakable(letters[at + 1])
    } else {
      letters[at] == @sign(:number) and letters[at + 1].is_digit()
    }
}

spec fn Alphabet.marks_numbers(self, letters: [Letter]) -> Bool {
  if not @signs.has(:number) { return has_no_number_signs(letters) }
  (every at, letter in letters { @is_unmistakable(letters[..at], letter) })
    and every at, letter in letters { not letter.is_for_numbers() or @is_needed_at(letters, at) }
}

spec fn Alphabet.lacks_letter_sign_for(self, letters: [Letter]) -> Bool {
  @signs.has(:number) and not @signs.has(:letter) and any at in 0..letters.size {
    ends_in_number(letters[..at]) and @is_mistakable(letters[at])
  }
}

spec fn Letter.is_for_numbers(self) -> Bool { @sign == :number or @sign == :letter }

spec fn has_no_number_signs(letters: [Letter]) -> Bool {
  letters.all(it => not it.is_for_numbers())
}

spec fn without_number_signs(letters: [Letter]) -> [Letter] {
  letters.filter(it => not it.is_for_numbers())
}

// Starts each number with the number sign, and ends it with the letter sign where that's needed.
fn Alphabet.with_number_signs(self, letters: [Letter]) -> List<Letter> {
  proved require has_no_number_signs(letters)
  claim if succeeds {
    without_number_signs(result) == letters and printed(result) == printed(letters)
  }

  claim if succeeds { @marks_numbers(result) }
  claim fails == @lacks_letter_sign_for(letters)

  number_sign = @sign(:number) else return letters.list()
  var signed = List<Letter>(), is_in_number = false
  for done, letter in letters {
    invariant without_number_signs(signed) == letters[..done]
      and printed(signed) == printed(letters[..done])
    invariant is_in_number == ends_in_number(signed)
      and is_in_number == ends_in_number(letters[..done])
    invariant @marks_numbers(signed) and not @lacks_letter_sign_for(letters[..done])

    goes_on = is_in_number and (letter.is_digit() or letter.is_separator())
    if not is_in_number and letter.is_digit() { signed.push(number_sign) }
    if is_in_number and not goes_on and @passes_for_digit(letter) {
      signed.push(@sign(:letter) else fail MissingSign { sign: :letter })
    }

    is_in_number = goes_on or letter.is_digit()
    signed.push(letter)
  }

  signed
}

fn Alphabet.passes_for_digit(self, letter: Letter) -> Bool {
  letter.sign is none and @first_digit(letter.cells) is not none
}

fn Alphabet.needs_number_sign(self, letter: Letter) -> Bool {
  @signs.has(:number) and letter.is_digit()
}

// A reader who has found these letters would take a digit's cell for a digit. That goes by cells,
// so a danda doesn't end a number if it has those of a full stop. Nor does a spare number sign.
fn Alphabet.is_in_number(self, before: [Letter]) -> Bool {
  start = before.find_last_where(it => it.sign == :number) else return false
  before[start + 1..].all(letter => {
    letter.is_digit()
      or @letters.any(it => it.is_separator() and it.cells == letter.cells)
      or (letter.print == unreadable and letter.cells == before[start].cells)
  })
}

// The digit that these cells start with, or else a full stop or a comma that leads on to one.
fn Alphabet.rest_of_number(self, cells: [Cell]) -> Letter? {
  claim if @starts_with_digit(cells) { result is some(digit) and digit.is_digit() }
  claim if result is some(it) {
    @letters.has(it)
      and it.cells.is_prefix_of(cells)
      and (@starts_with_digit(cells) or it.is_separator())
  }

  if @first_digit(cells) is some(digit) { return digit }
  separator = try @letters.first_where(it => it.is_separator() and it.begins(cells))
  if @rest_of_number(cells[separator.cells.size..]) is none { none } else { separator }
}

// A number sign that's also a letter, as ण is, has to start a word or follow punctuation.
fn Alphabet.can_start_number(self, before: [Letter]) -> Bool {
  last = before.last() else return true
  if @is_in_number(before) and (last.is_digit() or last.is_separator()) { return false }
  last == space or last.is_punctuation() or not @letters.any(it => @signs.get(:number) == it.cells)
}

fn Letter.is_punctuation(self) -> Bool {
  not @is_added and @print != unreadable and unicode.is_punctuation_or_symbol(@last_character())
}
