// Where a number starts and ends, and the signs that tell it from a word with the same cells.
part of alphabet

fn Letter.is_digit(self) -> Bool {
  not @is_added and unicode.trim_where(@print, unicode.is_digit).is_empty()
}

// A number runs on through these.
fn Letter.is_separator(self) -> Bool { not @is_added and (@print == "." or @print == ",") }

// The longest digit that these cells start with.
fn Alphabet.first_digit(self, cells: [Cell]) -> Letter? {
  @letters.filter(it => it.begins(cells) and it.is_digit()).min_by(it => -it.cells.size)
}

// Starts each number with the number sign, and ends it with the letter sign where that's needed.
fn Alphabet.with_number_signs(self, letters: [Letter]) -> List<Letter> {
  number_sign = @sign(:number) else return letters.list()
  var signed = List<Letter>(), is_in_number = false
  for letter in letters {
    goes_on = is_in_number and (letter.is_digit() or letter.is_separator())
    if not is_in_number and letter.is_digit() { signed.push(number_sign) }
    if is_in_number and not goes_on and @passes_for_digit(letter) {
      signed.push(@sign(:letter) else fail MissingSign { sign: :letter })
    }

    is_in_number = goes_on or letter.is_digit()
    signed.push(letter)
  }

  signed
}

fn Alphabet.passes_for_digit(self, letter: Letter) -> Bool {
  letter.sign is none and @first_digit(letter.cells) is not none
}
