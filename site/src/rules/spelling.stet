// Turns print into cells: the longest letters that fit, with their signs and any added अ.
part of alphabet

pub data UnknownLetter { print: Text }
pub data MissingSign { sign: Sign }

// Spells one word that's been normalized, with the signs that it needs.
pub fn Alphabet.spell(self, word: Str) -> List<Letter> {
  claim if succeeds { printed(result) == word.bytes and @marks_numbers(result) }
  claim if succeeds {
    @spell_pieces(word) returns letters and without_number_signs(result) == letters
  }

  claim succeeds == (@spell_pieces(word) returns letters and not @lacks_letter_sign_for(letters))

  @with_number_signs(@spell_pieces(word))
}

fn Alphabet.spell_pieces(self, word: Str) -> List<Letter> {
  claim if succeeds {
    printed(result) == word.bytes and has_no_number_signs(result)
  }

  claim if succeeds {
    result == pieces_of(word).flat_map(piece => @spell_piece(piece) catch _ { [] })
  }

  claim succeeds == every piece in pieces_of(word) { @spell_piece(piece) succeeds }

  var letters = List<Letter>()
  pieces = pieces_of(word)
  for done, piece in pieces {
    invariant printed(letters) == pieces[..done].flat_map(it => it.text.bytes)

    letters.append(@spell_piece(piece))
  }

  letters
}

// The piece's capital signs, and then its letters.
fn Alphabet.spell_piece(self, piece: Piece) -> List<Letter> {
  spec count = piece.case.sign_count
  claim if succeeds {
    result.size >= count
      and result[..count].all(it => it == @sign(:capital))
      and @with_forms_for(piece.case).spells(result[count..], piece.text)
  }

  claim if succeeds {
    printed(result) == piece.text.bytes and has_no_number_signs(result)
  }

  claim succeeds
    == (@with_forms_for(piece.case).spell_letters(piece.text) succeeds
      and (count == 0 or @signs.has(:capital)))

  letters = @with_forms_for(piece.case).spell_letters(piece.text)
  if piece.case == :small { return letters }
  sign = @sign(:capital) else fail MissingSign { sign: :capital }
  List.filled(piece.case.sign_count, sign) + letters
}

// The table, with the forms that its letters can have in a piece of this case.
fn Alphabet.with_forms_for(self, case: Case) -> Alphabet {
  if case == :small { return self }
  Alphabet { ..self, letters: @letters + @letters.map(letter => letter.printed_in(case)) }
}

// Puts an अ before each full vowel that a reader would otherwise take for a vowel sign.
fn Alphabet.spell_letters(self, word: Str) -> List<Letter> {
  claim if succeeds { @spells(result, word) and result.all(it => it.sign is none) }
  claim succeeds
    == (@longest_letters(word) returns longest
      and (@letters.any(it => it.print == inherent_vowel) or not @needs_parting(longest)))

  var letters = List<Letter>()
  written = @longest_letters(word)
  for done, letter in written {
    invariant letters.filter(it => not it.is_added) == written[..done]
    invariant letters.all(it => it.sign is none)
    invariant printed(letters) == printed(written[..done])
    invariant letters.last() == written[..done].last()
    invariant every at, it in letters { not it.is_added or @is_parting_at(letters, at) }
    invariant not @needs_parting(letters)
    invariant @letters.any(it => it.print == inherent_vowel) or not @needs_parting(written[..done])

    if letters.last() is some(before) and @must_part(before, letter) {
      parting = @letters.first_where(it => it.print == inherent_vowel)
        else fail UnknownLetter { print: inherent_vowel }
      letters.push(Letter { ..parting, is_added: true })
    }

    letters.push(letter)
  }

  letters
}

// Takes the longest letter that fits at each point.
fn Alphabet.longest_letters(self, text: Str) -> List<Letter> {
  claim if succeeds {
    @starts_to_spell(result, text) and printed(result) == text.bytes
  }

  claim fails == @gets_stuck_on(text)

  var letters = List<Letter>(), rest = text
  while not rest.is_empty() {
    invariant printed(letters) + rest.bytes == text.bytes and @starts_to_spell(letters, text)
    invariant @gets_stuck_on(rest) == @gets_stuck_on(text)

    fitting = @letters.filter(letter => rest.starts_with(letter.print))
    letter = fitting.max_by(it => it.print.size) else fail UnknownLetter { print: first_of(rest) }
    rest = rest[letter.print.size..]
    letters.push(letter)
  }

  letters
}

fn first_of(text: Str) -> Text {
  for character in text.chars { return "{character}" }
  ""
}

// Starts each number with the number sign, and ends it with the letter sign where that's needed.
fn Alphabet.with_number_signs(self, letters: [Letter]) -> List<Letter> {
  proved require has_no_number_signs(letters)
  claim if succeeds {
    without_number_signs(result) == letters and printed(result) == printed(letters)
  }

  claim if succeeds { @marks_numbers(result) }
  claim fails == @lacks_letter_sign_for(letters)

  number_sign = @sign(:number) else return letters.list()
  var signed = List<Letter>(), is_in_number = false
  for done, letter in letters {
    invariant without_number_signs(signed) == letters[..done]
      and printed(signed) == printed(letters[..done])
    invariant is_in_number == ends_in_number(signed)
      and is_in_number == ends_in_number(letters[..done])
    invariant @marks_numbers(signed) and not @lacks_letter_sign_for(letters[..done])

    goes_on = is_in_number and (letter.is_digit() or letter.is_separator())
    if not is_in_number and letter.is_digit() { signed.push(number_sign) }
    if is_in_number and not goes_on and @passes_for_digit(letter) {
      signed.push(@sign(:letter) else fail MissingSign { sign: :letter })
    }

    is_in_number = goes_on or letter.is_digit()
    signed.push(letter)
  }

  signed
}

fn Alphabet.passes_for_digit(self, letter: Letter) -> Bool {
  letter.sign is none and @first_digit(letter.cells) is not none
}

// What the claims above mean by a word's being spelled rightly.

// These letters of the table spell the start of the text, and each is the longest that fits there.
pub spec fn Alphabet.starts_to_spell(self, letters: [Letter], text: [u8]) -> Bool {
  printed(letters).is_prefix_of(text) and every at, letter in letters {
    @letters.has(letter) and every other in @letters {
      other.print.size <= letter.print.size
        or not appears_at(text, other.print, printed(letters[..at]).size)
    }
  }
}

// Apart from each अ that has to be added, these are the table's longest letters for the text.
pub spec fn Alphabet.spells(self, letters: [Letter], text: [u8]) -> Bool {
  @starts_to_spell(letters.filter(letter => not letter.is_added), text)
    and printed(letters) == text
    and (every at, letter in letters { not letter.is_added or @is_parting_at(letters, at) })
    and not @needs_parting(letters)
}

// Somewhere a full vowel comes straight after a consonant, and would be taken for a sign.
spec fn Alphabet.needs_parting(self, letters: [Letter]) -> Bool {
  any at in 1..letters.size {
    not letters[at].is_added and @must_part(letters[at - 1], letters[at])
  }
}

// Taking the longest letter each time leads to a point where none fits.
pub spec fn Alphabet.gets_stuck_on(self, text: [u8]) -> Bool {
  decreases text.size

  if text.is_empty() { return false }
  longest = @letters
      .filter(letter => letter.print.bytes.is_prefix_of(text))
      .map(letter => letter.print.size)
      .max()
    else return true
  @gets_stuck_on(text[longest..])
}

// There's a digit with nothing after it but full stops and commas.
spec fn ends_in_number(letters: [Letter]) -> Bool {
  any at in 0..letters.size {
    letters[at].is_digit() and letters[at + 1..].all(it => it.is_separator())
  }
}

// Straight after a number, this letter would be taken for more of it.
spec fn Alphabet.is_mistakable(self, letter: Letter) -> Bool {
  letter.sign is none
    and not letter.is_digit()
    and not letter.is_separator()
    and @starts_with_digit(letter.cells)
}

// No digit can pass for a letter, and no letter for a digit.
spec fn Alphabet.is_unmistakable(self, before: [Letter], letter: Letter) -> Bool {
  if ends_in_number(before) {
    not @is_mistakable(letter)
  } else {
    not letter.is_digit() or before.last()?.sign == :number
  }
}

// The number sign or letter sign at this place is the table's, and the letter after it needs it.
spec fn Alphabet.is_needed_at(self, letters: [Letter], at: Int) -> Bool {
  0 <= at < letters.size - 1
    and if ends_in_number(letters[..at]) {
      letters[at] == @sign(:letter) and @is_mistakable(letters[at + 1])
    } else {
      letters[at] == @sign(:number) and letters[at + 1].is_digit()
    }
}

spec fn Alphabet.marks_numbers(self, letters: [Letter]) -> Bool {
  if not @signs.has(:number) { return has_no_number_signs(letters) }
  (every at, letter in letters { @is_unmistakable(letters[..at], letter) })
    and every at, letter in letters { not letter.is_for_numbers() or @is_needed_at(letters, at) }
}

spec fn Alphabet.lacks_letter_sign_for(self, letters: [Letter]) -> Bool {
  @signs.has(:number) and not @signs.has(:letter) and any at in 0..letters.size {
    ends_in_number(letters[..at]) and @is_mistakable(letters[at])
  }
}

spec fn Letter.is_for_numbers(self) -> Bool { @sign == :number or @sign == :letter }

spec fn has_no_number_signs(letters: [Letter]) -> Bool {
  letters.all(it => not it.is_for_numbers())
}

spec fn without_number_signs(letters: [Letter]) -> [Letter] {
  letters.filter(it => not it.is_for_numbers())
}
