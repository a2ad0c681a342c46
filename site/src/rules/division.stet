// Divides a word that's too long for a line.
part of assignment

const hyphen = "-"

// As much of a word as goes on one line, which is usually all of it. `letters` spell its `text` and
// any added hyphen.
data Part { text: Text, letters: List<Letter>, has_added_hyphen: Bool, starts_line: Bool }

fn parts_of(word: Str, letters: Alphabet) -> List<Part> fails Misfit {
  spelled = letters.spell(word) catch lack {
    match lack {
      UnknownLetter(it) => fail Misfit.unknown_letter(it.print)
      MissingSign(it) => fail Misfit.missing_sign(it.sign)
    }
  }

  if cells_of(spelled).size <= longest_line {
    return [Part { text: word, letters: spelled, has_added_hyphen: false, starts_line: false }]
  }

  if not letters.letters.any(it => it.print == hyphen) { fail Misfit.long_word(word) }
  divide(spelled.filter(it => not it.is_added), letters) else fail Misfit.long_word(word)
}

// `word` has no signs, since each part needs its own.
fn divide(word: [Letter], letters: Alphabet) -> List<Part>? {
  var parts = List<Part>(), done = 0
  while done < word.size {
    (first, count) = try first_part(word[done..], letters)
    parts.push(first)
    done += count
  }

  parts
}

// What the next line takes of these letters, and how many of them that is.
fn first_part(rest: [Letter], letters: Alphabet) -> (Part, Int)? {
  most = reach(rest, letters)
  for count in reverse 1..=most {
    needs_no_hyphen = count == rest.size or rest[count - 1].print.ends_with(hyphen)
    if needs_no_hyphen and fitted(rest[..count], letters, adds_hyphen: false) is some(first) {
      return (first, count)
    }
  }

  for count in reverse 1..=most {
    can_divide = count < rest.size and not rest[count].is_mark()
    if can_divide and fitted(rest[..count], letters, adds_hyphen: true) is some(first) {
      return (first, count)
    }
  }

  none
}

// How far a line looks into a word, so that a huge one isn't spelled again for each line. It can
// hold more letters than cells, as when the C and H of “xCH” become one letter in a part of their
// own.
fn reach(rest: [Letter], letters: Alphabet) -> Int {
  var count = min(longest_line, rest.size)
  while count < rest.size and fitted(rest[..count], letters, adds_hyphen: false) is not none {
    count += 1
  }

  count
}

// These letters as a part, if the table can spell that within a line. It's spelled as a word of its
// own, because a hyphen ends a number or a run of capitals, and a reader starts each line afresh.
fn fitted(own: [Letter], letters: Alphabet, adds_hyphen: Bool = false) -> Part? {
  text = alphabet.print_of(own)
  spelled = letters.spell(if adds_hyphen { text + hyphen } else { text }) catch _ { return none }
  if cells_of(spelled).size > longest_line { return none }
  Part { text, letters: spelled, has_added_hyphen: adds_hyphen, starts_line: true }
}
