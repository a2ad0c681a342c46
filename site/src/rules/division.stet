// Divides a word that's too long for a line.
part of assignment

const hyphen = "-"

// As much of a word as goes on one line, which is usually all of it. `print` has any added hyphen.
data WordPart { print: Text, letters: List<Letter>, has_added_hyphen: Bool, starts_line: Bool }

// It fits on a line, and has just the letters and signs that a word with its print would have.
spec fn WordPart.is_spelled_with(self, letters: Alphabet) -> Bool {
  letters.spell(@print) returns own
    and @letters == own
    and width(own) < cells_per_line
    and (not @has_added_hyphen or @print.bytes.last() == '-')
}

// What it has of the word.
spec fn WordPart.own_print(self) -> [u8] {
  if @has_added_hyphen and not @print.is_empty() {
    @print.bytes[..@print.size - 1]
  } else {
    @print.bytes
  }
}

spec fn rejoined(parts: [WordPart]) -> [u8] { parts.flat_map(it => it.own_print()) }

// Each starts a line, and each but the last ends with a hyphen.
spec fn shows_division(parts: [WordPart]) -> Bool {
  every at, it in parts {
    it.starts_line
      and if at == parts.size - 1 { not it.has_added_hyphen } else { it.print.bytes.last() == '-' }
  }
}

fn parts_of(word: Str, letters: Alphabet) -> List<WordPart> fails Misfit {
  // No letter is lost, doubled or out of order.
  claim if succeeds { rejoined(result) == word.bytes }
  claim if succeeds { result.all(it => it.is_spelled_with(letters)) }

  // A word that fits is left whole, and can share a line.
  claim if letters.spell(word) returns own and width(own) < cells_per_line {
    succeeds and result.size == 1 and result[0].letters == own and not result[0].starts_line
  }

  claim if letters.spell(word) fails { fails }
  claim if letters.spell(word) returns own and width(own) >= cells_per_line {
    if letters.letters.any(it => it.print == "-")
        and divide(without_added(own), letters) is some(parts) {
      succeeds and result == parts and shows_division(result)
    } else {
      fails
    }
  }

  spelled = letters.spell(word) catch lack {
    match lack {
      UnknownLetter(it) => fail Misfit.unknown_letter(it.print)
      MissingSign(it) => fail Misfit.missing_sign(it.sign)
    }
  }

  if cells_of(spelled).size <= longest_line {
    return [WordPart { print: word, letters: spelled, has_added_hyphen: false, starts_line: false }]
  }

  if not letters.letters.any(it => it.print == hyphen) { fail Misfit.long_word(word) }
  divide(without_added(spelled), letters) else fail Misfit.long_word(word)
}

fn without_added(spelled: [Letter]) -> List<Letter> { spelled.filter(it => not it.is_added) }

// `word` has no signs, since each part needs its own.
fn divide(word: [Letter], letters: Alphabet) -> List<WordPart>? {
  proved require word.all(it => not it.is_added)
  claim if result is some(parts) { rejoined(parts) == printed(word) }
  claim if result is some(parts) { parts.all(it => it.is_spelled_with(letters)) }
  claim if result is some(parts) { shows_division(parts) }
  claim if result is some(parts) { takes_in_turn(parts, word, letters) }
  claim if result is none {
    any done in 0..word.size { first_part(word[done..], letters) is none }
  }

  var parts = List<WordPart>(), done = 0
  while done < word.size {
    invariant 0 <= done <= word.size and rejoined(parts) == printed(word[..done])
    invariant parts.all(it => it.is_spelled_with(letters))
    invariant takes_in_turn(parts, word, letters)
    invariant if done == word.size {
      shows_division(parts)
    } else {
      parts.all(it => it.starts_line and it.print.bytes.last() == '-')
    }

    (first, count) = try first_part(word[done..], letters)
    parts.push(first)
    done += count
  }

  parts
}

// Each is what a line takes of the letters that the ones before it left.
spec fn takes_in_turn(parts: [WordPart], word: [Letter], letters: Alphabet) -> Bool {
  every at, it in parts {
    any done in 0..word.size {
      printed(word[..done]) == rejoined(parts[..at])
        and first_part(word[done..], letters) is some((first, _))
        and first == it
    }
  }
}

// The word ends after this many letters, or has a hyphen of its own there, and that much fits.
spec fn can_stop(rest: [Letter], count: Int, letters: Alphabet) -> Bool {
  0 < count <= rest.size
    and (count == rest.size or rest[count - 1].print.bytes.last() == '-')
    and fitted(rest[..count], letters) is not none
}

// This many letters fit with a hyphen after them, and the next isn't a mark.
spec fn can_hyphenate(rest: [Letter], count: Int, letters: Alphabet) -> Bool {
  0 < count < rest.size
    and not rest[count].is_mark()
    and fitted(rest[..count], letters, adds_hyphen: true) is not none
}

// Of two places for a hyphen, one that doesn't make a number is better, and then the later one.
spec fn is_as_good(rest: [Letter], count: Int, other: Int, letters: Alphabet) -> Bool {
  require 0 <= count <= rest.size and 0 <= other <= rest.size

  if passes_for_number(rest[count..], letters) == passes_for_number(rest[other..], letters) {
    count >= other
  } else {
    passes_for_number(rest[other..], letters)
  }
}

// What the next line takes of these letters, and how many of them that is.
fn first_part(rest: [Letter], letters: Alphabet) -> (WordPart, Int)? {
  spec tried = reach(rest, letters)
  claim if result is some((first, count)) {
    0 < count <= rest.size
      and first.own_print() == printed(rest[..count])
      and first.is_spelled_with(letters)
      and first.starts_line
  }

  // A hyphen is added only if there's no place to stop without one, and the last place is taken.
  // But a place where the rest would be read as a number is taken only if they're all like that.
  claim match result {
    some((first, count)) if first.has_added_hyphen => can_hyphenate(rest, count, letters)
      and (every other in 1..=tried { not can_stop(rest, other, letters) })
      and every other in 1..=tried {
        not can_hyphenate(rest, other, letters) or is_as_good(rest, count, other, letters)
      }
    some((_, count)) => can_stop(rest, count, letters)
      and every other in count + 1..=tried { not can_stop(rest, other, letters) }
    none => every other in 1..=tried {
      not can_stop(rest, other, letters) and not can_hyphenate(rest, other, letters)
    }
  }

  most = reach(rest, letters)
  for count in reverse 1..most + 1 {
    invariant every other in count..=most { not can_stop(rest, other, letters) }

    needs_no_hyphen = count == rest.size or rest[count - 1].print.ends_with(hyphen)
    if needs_no_hyphen and fitted(rest[..count], letters) is some(first) { return (first, count) }
  }

  var last_resort: (WordPart, Int)? = none
  for count in reverse 1..most + 1 {
    invariant if last_resort is some((first, taken)) {
      count <= taken
        and can_hyphenate(rest, taken, letters)
        and fitted(rest[..taken], letters, adds_hyphen: true) == first
        and passes_for_number(rest[taken..], letters)
    }

    invariant every other in count..=most {
      not can_hyphenate(rest, other, letters)
        or (last_resort is some((_, taken)) and is_as_good(rest, taken, other, letters))
    }

    if count == rest.size or rest[count].is_mark() { continue }
    first = fitted(rest[..count], letters, adds_hyphen: true) else continue
    if not passes_for_number(rest[count..], letters) { return (first, count) }
    if last_resort is none { last_resort = (first, count) }
  }

  last_resort
}

// A reader would take a line that starts with these letters to start with a number, though it
// doesn't. That happens where the number sign is also a letter, as ण is.
fn passes_for_number(rest: [Letter], letters: Alphabet) -> Bool {
  print = alphabet.print_of(rest[..min(longest_line, rest.size)])
  spelled = letters.spell(print) catch _ { return false }
  spelled.first()?.sign != :number and letters.read(cells_of(spelled)).first()?.sign == :number
}

// How far a line looks into a word, so that a huge one isn't spelled again for each line. It can
// hold more letters than cells, as when the C and H of “xCH” become one letter in a part of their
// own.
fn reach(rest: [Letter], letters: Alphabet) -> Int {
  claim result == rest.size
    or (longest_line <= result < rest.size and fitted(rest[..result], letters) is none)

  var count = min(longest_line, rest.size)
  while count < rest.size and fitted(rest[..count], letters) is not none { count += 1 }
  count
}

// These letters as a part, if the table can spell that within a line. It's spelled as a word of its
// own, because a hyphen ends a number or a run of capitals, and a reader starts each line afresh.
fn fitted(own: [Letter], letters: Alphabet, adds_hyphen: Bool = false) -> WordPart? {
  claim if result is some(it) {
    it.own_print() == printed(own)
      and it.is_spelled_with(letters)
      and it.has_added_hyphen == adds_hyphen
      and it.starts_line
  }

  claim (result is not none)
    == (letters.spell(part_print(own, adds_hyphen)) returns spelled
      and width(spelled) < cells_per_line)

  print = part_print(own, adds_hyphen)
  spelled = letters.spell(print) catch _ { return none }
  if cells_of(spelled).size > longest_line { return none }
  WordPart { print, letters: spelled, has_added_hyphen: adds_hyphen, starts_line: true }
}

fn part_print(own: [Letter], adds_hyphen: Bool) -> Text {
  alphabet.print_of(own) + if adds_hyphen { hyphen } else { "" }
}
