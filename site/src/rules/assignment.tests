import ./helpers { cells, devanagari_sample, table_of }
import ./letter_table { devanagari_text, english }

fn laid_out(label: Str) -> List<Text> { Assignment(label, english).lines.map(line => line.print()) }

test "a label keeps its line breaks, and loses its extra spaces and empty lines" {
  expect laid_out("  Black   tea \n\nIlam\n") == ["black tea", "ilam"]
  expect Assignment("a b", english).lines[0].cells() == cells("1 _ 12")
}

test "a line takes fifteen cells, and wraps at sixteen" {
  expect laid_out("braille library") == ["braille library"]
  expect laid_out("braille printing") == ["braille", "printing"]
}

test "a label that can't be written says why" {
  expect laid_out(" \n\u{200d}") fails Misfit.empty
  expect laid_out("room #4") fails Misfit.unknown_letter("#")
  expect laid_out("a\n".repeat(6)).size == 6
  expect laid_out("a\n".repeat(7)) fails Misfit.too_many_lines(7)
}

test "a letter of two cells takes two windows" {
  letters = table_of("a = 1\n1 = 3456 1")
  expect Assignment("a1", letters).lines[0].captions().map(it => it.print) == ["a", "1", "1"]
  expect Assignment("11111111", letters) fails Misfit.long_word(_)
}

test "a label keeps its capitals only if they're marked, and their signs take room" {
  (label, marks_capitals, lines) = each(
    ("Pokhara 33700", true, "Pokhara 33700 in 15"),
    ("POKHARA 33700", true, "POKHARA in 9, 33700 in 6"),
    ("POKHARA 33700", false, "pokhara 33700 in 14"),
    ("RAM’S", true, "RAM'S in 8"),
  )
  assigned = Assignment(label, english, marks_capitals)
  expect assigned.lines.map(line => "{line.print()} in {line.cells().size}").join(", ") == lines
  expect Assignment("5B", english).lines[0].cells() == cells("3456 15 56 12")
}

test "a label that needs a capital sign is refused if the table has none" {
  letters = table_of("a = 1\nb = 12\n1 = 3456 1\n2 = 3456 12")
  expect Assignment("Ab", letters, marks_capitals: true) fails Misfit.missing_sign(:capital)
  expect Misfit.missing_sign(:capital).explain() == "The letter table has no capital sign."
  expect Assignment("Ab", letters).lines[0].cells() == cells("1 12")
  expect Assignment("12", letters, marks_capitals: true).lines[0].cells() == cells("3456 1 3456 12")
}

test "the number sign takes room on the line" {
  expect Assignment("7".repeat(14), english).lines[0].cells().size == 15
  expect laid_out("7".repeat(15)) == ["7".repeat(13) + "-", "77"]
}

test "a label that needs a letter sign is refused if the table has none" {
  letters = table_of("a 1 = 1\nk = 13\n[number] = 3456")
  expect Assignment("1a", letters) fails Misfit.missing_sign(:letter)
  expect Misfit.missing_sign(:letter).explain() == "The letter table has no letter sign."
  expect Assignment("1k a1", letters).lines[0].cells() == cells("3456 1 13 _ 1 3456 1")
}

test "the Devanagari sample can write a class's number, and needs its letter sign only for some" {
  line = Assignment("कक्षा ५", devanagari_sample).lines[0]
  expect line.cells() == cells("13 12345 345 _ 3456 15")
  expect alphabet.print_of(devanagari_sample.read(line.cells())) == "कक्षा ५"

  lacking = table_of(devanagari_text.replace("[letter] = 56\n", ""))
  expect Assignment("५ग", lacking) fails Misfit.missing_sign(:letter)
  expect Assignment("५क", lacking).lines[0].cells() == cells("3456 15 13")
}

test "the अ before a full vowel takes room on the line" {
  expect Assignment("गई".repeat(5), devanagari_sample).lines[0].cells().size == 15
  expect Assignment("गई".repeat(5) + "क", devanagari_sample).lines.map(line => line.print())
    == ["गई".repeat(4) + "ग-", "ईक"]
  expect Assignment("भएको भएको भेको", devanagari_sample).lines.map(line => line.print())
    == ["भएको भएको", "भेको"]
}

test "a label that needs an अ is refused if the table has none" {
  letters = table_of(devanagari_text.replace("अ = 1\n", ""))
  expect Assignment("भएको", letters) fails Misfit.unknown_letter("अ")
  expect Assignment("भेको", letters).lines[0].cells() == cells("45 15 13 135")
}

test "the Devanagari sample can't spell ज्ञ्" {
  expect Assignment("ज्ञ्", devanagari_sample) fails Misfit.unknown_letter("\u{094d}")
  expect Misfit.unknown_letter("\u{094d}").explain() == "The letter table has no “्”."
}

test "a typed ’ is shown and spelled as ', unless the table has an entry of its own for it" {
  expect laid_out("children’s") == ["children's"]
  (entries, print, numbers) = each(
    ("' = 3", "a'", "1 3"),
    ("’ = 356", "a’", "1 356"),
    ("' = 3\n’ = 356", "a’", "1 356"),
    ("' = 3\na’ = 16", "a’", "16"),
  )
  line = Assignment("a’", table_of("a = 1\n{entries}")).lines[0]
  expect line.print() == print and line.cells() == cells(numbers)
}

// The claims take `as_spelled` and the splitting into words as given, so this tries those.
type Gap = space | tab | no_break | new_line | windows_line
data Typed { is_capital: Bool, has_joiner: Bool, is_accented: Bool, gaps: List<Gap> }
type Keystrokes = List<Typed> where 1 <= it.size <= line_count

test "a label has the same words, however it was typed" (keystrokes: Keystrokes) {
  marks_capitals = each(false, true)
  var typed = "", plain = ""
  for it in keystrokes {
    typed.add(if it.is_capital { "E" } else { "e" })
    if it.has_joiner { typed.add("\u{200d}") }
    if it.is_accented { typed.add("\u{0301}") }
    small = if it.is_accented { "é" } else { "e" }
    plain.add(if it.is_capital and marks_capitals { unicode.upper(small) } else { small })
    for gap in it.gaps { typed.add([" ", "\t", "\u{00a0}", "\n", "\r\n"][Int(gap)]) }
    if not it.gaps.is_empty() { plain.add(" ") }
  }

  assigned = Assignment(typed, table_of("e = 15\né = 123456\n[capital] = 6"), marks_capitals)
  expect assigned.lines.map(line => line.print()).join(" ") == plain.trim()
}

const english_characters = "abcdefghijklmnopqrstuvwxyzABCDEFGHIJKLMNOPQRSTUVWXYZ1234567890.,'-:?!/ "

const letter_dots = "1 12 14 145 15 124 1245 125 24 245 13 123 134 1345 135 1234 12345 1235 234 "
  + "2345 136 1236 2456 1346 13456 1356"

// A slow model of English, which looks around each character and shares nothing with the table.
fn model_cells(line: Str) -> List<Cell> {
  (text, by_letter) = (line.bytes, letter_dots.words().list())
  var numbers = List<Text>()
  for at, character in text {
    follows_number = (text[..at].last_where(it => it is not '.' | ',') else ' ').is_digit()
    start = (text[..at].find_last_where(it => it is not 'a'..='z' | 'A'..='Z') else -1) + 1
    end = at + (text[at..].find_where(it => it is not 'a'..='z' | 'A'..='Z') else text.size - at)
    match character {
      '0'..='9' => {
        if not follows_number { numbers.push("3456") }
        numbers.push(by_letter[(character - '0' + 9) % 10])
      }
      'a'..='z' => {
        if follows_number and character <= 'j' { numbers.push("56") }
        numbers.push(by_letter[character - 'a'])
      }
      'A'..='Z' => {
        is_all_capitals = end - start >= 2 and text[start..end].all(it => it is 'A'..='Z')
        numbers.push(if not is_all_capitals { "6" } else if at == start { "6 6" } else { "" })
        numbers.push(by_letter[character - 'A'])
      }
      else => numbers.push(
        ["256", "2", "3", "36", "25", "236", "235", "456 34", "_"][
          ".,'-:?!/ ".bytes.find(character) else panic("that isn't English")
        ]
      )
    }
  }

  cells(numbers.join(" "))
}

fn model_fits(line: Str) -> Bool { model_cells(line).size <= 15 }

// A slow model of laying out English, which tries every place in a long word.
fn model_lines(label: Str) -> List<Text> {
  var lines = List<Text>()
  for word in label.words() {
    if lines.last() is some(last) and model_fits("{last} {word}") {
      lines[lines.size - 1] = "{last} {word}"
      continue
    }

    var rest = word
    while not model_fits(rest) {
      places = List.filled_by(rest.size - 1, at => at + 1)
      own = places.last_where(at => rest[at - 1] == '-' and model_fits(rest[..at]))
      end = own else places.last_where(at => model_fits("{rest[..at]}-")) else panic("none fits")
      lines.push(if own is none { "{rest[..end]}-" } else { Text(rest[..end]) })
      rest = rest[end..]
    }

    lines.push(rest)
  }

  lines
}

fn expect_read_back(label: Str, marks_capitals: Bool) {
  assigned = Assignment(label, english, marks_capitals)
  expect assigned.lines.map(line => line.print())
    == model_lines(if marks_capitals { label } else { label.lower_ascii() })
  for at, line in assigned.lines {
    expect line.cells() == model_cells(line.print())
    expect alphabet.print_of(english.read(assigned.front().lines[at])).trim() == line.print()
  }
}

test "every pair of English characters is spelled as the model has it, and reads back" {
  set_time_limit(120s)
  for first in english_characters.trim().chars {
    for second in english_characters.chars { expect_read_back("{first}{second}", true) }
  }
}

// Each kind of character that the rules tell apart is here.
const kinds = "akAK1.,/ "

test "every short run of each kind of character is spelled as the model has it, and reads back" {
  set_time_limit(120s)
  first = Char(kinds[each(0..kinds.size - 1)])
  for code in 0..kinds.size.pow(4) {
    rest = List.filled_by(4, place => kinds[code / kinds.size.pow(place) % kinds.size])
    expect_read_back("{first}{rest.utf8_lossy()}", true)
  }
}

type Picks = List<u8> where it.size <= 40

test "any English label that fits is spelled as the model has it, and reads back" (
  picks: Picks,
  marks_capitals: Bool,
) {
  choices =
    each(english_characters + " ".repeat(12), Text(kinds), "akAK1.,/-", "AAAAAK1a", "1112.,a")
  label = picks.map(pick => choices[pick % choices.size]).utf8_lossy()
  count = model_lines(if marks_capitals { label } else { label.lower_ascii() }).size
  expect_read_back(label, marks_capitals) catch misfit {
    expect if count == 0 {
      misfit == :empty
    } else {
      count > 6 and misfit == :too_many_lines(count)
    }
  }
}
