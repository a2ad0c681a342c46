import ./helpers { cells }
import ./letter_table { devanagari_text, english }

const nepali = letter_table.parse(
  "क = 13\nक्ष = 12345\nम = 134\nआ ा = 345\nउ \u{0941} = 136\nर = 1235\n' = 5\nऋ = 5 1235"
).alphabet

test "capitals are spelled as small letters" {
  expect cells_of(english.spell("Hi")) == cells("125 24")
}

test "the longest letter that fits is taken, whatever joiners were typed" {
  expect cells_of(nepali.spell(each("क्षमा", "क्\u{200d}षमा"))) == cells("12345 134 345")
}

test "the first letter that the table lacks is named" {
  expect english.spell("r2d3") fails UnknownLetter { print: "2" }
  expect nepali.spell("कि") fails UnknownLetter { print: "ि" }
}

test "a reader finds spaces, and cells that are no letter" {
  expect print_of(english.read(cells("125 24 _ 46 1"))) == "hi □a"
  expect print_of(nepali.read(cells("5 1235 1235 5"))) == "ऋर'"
}

test "a vowel is read as its sign only after a consonant" {
  word = each("काम", "आमा", "आउ", "माउ")
  expect print_of(nepali.read(cells_of(nepali.spell(word)))) == word
}

const with_numbers =
  letter_table.parse(devanagari_text + "\n१ = 3456 1\n- = 36\nड\u{093c} = 12456").alphabet

fn read_back(word: Str) -> Text {
  print_of(with_numbers.read(cells_of(with_numbers.spell(word))))
}

test "a vowel is read in full after a hyphen or a number" {
  word = each("घर-आँगन", "११औं")
  expect read_back(word) == word
}

test "after any letter of a table, a vowel is a sign just if that letter is a consonant" {
  consonants = "क ख ग घ ङ च छ ज झ ञ ट ठ ड ढ ण त थ द ध न प फ ब भ म य र ल व श ष स ह क्ष ज्ञ ड\u{093c}"
  (vowel, sign) = each(("आ", "ा"), ("ए", "\u{0947}"), ("ऋ", "\u{0943}"))
  for letter in with_numbers.letters {
    start = if letter.is_sign() { "क{letter.print}" } else { letter.print }
    word = start + if consonants.words().list().has(letter.print) { sign } else { vowel }
    expect read_back(word) == word
  }
}

test "reading accounts for every cell" (line: List<Cell>) {
  expect cells_of(nepali.read(line)) == line
}

const devanagari = letter_table.parse(devanagari_text).alphabet

test "अ goes between a consonant and a full vowel, and isn't read back" {
  (word, numbers) = each(
    ("भएको", "45 1 15 13 135"),
    ("गई", "1245 1 35"),
    ("भेको", "45 15 13 135"),
    ("भाइ", "45 345 24"),
    ("आएको", "345 15 13 135"),
  )
  expect cells_of(devanagari.spell(word)) == cells(numbers)
  expect print_of(devanagari.read(cells(numbers))) == word
}

test "a teacher's own entry for a consonant and a vowel is used as entered" {
  letters = letter_table.parse("{devanagari_text}\nभए = 45 6 15").alphabet
  expect cells_of(letters.spell("भएको")) == cells("45 6 15 13 135")
  expect print_of(letters.read(cells("45 6 15 13 135"))) == "भएको"
  expect print_of(letters.read(cells("45 1 15 13 135"))) == "भअएको"
}
