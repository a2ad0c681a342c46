import ./helpers { cells, devanagari_sample, table_of }
import ./letter_table { devanagari_text, english }
import ./typed_text { normalize }

const nepali =
  table_of("क = 13\nक्ष = 12345\nम = 134\nआ ा = 345\nउ \u{0941} = 136\nर = 1235\n' = 5\nऋ = 5 1235")

test "capitals that aren't kept are spelled as small letters" {
  expect cells_of(english.spell(normalize("Hi"))) == cells("125 24")
}

test "the longest letter that fits is taken, whatever joiners were typed" {
  expect cells_of(nepali.spell(normalize(each("क्षमा", "क्\u{200d}षमा")))) == cells("12345 134 345")
}

test "the first letter that the table lacks is named" {
  expect english.spell("r&d%") fails UnknownLetter { print: "&" }
  expect nepali.spell("कि") fails UnknownLetter { print: "ि" }
}

test "a reader finds spaces, and cells that are no letter" {
  expect print_of(english.read(cells("125 24 _ 46 1"))) == "hi □a"
  expect print_of(nepali.read(cells("5 1235 1235 5"))) == "ऋर'"
}

test "a vowel is read as its sign only after a consonant" {
  word = each("काम", "आमा", "आउ", "माउ")
  expect print_of(nepali.read(cells_of(nepali.spell(word)))) == word
}

// The sample as it was before it had numbers, which is how teachers may have saved it.
const old_sample_text: Text = devanagari_text.cut_text("[number]").0

const with_numbers = table_of(old_sample_text + "\n१ = 3456 1\n- = 36\nड\u{093c} = 12456")

fn read_back(word: Str) -> Text {
  print_of(with_numbers.read(cells_of(with_numbers.spell(word))))
}

test "a vowel is read in full after a hyphen or a number" {
  word = each("घर-आँगन", "११औं")
  expect read_back(word) == word
}

const consonants =
  "क ख ग घ ङ च छ ज झ ञ ट ठ ड ढ ण त थ द ध न प फ ब भ म य र ल व श ष स ह क्ष ज्ञ ड\u{093c}"

test "after any letter of a table, a vowel is a sign just if that letter is a consonant" {
  (vowel, sign) = each(("आ", "ा"), ("ए", "\u{0947}"), ("ऋ", "\u{0943}"))
  for letter in with_numbers.letters {
    start = if letter.is_mark() { "क{letter.print}" } else { letter.print }
    word = start + if consonants.words().list().has(letter.print) { sign } else { vowel }
    expect read_back(word) == word
  }
}

test "reading accounts for every cell" (line: List<Cell>) {
  expect cells_of(nepali.read(line)) == line
}

test "अ goes between a consonant and a full vowel, and isn't read back" {
  (word, numbers) = each(
    ("भएको", "45 1 15 13 135"),
    ("गई", "1245 1 35"),
    ("भेको", "45 15 13 135"),
    ("भाइ", "45 345 24"),
    ("आएको", "345 15 13 135"),
  )
  expect cells_of(devanagari_sample.spell(word)) == cells(numbers)
  expect print_of(devanagari_sample.read(cells(numbers))) == word
}

test "a teacher's own entry for a consonant and a vowel is used as entered" {
  letters = table_of("{devanagari_text}\nभए = 45 6 15")
  expect cells_of(letters.spell("भएको")) == cells("45 6 15 13 135")
  expect print_of(letters.read(cells("45 6 15 13 135"))) == "भएको"
  expect print_of(letters.read(cells("45 1 15 13 135"))) == "भअएको"
}

test "no consonant of the sample is spelled alike with a full vowel and with its sign" {
  vowels = "आा इि ईी उ\u{0941} ऊ\u{0942} ए\u{0947} ऐ\u{0948} ओ\u{094b} औ\u{094c} ऋ\u{0943}"
  text = each(old_sample_text, Text(devanagari_text))
  letters = table_of("{text}\nड\u{093c} = 12456")
  for consonant in consonants.words() {
    for pair in vowels.words() {
      // Each of these characters takes three bytes.
      (full, signed) = (consonant + pair[..3], consonant + pair[3..])
      (with_vowel, with_sign) = (cells_of(letters.spell(full)), cells_of(letters.spell(signed)))
      expect with_vowel != with_sign

      // At the start of a word, ण can pass for the number sign.
      start = if consonant == "ण" and letters.signs.has(:number) { "क" } else { "" }
      expect print_of(letters.read(cells_of(letters.spell(start + full)))) == start + full
      expect print_of(letters.read(cells_of(letters.spell(start + signed)))) == start + signed
    }
  }
}

test "a longer letter is still read first, even if it has the cells of a consonant and an अ" {
  expect cells_of(with_numbers.spell("णआ")) == cells("3456 1 345") and read_back("णआ") == "१आ"
}

// Here इ has a cell to itself, ओ shares with another vowel's sign, and the nukta is a letter.
const odd_table = "क = 13\nक्ष = 12345\n\u{093c} = 5\n\u{094d} = 4\n\u{0902} = 56\n- = 36\n"
  + "ए \u{0947} = 15\nऋ \u{0943} = 2 1235\nइ = 24\nि = 346\n\u{0941} ओ = 135"

table Consonant | print: Str  | numbers: Str {
  plain         | "क"         | "13"
  conjunct      | "क्ष"        | "12345"
  dotted        | "क\u{093c}" | "13 5"
}

table Mark    | print: Str | numbers: Str {
  shared_sign | "\u{0947}" | "15"
  own_sign    | "ि"        | "346"
  halant      | "\u{094d}" | "4"
  nasal       | "\u{0902}" | "56"
}

table Vowel | print: Str | numbers: Str | looks_like_sign: Bool {
  e         | "ए"        | "15"         | true
  ri        | "ऋ"        | "2 1235"     | true
  o         | "ओ"        | "135"        | true
  i         | "इ"        | "24"         | false
}

type Syllable = bare(Consonant) | marked(Consonant, Mark) | full(Vowel) | hyphen

test "with any table, अ is added just where a vowel would pass for a sign, and words read back" (
  syllables: List<Syllable>,
) {
  (entry, for_a) = each(("अ = 1", "1"), ("अ = 6 16", "6 16"), ("a अ = 1", "1"), ("", "_"))
  var word = "", numbers = "", follows_consonant = false
  for syllable in syllables {
    (print, dots) = match syllable {
      :bare(it) => (Text(it.print), Text(it.numbers))
      :marked(it, mark) => (it.print + mark.print, "{it.numbers} {mark.numbers}")
      :full(it) => (Text(it.print), Text(it.numbers))
      :hyphen => ("-", "36")
    }

    if follows_consonant and syllable is :full(it) and it.looks_like_sign {
      numbers.add(" {for_a}")
    }

    word.add(print)
    numbers.add(" {dots}")
    follows_consonant = syllable is :bare(_)
  }

  letters = table_of("{entry}\n{odd_table}")
  if numbers.contains("_") {
    expect letters.spell(word) fails UnknownLetter { print: "अ" }
  } else {
    expect cells_of(letters.spell(word)) == cells(numbers)
    expect print_of(letters.spell(word)) == word and print_of(letters.read(cells(numbers))) == word
  }
}

test "a number has one number sign, and a letter sign ends it only before a to j" {
  (word, numbers) = each(
    ("1234567890", "3456 1 12 14 145 15 124 1245 125 24 245"),
    ("1,250", "3456 1 2 12 15 245"),
    ("2.5kg", "3456 12 256 15 13 1245"),
    ("2.5g", "3456 12 256 15 56 1245"),
    ("4.b", "3456 145 256 56 12"),
    ("9-10", "3456 24 36 3456 1 245"),
    ("1/2", "3456 1 456 34 3456 12"),
    (".5", "256 3456 15"),
    ("5'a", "3456 15 3 1"),
  )
  expect cells_of(english.spell(word)) == cells(numbers) and print_of(english.spell(word)) == word
  expect print_of(english.read(cells(numbers))) == word
}

test "a sign that has no work to do is unreadable, and doesn't spoil what follows" {
  (numbers, reading) = each(
    ("3456", "□"),
    ("3456 13 1", "□ka"),
    ("3456 _ 1", "□ a"),
    ("3456 256 15", "□.e"),
    ("3456 3456 1", "□1"),
    ("3456 1 3456 12 14", "1□23"),
    ("56 1", "□a"),
    ("3456 1 56", "1□"),
    ("3456 1 56 13", "1□k"),
  )
  expect print_of(english.read(cells(numbers))) == reading
}

test "a digit is read only in a number, which anything but a full stop or a comma ends" {
  expect print_of(english.read(cells("1 12 _ 3456 1 2 256 12 _ 1"))) == "ab 1,.2 a"
  expect print_of(english.read(cells("3456 1 46 12 _ 3456 1 25 12"))) == "1□b 1:b"
  expect print_of(table_of("1 = 2\n[number] = 3456").read(cells("2 3456 2"))) == "□1"
}

test "without a number sign, digits are spelled and read as they were entered" {
  letters = table_of("a = 1\nb = 12\n1 = 3456 1\n2 = 3456 12")
  expect cells_of(letters.spell("12a")) == cells("3456 1 3456 12 1")
  expect print_of(letters.read(cells("3456 1 3456 12 1"))) == "12a"
}

test "the sample has numbers, and tells its signs from ण and a nasal, and a full stop from a danda" {
  (word, numbers) = each(
    ("१२३४५६७८९०", "3456 1 12 14 145 15 124 1245 125 24 245"),
    ("२.५", "3456 12 256 15"),
    ("१,२५०।", "3456 1 2 12 15 245 256"),
    ("५।६", "3456 15 256 3456 124"),
    ("५ग", "3456 15 56 1245"),
    ("५ए", "3456 15 56 15"),
    ("५क?", "3456 15 13 236"),
    ("क-५", "13 36 3456 15"),
    ("गणेश", "1245 3456 15 146"),
    ("गंगा।", "1245 56 1245 345 256"),
    ("णा", "3456 345"),
  )
  expect cells_of(devanagari_sample.spell(word)) == cells(numbers)
  expect print_of(devanagari_sample.read(cells(numbers))) == word
}

test "these words of the sample have the cells of others, and read as those" {
  (word, reading) = each(("वडा५", "वडाणे"), ("णे", "५"), ("५।ग", "५.७"), ("५.ग", "५।ग"))
  expect print_of(devanagari_sample.read(cells_of(devanagari_sample.spell(word)))) == reading
}

test "a word that the old sample could spell has the same cells in the new one" (picks: List<u8>) {
  earlier = table_of(old_sample_text)
  word = picks.map(pick => earlier.letters[pick % earlier.letters.size].print).join("")

  // Two letters can run together, as ज् and ञ् do, and leave a halant that neither table has.
  spelled = earlier.spell(word) catch _ { return }
  expect devanagari_sample.spell(word) == spelled
}

test "a run that's all capitals has two signs, and in any other each capital has one" {
  (word, numbers) = each(
    ("Room", "6 1235 135 135 134"),
    ("I", "6 24"),
    ("NO", "6 6 1345 135"),
    ("PDFs", "6 1234 6 145 6 124 234"),
    ("eBOX", "15 6 12 6 135 6 1346"),
    ("RAM'S", "6 6 1235 1 134 3 6 234"),
    ("RAM's", "6 6 1235 1 134 3 234"),
    ("AB/CD", "6 6 1 12 456 34 6 6 14 145"),
    ("AB4k", "6 6 1 12 3456 145 13"),
    ("A4", "6 1 3456 145"),
    ("5B", "3456 15 6 12"),
    ("5Ba2", "3456 15 6 12 1 3456 12"),
  )
  expect cells_of(english.spell(word)) == cells(numbers) and print_of(english.spell(word)) == word
  expect print_of(english.read(cells(numbers))) == word
}

test "a capital sign works only before a letter, and two last until the run ends" {
  (numbers, reading) = each(
    ("6", "□"),
    ("6 6", "□□"),
    ("6 _ 1", "□ a"),
    ("6 3 1", "□'a"),
    ("6 3456 1", "□1"),
    ("6 6 6 1 12", "□AB"),
    ("6 6 1345", "N"),
    ("6 6 1 46 12 _ 14", "A□B c"),
    ("6 6 1 6 12 14", "A□BC"),
    ("3456 15 56 6 12", "5□B"),
  )
  expect print_of(english.read(cells(numbers))) == reading
}

const with_digraph =
  table_of(letter_table.english_text + "ch = 16\né = 123456\nı = 35\nq\u{0303} = 346")

test "a teacher's letters have capitals too, and no sign is lost inside a long one" {
  (word, numbers) = each(
    ("Chat", "6 16 1 2345"),
    ("CH", "6 6 16"),
    ("RICH", "6 6 1235 24 16"),
    ("cH", "14 6 125"),
    ("CHs", "6 14 6 125 234"),
    ("ÉTÉ", "6 6 123456 2345 123456"),
    ("Iı", "6 24 35"),
    ("Q\u{0303}", "6 346"),
    ("Q\u{0303}A", "6 6 346 1"),
  )
  spelled = with_digraph.spell(word)
  expect cells_of(spelled) == cells(numbers) and print_of(spelled) == word
  expect print_of(with_digraph.read(cells(numbers))) == word
}
