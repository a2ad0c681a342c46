import ./helpers { cells, devanagari_sample, table_of }
import ./letter_table { english }

// The label's lines, each of which a reader has to find just as it's shown.
fn divided(label: Str, letters: Alphabet = english) -> List<Text> {
  lines = Assignment(label, letters, marks_capitals: true).lines
  for line in lines {
    expect alphabet.print_of(letters.read(line.cells())) == line.print()
  }

  lines.map(line => line.print())
}

test "a word is divided only if its cells, with their signs, are too many for a line" {
  expect divided("Kavrepalanchowk") == ["Kavrepalancho-", "wk"]
  expect Assignment("Kavrepalanchowk", english, marks_capitals: true).wanted()[..2]
    == [cells("6 13 1 1236 1235 15 1234 1 123 1 1345 14 125 135 36"), cells("2456 13")]
  expect Assignment("Kavrepalanchowk", english).lines.map(line => line.cells().size) == [15]
}

test "a word is divided after the last hyphen of its own that fits" {
  expect divided("Kathmandu-44600") == ["Kathmandu-", "44600"]
  expect Assignment("Kathmandu-44600", english, marks_capitals: true).lines
      .map(line => line.cells().size)
    == [11, 6]
  expect divided("twenty-first-century") == ["twenty-first-", "century"]
  expect divided("my mother-in-law") == ["my", "mother-in-law"]
  expect divided("abcdefghijklmn-op") == ["abcdefghijklmn-", "op"]
  expect divided("abcdefghijklmno-p") == ["abcdefghijklmn-", "o-p"]
  expect divided("a-misunderstandings") == ["a-", "misunderstandi-", "ngs"]
}

test "a long word starts a new line, and later words may follow the rest of it" {
  expect divided("the misunderstandings end") == ["the", "misunderstandi-", "ngs end"]
  expect divided("to Kathmandu-44600 now") == ["to", "Kathmandu-", "44600 now"]
}

test "the rest is divided again, until the sheet is full" {
  expect divided("a".repeat(85)) == List.filled(5, "a".repeat(14) + "-") + ["a".repeat(15)]
  expect divided("a".repeat(86)) fails Misfit.too_many_lines(7)
}

test "a table needs a hyphen to divide a word, and room for it after a letter" {
  word = "a".repeat(16)
  expect divided(word, table_of("a = 1")) fails Misfit.long_word("aaaaaaaaaaaaaaaa")
  expect divided(word, table_of("a = 1\na- = 16")) fails Misfit.long_word(_)
  expect divided(word, table_of("a = 1\n- = 36")) == ["a".repeat(14) + "-", "aa"]
  expect divided(word, table_of("a = 1\n- = 5 36")) == ["a".repeat(13) + "-", "aaa"]
  expect divided("aa", table_of("- = 36\na = {"1 ".repeat(15)}")) fails Misfit.long_word("aa")
}

test "each part has the signs that it needs, and none is parted from its letter" {
  (word, head, rest, numbers) = each(
    ("9779841234567890", "9779841234567-", "890", "3456 125 24 245"),
    ("MISUNDERSTANDS", "MISUNDERSTAN-", "DS", "6 6 145 234"),
    ("ABCDEFGHIJKLs", "ABCDEFGHIJKL-", "s", "234"),
    ("abcdefghijklmNo", "abcdefghijklm-", "No", "6 1345 135"),
    ("abcdefghijklm12", "abcdefghijklm-", "12", "3456 1 12"),
    ("123456789012ab", "123456789012-", "ab", "1 12"),
    ("abcdefghijklm/n", "abcdefghijklm-", "/n", "456 34 1345"),
  )
  expect divided(word) == [head, rest]
  expect Assignment(word, english, marks_capitals: true).lines[1].cells() == cells(numbers)
}

test "a teacher's letter is kept whole, however many characters it has" {
  letters = table_of(letter_table.english_text + "ch = 16")
  expect divided("ch".repeat(16), letters) == ["ch".repeat(14) + "-", "chch"]

  // As a whole, this has a sign before each C and each H.
  expect divided("CH".repeat(13) + "s", letters) == ["CH".repeat(12) + "-", "CHs"]
}

test "a mark stays with its letter, and an added अ goes when its vowel starts a line" {
  (start, head, rest, numbers) = each(
    (13, "", "भेको", "45 15 13 135"),
    (13, "भ", "एको", "15 13 135"),
    (12, "भ", "एको", "15 13 135"),
    (12, "", "किंमत", "13 24 56 134 2345"),
  )
  word = "न".repeat(start) + head + rest
  expect divided(word, devanagari_sample) == ["न".repeat(start) + head + "-", Text(rest)]
  expect Assignment(word, devanagari_sample).lines[1].cells() == cells(numbers)
}

test "no hyphen is added just before letters that would then be read as a number" {
  word = "स्वास्थ्यउपकरणहरू"
  expect divided(word, devanagari_sample) == ["स्वास्थ्यउपक-", "रणहरू"]
  expect Assignment(word, devanagari_sample).wanted()[..2] == [
    cells("4 234 1236 345 4 234 4 1456 13456 1 136 1234 13 36"),
    cells("1235 3456 125 1235 1256"),
  ]
}

test "a line may start with ण, unless a digit's cell comes next" {
  (head, rest) = each(("", "गणेश"), ("ग", "णना"), ("", "गणएक"))
  start = "न".repeat(13) + head
  expect divided(start + rest, devanagari_sample) == [start + "-", Text(rest)]
}

test "a hyphen that comes early to avoid a number can push a label off the sheet" {
  (start, end) = ("क\n".repeat(4) + "न".repeat(13), "न".repeat(12))
  expect divided("{start}गणेश{end}", devanagari_sample) fails Misfit.too_many_lines(7)
  expect Misfit.too_many_lines(7).explain() == "This takes 7 lines, and the sheet has 6."
  expect divided("{start}गमेश{end}", devanagari_sample)[5] == "मेश{end}"
}

test "णे still starts a line after the word's own hyphen, or if there's no other place" {
  (word, head) = each(
    ("न".repeat(13) + "-णेश", "न".repeat(13) + "-"),
    ("क" + "णे".repeat(8), "क" + "णे".repeat(6) + "-"),
  )
  lines = Assignment(word, devanagari_sample).lines
  expect lines[0].print() == head
  expect alphabet.print_of(devanagari_sample.read(lines[1].cells())).starts_with("५")
}

type Syllables = List<u8> where 1 <= it.size <= 18

test "a Devanagari word reads back, however it's divided" (picks: Syllables) {
  syllables = [
    "क", "कि", "भे", "भए", "गई", "क्षा", "स्त", "मां", "आ", "कृ", "-", "-१२क", "गणे", "रणह", "मणि",
  ]
  word = "न".repeat(each(0, 13)) + picks.map(pick => syllables[pick % syllables.size]).join("")
  lines = divided(word, devanagari_sample) catch misfit {
    expect misfit is :too_many_lines(_)
    return
  }

  expect lines.join("").replace("-", "") == word.replace("-", "")
}

test "wherever a word is divided, any two of the sample's letters in it read back" {
  set_time_limit(120s)
  first = devanagari_sample.letters[each(0..devanagari_sample.letters.size)]
  for second in devanagari_sample.letters {
    // This is about words that a reader would find rightly if they weren't divided.
    pair = "ग{first.print}{second.print}न"
    whole = devanagari_sample.spell(pair) catch _ { continue }
    if alphabet.print_of(devanagari_sample.read(cells_of(whole))) != pair { continue }
    _ = divided("न".repeat(13) + pair, devanagari_sample)
  }
}
