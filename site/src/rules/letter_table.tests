import ./alphabet { cells_of }
import ./helpers { cells }

test "the English alphabet matches Unicode's braille patterns" {
  var patterns = ""
  for cell in cells_of(english.spell("abcdefghijklmnopqrstuvwxyz")) {
    patterns.push_char(Char(0x2800 + cell.dots().sum(spot => 1 << (spot.number() - 1))))
  }

  expect patterns == "⠁⠃⠉⠙⠑⠋⠛⠓⠊⠚⠅⠇⠍⠝⠕⠏⠟⠗⠎⠞⠥⠧⠺⠭⠽⠵"
}

test "English has its punctuation" {
  expect cells_of(english.spell(".,'-:?!/")) == cells("256 2 3 36 25 236 235 456 34")
  expect alphabet.print_of(english.read(cells("256 2 3 36 25 236 235 456 34"))) == ".,'-:?!/"
}

test "a line can have several letters, several cells and Nepali digits" {
  parsed = parse("आ ा = ३४५\r\n\n  ऋ=5 1235 \n= = 2356")
  expect parsed.problems.is_empty()
  expect parsed.alphabet.letters == [
    Letter { print: "आ", cells: cells("345") },
    Letter { print: "ा", cells: cells("345") },
    Letter { print: "ऋ", cells: cells("5 1235") },
    Letter { print: "=", cells: cells("2356") },
  ]
}

test "a sign has a line like a letter's, and can share it, but isn't a letter" {
  parsed = parse("ण [Number] = 3456\n[letter] = 56 56\n[number] = 1\n[a] = 1")
  expect parsed.alphabet.letters.map(letter => letter.print) == ["ण", "[a]"]
  expect Sign.all.map(kind => parsed.alphabet.sign(kind)?.cells else [])
    == [cells("3456"), cells("56 56"), []]
  expect parsed.problems == [Problem { line_number: 3, mistake: :repeated("[number]") }]
}

test "each bad line is reported by its number, and adds no letter" {
  parsed = parse("a = 1\n\nb 12\n= 14\nd =\ne = 17\nf A = 124\ng g = 1245")
  expect parsed.alphabet.letters.map(letter => letter.print) == ["a"]
  expect parsed.problems == [
    Problem { line_number: 3, mistake: :no_equals },
    Problem { line_number: 4, mistake: :no_letter },
    Problem { line_number: 5, mistake: :no_dots },
    Problem { line_number: 6, mistake: :bad_cell("17") },
    Problem { line_number: 7, mistake: :repeated("a") },
    Problem { line_number: 8, mistake: :repeated("g") },
  ]
}

test "two entries on one line are a mistake" {
  parsed = parse("a = 1 b = 12\nc = 14")
  expect parsed.alphabet.letters.map(letter => letter.print) == ["c"]
  expect parsed.problems.map(problem => problem.line_number) == [1]
}

data Entry { first: Cell, more: List<Cell>, is_shared: Bool, is_spaced: Bool }

fn numbers_of(written: Cell) -> Text { written.dots().map(spot => "{spot.number()}").join("") }

test "any table that's written out is read as the same letters" (entries: List<Entry>) {
  var text = "", letters = List<Letter>()
  for index, entry in entries {
    // A table has no way to write a blank cell.
    written = ([entry.first] + entry.more).filter(it => it != cell.blank)
    if written.is_empty() { continue }
    prints: List<Text> = if entry.is_shared { ["क{index}", "k{index}"] } else { ["क{index}"] }
    equals = if entry.is_spaced { " = " } else { "=" }
    text.add("{prints.join(" ")}{equals}{written.map(numbers_of).join(" ")}\n")
    letters.append(prints.map(print => Letter { print, cells: written }))
  }

  expect parse(text) == LetterTable { alphabet: Alphabet { letters } }
}

test "whatever takes the place of a line break, no letter gets the next one's dots" {
  lines = each(english_text, devanagari_text).lines().filter(line => not line.is_empty())
  (equals, gap) = (each(" = ", "="), each("", " ", "\t", ", ", "; ", "\r"))
  for at in 1..lines.size {
    meant = parse("{lines[at - 1]}\n{lines[at]}")
    parsed = parse("{lines[at - 1]}{gap}{lines[at]}".replace(" = ", equals))
    expect parsed == meant or (parsed.alphabet.letters.is_empty() and parsed.problems.size == 1)
  }
}

test "any text can be tried as a table" (text: Text) {
  expect parse(text).problems.size <= text.lines().size
}

test "the Devanagari sample spells vowel signs, and puts a halant before its consonant" {
  parsed = parse(devanagari_text)
  expect parsed.problems.is_empty()
  expect cells_of(parsed.alphabet.spell("नेपाल")) == cells("1345 15 1234 345 123")
  expect cells_of(parsed.alphabet.spell("नमस्ते")) == cells("1345 134 4 234 2345 15")
  word = each("नमस्ते", "काठमाडौं", "विद्यालय", "कृपया")
  expect alphabet.print_of(parsed.alphabet.read(cells_of(parsed.alphabet.spell(word)))) == word
}
