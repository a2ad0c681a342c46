// Reads a letter table, which has a line such as "b = 12" for each letter, and one such as
// "[number] = 3456" for each sign.
import unicode
import ./alphabet { Alphabet, Letter, Sign }
import ./cell { Cell }
import ./typed_text { normalize }

pub type Mistake = no_equals | no_letter | no_dots | two_entries | bad_cell(Text) | repeated(Text)
pub data Problem { key line_number: Int, mistake: Mistake }

pub fn Mistake.explain(self) -> Text {
  match self {
    :no_equals => "Put “=” between the letter and its dots."
    :no_letter => "There's no letter before the “=”."
    :no_dots => "There are no dots after the “=”."
    :two_entries => "There are dots after more than one “=”. Start a new line for each."
    :bad_cell(numbers) => "“{numbers}” isn't a cell. Use the numbers 1 to 6, each at most once."
    :repeated(print) => "“{print}” is already in the table."
  }
}

// The letters from the lines that could be read, and what's wrong with each of the others.
pub data LetterTable { alphabet: Alphabet = Alphabet {}, problems: List<Problem> = [] }

pub const english_text: Str = embed "tables/english.txt"
pub const devanagari_text: Str = embed "tables/devanagari.txt"
pub const english = parse(english_text).alphabet

pub fn parse(text: Str) -> LetterTable {
  var parsed = LetterTable {}
  for index, line in normalize(text).lines() {
    if unicode.trim(line).is_empty() { continue }
    letters = parse_line(line, parsed.alphabet) catch mistake {
      parsed.problems.push(Problem { line_number: index + 1, mistake })
      continue
    }

    for letter in letters {
      match sign_named(letter.print) {
        some(sign) => parsed.alphabet.signs[sign] = letter.cells
        none => parsed.alphabet.letters.push(letter)
      }
    }
  }

  parsed
}

fn sign_named(print: Str) -> Sign? {
  Sign.from_name(try (try print.strip_prefix("[")).strip_suffix("]"))
}

// Several letters can share a line, and so its cells, as in "आ ा = 345".
fn parse_line(line: Str, known: Alphabet) -> List<Letter> {
  (prints, some(numbers)) = line.cut_last('=') else fail Mistake.no_equals
  if has_entry(prints) { fail Mistake.two_entries }
  cells = unicode.words(numbers).map(word => Cell.parse(word) else fail Mistake.bad_cell(word))
  if cells.is_empty() { fail Mistake.no_dots }

  var letters = List<Letter>()
  for print in unicode.words(prints) {
    if known.letters.any(it => it.print == print)
        or letters.any(it => it.print == print)
        or (sign_named(print) is some(sign) and known.signs.has(sign)) {
      fail Mistake.repeated(print)
    }

    letters.push(Letter { print, cells })
  }

  if letters.is_empty() { fail Mistake.no_letter }
  letters
}

// An equals sign that has no number after it is just a letter.
fn has_entry(text: Str) -> Bool {
  text.split('=').list()[1..].any(after => {
    (digits, _) = unicode.split_prefix_where(unicode.trim(after), unicode.is_digit)
    not digits.is_empty()
  })
}
