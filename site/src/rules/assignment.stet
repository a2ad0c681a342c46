// Lays a label out on the sheet.
import unicode
import ./alphabet { Alphabet, Letter, UnknownLetter, cells_of, space }
import ./cell { Cell }
import ./sheet { CellIndex, LineIndex, cells_per_line, line_count, opposite }

// Each line leaves a window spare, so that skipping one can't push a letter off the sheet.
pub const longest_line = cells_per_line - 1

pub type Misfit = empty | unknown_letter(Text) | long_word(Text) | too_many_lines(Int)

pub fn Misfit.explain(self) -> Text {
  match self {
    :empty => "A label needs at least one letter."
    :unknown_letter(print) => "The letter table has no “{print}”."
    :long_word(word) => "“{word}” takes more than the {longest_line} cells that fit on a line."
    :too_many_lines(count) => "This takes {count} lines, and the sheet has {line_count}."
  }
}

pub data Line { letters: List<Letter> }

pub fn Line.cells(self) -> List<Cell> { cells_of(@letters) }

pub fn Line.print(self) -> Text { alphabet.print_of(@letters) }

// The letter that each cell belongs to.
pub fn Line.captions(self) -> List<Text> {
  claim result.size == @cells().size

  @letters.flat_map(letter => letter.cells.map(_ => letter.print))
}

pub type Assignment { pub readonly lines: List<Line>, pub readonly alphabet: Alphabet }
  claim 1 <= @lines.size <= line_count
  claim every line in @lines { line.cells().size < cells_per_line }

// Keeps the label's own line breaks, apart from empty lines, and adds others between words.
pub fn Assignment.new(label: Str, letters: Alphabet) -> Assignment fails Misfit {
  var lines = List<Line>()
  for paragraph in label.lines() { lines.append(wrap(paragraph, letters)) }
  if lines.is_empty() { fail Misfit.empty }
  if lines.size > line_count { fail Misfit.too_many_lines(lines.size) }
  Assignment { lines, alphabet: letters }
}

fn wrap(paragraph: Str, letters: Alphabet) -> List<Line> fails Misfit {
  claim if succeeds {
    every line in result { line.cells().size <= longest_line }
  }

  var lines = List<Line>()
  for print in unicode.words(alphabet.normalize(paragraph)) {
    spelled = letters.spell(print) catch unknown { fail Misfit.unknown_letter(unknown.print) }
    word = Line { letters: spelled }
    if word.cells().size > longest_line { fail Misfit.long_word(print) }

    joined = lines.last().map(last => Line { letters: last.letters + [space] + word.letters })
    if joined is some(line) and line.cells().size <= longest_line {
      lines[lines.size - 1] = line
    } else {
      lines.push(word)
    }
  }

  lines
}

// The cells that each line of the sheet should have, from the reader's side.
pub fn Assignment.wanted(self) -> List<List<Cell>> {
  List.filled_by(line_count, index => @lines.get(index)?.cells() else [])
}

// What to press in one window of the guide, and the letter that it's for.
pub data Target { caption: Text, from_back: Cell }

pub fn Assignment.target(self, line: LineIndex, window: CellIndex) -> Target? {
  assigned = try @lines.get(line)
  (cells, index) = (assigned.cells(), opposite(window))
  if index >= cells.size { return none }
  Target { caption: assigned.captions()[index], from_back: cells[index].mirrored() }
}
