// Lays a label out on the sheet.
import unicode
import ./alphabet { Alphabet, Letter, MissingSign, Sign, UnknownLetter, cells_of, printed, space }
import ./cell { Cell, blank }
import ./sheet { CellIndex, LineIndex, Sheet, cells_per_line, line_count, opposite }
import ./typed_text { as_spelled }

part division
part tracing_proofs

// Each line leaves a window spare, so that skipping one can't push a letter off the sheet.
pub const longest_line = cells_per_line - 1

pub type Misfit =
  | empty
  | unknown_letter(Text)
  | missing_sign(Sign)
  | long_word(Text)
  | too_many_lines(Int)

pub fn Misfit.explain(self) -> Text {
  match self {
    :empty => "A label needs at least one letter."
    :unknown_letter(print) => "The letter table has no “{print}”."
    :missing_sign(sign) => "The letter table has no {sign.title}."
    :long_word(word) => "“{word}” takes more than the {longest_line} cells that fit on a line."
    :too_many_lines(count) => "This takes {count} lines, and the sheet has {line_count}."
  }
}

pub data Line { letters: List<Letter> }

pub fn Line.cells(self) -> List<Cell> { cells_of(@letters) }

pub fn Line.print(self) -> Text { alphabet.print_of(@letters) }

// The letter that each cell belongs to.
pub fn Line.captions(self) -> List<Letter> {
  claim result.size == @cells().size

  @letters.flat_map(letter => letter.cells.map(_ => letter))
}

// Where each cell comes in its letter, counting from 0.
fn Line.positions(self) -> List<Int> {
  claim result.size == @cells().size

  @letters.flat_map(letter => List.filled_by(letter.cells.size, at => at))
}

pub type Assignment { pub readonly lines: List<Line>, pub readonly alphabet: Alphabet }
  claim 1 <= @lines.size <= line_count
  claim every line in @lines { line.cells().size < cells_per_line }

// Keeps the label's own line breaks, apart from empty lines, and adds others where a line is full.
pub fn Assignment.new(label: Str, letters: Alphabet, marks_capitals: Bool = false) -> Assignment
    fails Misfit {
  spec text = as_spelled(label, letters, marks_capitals)
  spec wrapped = text.lines().flat_map(paragraph => wrap(paragraph, letters) catch _ { [] })
  claim if succeeds { result.lines == wrapped and result.alphabet == letters }
  claim succeeds
    == ((every paragraph in text.lines() { wrap(paragraph, letters) succeeds })
      and 1 <= wrapped.size <= line_count)

  var lines = List<Line>()
  for paragraph in as_spelled(label, letters, marks_capitals).lines() {
    lines.append(wrap(paragraph, letters))
  }

  if lines.is_empty() { fail Misfit.empty }
  if lines.size > line_count { fail Misfit.too_many_lines(lines.size) }
  Assignment { lines, alphabet: letters }
}

// The words, or parts of words, that are on each line.
spec data Wrapping { rows: List<List<WordPart>> = [] }

// It has these parts, each once, whole and in order.
spec fn Wrapping.holds(self, parts: [WordPart]) -> Bool { @rows.flat_map(row => row) == parts }

// Each line has its parts with one space between them. It ends before each part of a divided word,
// and otherwise only if the next word won't fit.
spec fn Wrapping.fills(self, lines: [Line]) -> Bool {
  @rows.size == lines.size and every at, row in @rows {
    not row.is_empty()
      and lines[at].letters + [space] == row.flat_map(it => it.letters + [space])
      and row[1..].all(it => not it.starts_line)
      and (at == 0
        or row[0].starts_line
        or width(lines[at - 1].letters) + 1 + width(row[0].letters) >= cells_per_line)
  }
}

spec fn width(letters: [Letter]) -> Int { letters.flat_map(letter => letter.cells).size }

fn wrap(paragraph: Str, letters: Alphabet) -> List<Line> fails Misfit {
  claim if succeeds {
    every line in result { line.cells().size <= longest_line }
  }

  spec words = unicode.words(paragraph)
  spec in_order = words.flat_map(word => parts_of(word, letters) catch _ { [] })
  claim if succeeds {
    any wrapping: Wrapping { wrapping.holds(in_order) and wrapping.fills(result) }
  }

  claim succeeds == every word in words { parts_of(word, letters) succeeds }

  var parts = List<WordPart>()
  for done, word in unicode.words(paragraph) {
    invariant parts == words[..done].flat_map(it => parts_of(it, letters) catch _ { [] })

    parts.append(parts_of(word, letters))
  }

  fill_lines(parts)
}

fn fill_lines(parts: [WordPart]) -> List<Line> {
  proved require parts.all(it => width(it.letters) <= longest_line)
  claim every line in result { line.cells().size <= longest_line }
  claim any wrapping: Wrapping { wrapping.holds(parts) and wrapping.fills(result) }

  var lines = List<Line>()
  spec var so_far = Wrapping {}
  for done, next in parts {
    invariant so_far.holds(parts[..done]) and so_far.fills(lines)

    joined = lines.last().map(last => Line { letters: last.letters + [space] + next.letters })
    if not next.starts_line and joined is some(line) and line.cells().size <= longest_line {
      lines[lines.size - 1] = line
      spec so_far = Wrapping {
        rows: so_far.rows[..lines.size - 1] + [so_far.rows[lines.size - 1] + [next]],
      }
    } else {
      spec so_far = Wrapping { rows: so_far.rows + [[next]] }
      lines.push(Line { letters: next.letters })
    }
  }

  lines
}

// The cells that each line of the sheet should have, from the reader's side.
pub fn Assignment.wanted(self) -> List<List<Cell>> {
  claim result.size == line_count and every at, cells in result {
    if at < @lines.size { cells == @lines[at].cells() } else { cells.is_empty() }
  }

  List.filled_by(line_count, index => @lines.get(index)?.cells() else [])
}

// The front of the sheet, once the label has been written cleanly.
pub fn Assignment.front(self) -> Sheet {
  claim every front: Sheet { (front == result) == is_flawless(@wanted(), front) }

  var clean = Sheet {}
  wanted = @wanted()
  for line in 0..line_count {
    invariant every done in 0..line {
      every index in 0..cells_per_line {
        clean.lines[done][index] == (wanted[done].get(index) else blank)
      }
    }

    clean.lines[line] = windows(wanted[line])
  }

  clean
}

fn windows(cells: [Cell]) -> [Cell; cells_per_line] {
  claim every index in 0..cells_per_line { result[index] == (cells.get(index) else blank) }

  var line = [blank; cells_per_line]
  for index in 0..cells_per_line { line[index] = cells.get(index) else blank }
  line
}

// What to press in one window of the guide, the letter that it's for, and which of that letter's
// cells it is.
pub data Target { caption: Letter, position: Int, from_back: Cell }

pub fn Assignment.target(self, line: LineIndex, window: CellIndex) -> Target? {
  claim never panics
  claim (result is none) == (line >= @lines.size or opposite(window) >= @lines[line].cells().size)

  assigned = try @lines.get(line)
  (cells, index) = (assigned.cells(), opposite(window))
  if index >= cells.size { return none }
  Target {
    caption: assigned.captions()[index],
    position: assigned.positions()[index],
    from_back: cells[index].mirrored(),
  }
}
