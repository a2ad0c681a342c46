import sim { Sim }
import ./assignment { Assignment }
import ./cell { Cell, blank }
import ./letter_table { english }
import ./sheet { LineIndex, Sheet, is_blank }

// A cell from its dot numbers, where "_" is a blank one.
pub fn dots(numbers: Str) -> Cell {
  if numbers == "_" { blank } else { Cell.parse(numbers) else panic("those aren't dot numbers") }
}

// A run of cells, such as "125 24 _ 1".
pub fn cells(numbers: Str) -> List<Cell> { numbers.words().list().map(word => dots(word)) }

// The front of a sheet with these English letters on it. A capital stands for a mirrored cell.
pub fn written(text: Str) -> Sheet {
  var front = Sheet {}
  for line, letters in text.lines() {
    for index, letter in letters.bytes {
      if letter == ' ' { continue }
      cell = english.spell("{Char(letter)}".lower_ascii())[0].cells[0]
      front.lines[line][index] = if letter is 'A'..='Z' { cell.mirrored() } else { cell }
    }
  }

  front
}

pub fn sheet_of(lines: [List<Cell>]) -> Sheet {
  var front = Sheet {}
  for line, cells in lines {
    for index, cell in cells { front.lines[line][index] = cell }
  }

  front
}

pub fn with_dots(lines: [List<Cell>]) -> Int {
  lines.sum(cells => cells.count(cell => cell != blank))
}

// Draws a label of so few letters, and those so alike, that its sheets can often be explained in
// several ways.
pub fn lookalike_label() -> List<List<Cell>> {
  letters = ["d", "f", "e", "i", "o", " r"]
  var text = ""
  for _ in 0..2 + Sim.below(4) {
    var line = ""
    for _ in 0..=Sim.below(12) { line.add(letters[Sim.below(letters.size)]) }
    text.add("{line.first_bytes(15)}\n")
  }

  Assignment(text, english).wanted()
}

// The sheets on which these windows of the line are a line out, where README.md calls that a part.
// `needed` has the cells that belong on each line of the sheet.
pub fn with_slipped_part(
  needed: [List<Cell>],
  right: Sheet,
  home: Int,
  from: Int,
  to: Int,
) -> List<Sheet> {
  var sheets = List<Sheet>()
  for onto in [home - 1, home + 1].filter_map(it => LineIndex.of(it)) {
    var front = right, is_spare = true
    for index in from..to {
      if right.lines[home][index] == blank { continue }
      if (needed[onto].get(index) else blank) != blank { is_spare = false }
      front.lines[onto][index] = replace(edit front.lines[home][index], blank)
    }

    is_alone = is_blank(right.lines[onto])
    stays = not is_blank(front.lines[home])
    if front != right and if is_alone { stays } else { is_spare } { sheets.push(front) }
  }

  sheets
}
