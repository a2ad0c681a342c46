import sim { Sim }
import ./alphabet { Alphabet }
import ./assignment { Assignment }
import ./cell { Cell, blank }
import ./debrief { Debrief }
import ./lessons { lessons }
import ./letter_table { devanagari_text, english }
import ./review
import ./sheet { LineIndex, Sheet, is_blank }
import ./verdict { Verdict }

// A cell from its dot numbers, where "_" is a blank one.
pub fn dots(numbers: Str) -> Cell {
  if numbers == "_" { blank } else { Cell.parse(numbers) else panic("those aren't dot numbers") }
}

// A run of cells, such as "125 24 _ 1".
pub fn cells(numbers: Str) -> List<Cell> { numbers.words().list().map(word => dots(word)) }

pub fn table_of(entries: Str) -> Alphabet { letter_table.parse(entries).alphabet }

pub const devanagari_sample = table_of(devanagari_text)

pub fn lesson_text(id: Str) -> Text {
  lesson = lessons.first_where(it => it.id == id) else panic("there's no such lesson")
  lesson.wording().text
}

// The front of a sheet with these English letters on it. A capital stands for a mirrored cell.
pub fn written(text: Str) -> Sheet {
  var front = Sheet {}
  for line, letters in text.lines() {
    for index, letter in letters.bytes {
      if letter == ' ' { continue }
      cell = english.spell("{Char(letter)}".lower_ascii())[0].cells[0]
      front.lines[line][index] = if letter is 'A'..='Z' { cell.mirrored() } else { cell }
    }
  }

  front
}

pub fn sheet_of(lines: [List<Cell>]) -> Sheet {
  var front = Sheet {}
  for line, cells in lines {
    for index, cell in cells { front.lines[line][index] = cell }
  }

  front
}

pub fn with_dots(lines: [List<Cell>]) -> Int {
  lines.sum(cells => cells.count(cell => cell != blank))
}

// The cells that this English label asks for on each line, with its capitals marked.
pub fn wanted_for(label: Str) -> List<List<Cell>> {
  Assignment(label, english, marks_capitals: true).wanted()
}

// The sheet's errors in reading order, which have to agree with the debrief's totals and its tally.
pub fn sheet_errors(wanted: [List<Cell>], front: Sheet) -> List<Verdict> {
  outcome = Debrief(wanted, front)
  var found = List<Verdict>()
  for report in outcome.reports {
    found.append(report.slips.map(slip => slip.verdict()))
    found.append(report.alignment.steps.map(step => step.verdict()).filter(it => it != :right))
  }

  expect outcome.error_count() == found.size
  for kind in Verdict.all[1..] { expect outcome.count(kind) == found.count(it => it == kind) }
  expect review.tally(outcome).flat_map(row => List.filled(row.count, row.kind)) == by_kind(found)
  found
}

// The same, for an English label and a sheet that has this text on it.
pub fn errors(label: Str, text: Str) -> List<Verdict> {
  sheet_errors(wanted_for(label), written(text))
}

pub fn by_kind(found: [Verdict]) -> List<Verdict> { found.sorted_by(kind => Int(kind)) }

pub fn skips(count: Int) -> List<Verdict> { List.filled(count, Verdict.skipped) }

// Draws a label of so few letters, and those so alike, that its sheets can often be explained in
// several ways.
pub fn lookalike_label() -> List<List<Cell>> {
  letters = ["d", "f", "e", "i", "o", " r"]
  var text = ""
  for _ in 0..2 + Sim.below(4) {
    var line = ""
    for _ in 0..=Sim.below(12) { line.add(letters[Sim.below(letters.size)]) }
    text.add("{line.first_bytes(15)}\n")
  }

  wanted_for(text)
}

// Moves the cells in these windows of the line `home` to the line `onto`, wherever that's blank.
// Returns the windows whose dots moved.
pub fn slip_part(edit front: Sheet, home: Int, onto: Int, windows: [Int]) -> List<Int> {
  moved = windows.filter(at => front.lines[home][at] != blank and front.lines[onto][at] == blank)
  for at in moved {
    front.lines[onto][at] = replace(edit front.lines[home][at], blank)
  }

  moved
}

pub fn windows_between(from: Int, to: Int) -> List<Int> {
  List.filled_by(to - from, at => from + at)
}

// The sheets on which these windows of the line are a line out, where README.md calls that a part.
// `needed` has the cells that belong on each line of the sheet.
pub fn with_slipped_part(
  needed: [List<Cell>],
  right: Sheet,
  home: Int,
  from: Int,
  to: Int,
) -> List<Sheet> {
  windows = windows_between(from, to)
  var sheets = List<Sheet>()
  for onto in [home - 1, home + 1].filter_map(it => LineIndex.of(it)) {
    var front = right
    _ = slip_part(edit front, home, onto, windows)
    is_spare = windows.all(
      at => right.lines[home][at] == blank or (needed[onto].get(at) else blank) == blank
    )
    is_alone = is_blank(right.lines[onto])
    stays = not is_blank(front.lines[home])
    if front != right and if is_alone { stays } else { is_spare } { sheets.push(front) }
  }

  sheets
}
