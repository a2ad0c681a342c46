// Looks for lines where the stylus wandered into the next row of windows for some of the cells.
import ./cell { Cell, blank }
import ./line_report { LineReport }
import ./placement
import ./sheet { CellIndex, LineIndex, Sheet, cells_per_line, is_blank, line_count }

// These cells belong to the line `home`, but were punched on the line `onto`.
data Split { home: LineIndex, onto: LineIndex, indexes: List<CellIndex> }

// An account of the sheet with such cells put back, or none if there aren't any.
pub fn rejoin(wanted: [List<Cell>], front: Sheet) -> List<LineReport>? {
  var mended = copy front, splits = List<Split>()
  for home in 0..line_count {
    for neighbor in [home + 1, home - 1] {
      onto = LineIndex.of(neighbor) else continue
      indexes = wandering_cells(wanted, mended, home, onto)
      for index in indexes {
        mended.lines[home][index] = replace(edit mended.lines[onto][index], blank)
      }

      if not indexes.is_empty() { splits.push(Split { home, onto, indexes }) }
    }
  }

  if splits.is_empty() { return none }
  var reports = placement.find_lines(wanted, mended)
  for split in splits {
    reports[split.home].slips.push(:split(split.onto, split.indexes))
  }

  reports
}

// A cell has wandered if its own window is blank, and it's just above or below that, where nothing
// should be. If the whole line is blank, then it has moved instead.
fn wandering_cells(
  wanted: [List<Cell>],
  front: Sheet,
  home: LineIndex,
  onto: LineIndex,
) -> List<CellIndex> {
  var indexes = List<CellIndex>()
  if is_blank(front.lines[home]) { return indexes }
  for index in 0..cells_per_line {
    cell = wanted[home].get(index) else break
    is_absent = cell != blank and front.lines[home][index] == blank
    is_intruding =
      front.lines[onto][index] == cell and (wanted[onto].get(index) else blank) == blank
    if is_absent and is_intruding { indexes.push(index) }
  }

  indexes
}
