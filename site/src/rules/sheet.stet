// A sheet of paper, and what turning it over does.
import json { Json }
import ./cell { Cell, Spot, blank }

pub const line_count = 6
pub const cells_per_line = 16

pub type LineIndex = Int where 0 <= it < line_count
pub type CellIndex = Int where 0 <= it < cells_per_line

// One side of a sheet. Each line runs from left to right, as it's seen from that side.
pub data Sheet {
  lines: [[Cell; cells_per_line]; line_count] = [[blank; cells_per_line]; line_count],
}

pub Sheet is Json

pub fn is_blank(cells: [Cell]) -> Bool { cells.all(cell => cell == blank) }

pub fn Sheet.is_blank(self) -> Bool { @lines.all(line => is_blank(line)) }

// Where a cell is when you look from the other side of the paper.
pub fn opposite(index: CellIndex) -> CellIndex { cells_per_line - 1 - index }

// The other side of the sheet, once it's been turned like the page of a book.
pub fn Sheet.turned(self) -> Sheet {
  claim every line in 0..line_count {
    every index in 0..cells_per_line {
      result.lines[line][index] == @lines[line][cells_per_line - 1 - index].mirrored()
    }
  }

  var other_side = Sheet {}
  for line in 0..line_count {
    for index in 0..cells_per_line {
      other_side.lines[line][index] = @lines[line][opposite(index)].mirrored()
    }
  }

  other_side
}

// However often someone turns the sheet to look, no dot is gained, lost or moved.
pub proof fn turning_twice_changes_nothing(sheet: Sheet, line: LineIndex, index: CellIndex) {
  claim sheet.turned().turned().lines[line][index] == sheet.lines[line][index]
}
