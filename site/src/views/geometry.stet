// Where things are in the drawings of the sheet and the guide.
import ../rules/cell { Spot }
import ../rules/sheet { cells_per_line, line_count }

pub const dot_pitch = 20
pub const cell_pitch = 52
pub const line_pitch = 84

const side_margin = 64
const top_margin = 22

// The cells are centered, so that each dot stays over its dent while the sheet turns.
pub const sheet_width = 2 * side_margin + cells_per_line * cell_pitch
pub const sheet_height = 2 * top_margin + line_count * line_pitch

pub fn cell_x(index: Int) -> Int { side_margin + index * cell_pitch + cell_pitch / 2 }

pub fn cell_y(line: Int) -> Int { top_margin + line * line_pitch + 34 }

pub fn caption_y(line: Int) -> Int { cell_y(line) + 47 }

pub fn dot_x(index: Int, spot: Spot) -> Int {
  cell_x(index) + spot.column * dot_pitch - dot_pitch / 2
}

pub fn dot_y(line: Int, spot: Spot) -> Int { cell_y(line) + (spot.row - 1) * dot_pitch }
