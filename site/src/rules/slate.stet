// A sheet in a hinged guide, and the moves that a writer can make with it.
import json { Json }
import ./cell { Cell, Spot, blank }
import ./sheet { CellIndex, LineIndex, Sheet, cells_per_line, line_count }

// The guide has two rows of windows, and its pins fit the sheet at every second line.
pub const guide_rows = 2
pub const guide_stops = line_count / guide_rows

pub type GuideRow = Int where 0 <= it < guide_rows
pub type GuideStop = Int where 0 <= it < guide_stops

pub type Side = back | front
pub type Direction = left | right | up | down

pub type Move =
  | press(Spot)
  | flatten
  | place(row: GuideRow, index: CellIndex)
  | step(Direction)
  | new_line
  | guide_down
  | guide_up
  | turn_over

pub type Refusal = face_up | edge_of_guide(Direction) | top_of_sheet | bottom_of_sheet

// Writing starts in the rightmost window.
const first_window = cells_per_line - 1

// The stylus is in the window at `row` and `index`, so it can only reach what the guide covers.
pub data Slate {
  back: Sheet = Sheet {},
  facing: Side = :back,
  stop: GuideStop = 0,
  row: GuideRow = 0,
  index: CellIndex = first_window,
}

pub Slate is Json

pub fn Slate.top_line(self) -> LineIndex { @stop * guide_rows }

// The line of the sheet that the stylus is on.
pub fn Slate.line(self) -> LineIndex { @top_line() + @row }

// The cell under the stylus, as it looks from the back.
pub fn Slate.cell(self) -> Cell { @back.lines[@line()][@index] }

pub fn Slate.front(self) -> Sheet { @back.turned() }

// The line and the window that a move sends the stylus to, which may be out of its reach.
spec fn destination(slate: Slate, move: Move) -> (Int, Int) {
  (line, index, rightmost) = (slate.line(), slate.index, cells_per_line - 1)
  match move {
    :press(_) | :flatten | :turn_over => (line, index)
    :place(row, window) => (slate.top_line() + row, window)
    :step(:left) => (line, index - 1)
    :step(:right) => (line, index + 1)
    :step(:up) => (line - 1, index)
    :step(:down) => (line + 1, index)
    :new_line => (line + 1, rightmost)
    :guide_down => (slate.top_line() + guide_rows, rightmost)
    :guide_up => (slate.top_line() - guide_rows, rightmost)
  }
}

pub fn Slate.make(edit self, move: Move) {
  claim if fails { identical(self, old self) }
  claim if old @facing == :front { succeeds == (move == :turn_over) }

  // A press adds just its own dot, and nothing but flattening takes a dot away.
  claim if move is :press(spot) and old @facing == :back {
    succeeds and @cell() == old @cell().with_dot(spot)
  }

  claim if move == :flatten and old @facing == :back { succeeds and @cell() == blank }
  claim move is :press(_) | :flatten or identical(@back, old @back)
  claim every line in 0..line_count {
    every index in 0..cells_per_line {
      (line == old @line() and index == old @index)
        or @back.lines[line][index] == (old @back).lines[line][index]
    }
  }

  // Turning always brings the other side up, and nothing else does.
  claim (@facing != old @facing) == (move == :turn_over)

  // The stylus goes where it's sent, and is stopped only by the edge of the guide or of the sheet.
  spec to_line = destination(old self, move).0
  spec to_index = destination(old self, move).1
  spec moves_guide = move is :guide_down | :guide_up
  claim if succeeds { @line() == to_line and @index == to_index }
  claim if old @facing == :back {
    succeeds
      == (0 <= to_line < line_count
        and 0 <= to_index < cells_per_line
        and (moves_guide or to_line / guide_rows == old @stop))
  }

  claim moves_guide or @stop == old @stop

  if @facing == :front and move != :turn_over { fail Refusal.face_up }
  match move {
    :press(spot) => @back.lines[@line()][@index] = @cell().with_dot(spot)
    :flatten => @back.lines[@line()][@index] = blank
    :place(row, index) => (@row, @index) = (row, index)
    :step(direction) => @step(direction)
    :new_line => {
      @step(:down)
      @index = first_window
    }
    :guide_down => @move_guide(GuideStop.of(@stop + 1) else fail Refusal.bottom_of_sheet)
    :guide_up => @move_guide(GuideStop.of(@stop - 1) else fail Refusal.top_of_sheet)
    :turn_over => @facing = if @facing == :back { :front } else { :back }
  }
}

fn Slate.step(edit self, direction: Direction) {
  edge = Refusal.edge_of_guide(direction)
  match direction {
    :left => @index = CellIndex.of(@index - 1) else fail edge
    :right => @index = CellIndex.of(@index + 1) else fail edge
    :up => @row = GuideRow.of(@row - 1) else fail edge
    :down => @row = GuideRow.of(@row + 1) else fail edge
  }
}

fn Slate.move_guide(edit self, stop: GuideStop) { (@stop, @row, @index) = (stop, 0, first_window) }
