// Proves that the Trace hints never lead a writer astray.
part of assignment

import ./cell { Spot }
import ./debrief { Debrief }
import ./sheet_proofs { is_flawless }

// This window has a dot in each of its rings, and nowhere else.
spec fn Assignment.is_traced_at(self, back: Sheet, line: LineIndex, window: CellIndex) -> Bool {
  every spot: Spot {
    back.lines[line][window].has(spot)
      == (@target(line, window) is some(target) and target.from_back.dots().has(spot))
  }
}

// Pressing just the rings gives a clean sheet, and nothing else does.
pub proof fn tracing_gives_a_clean_sheet(assigned: Assignment, back: Sheet) {
  // Like every other claim, this is about calls that return.
  require every line in 0..line_count {
    every window in 0..cells_per_line { assigned.target(line, window) returns _ }
  }

  claim if assigned.wanted() returns wanted and Debrief(wanted, back.turned()) returns outcome {
    (outcome.error_count() == 0) == every line in 0..line_count {
      every window in 0..cells_per_line { assigned.is_traced_at(back, line, window) }
    }
  }

  prove every line in 0..line_count {
    every window in 0..cells_per_line {
      assigned.is_traced_at(back, line, window)
        == is_as_wanted(assigned, back.turned(), line, opposite(window))
    }
  } by {
    a_traced_window_is_right(assigned, back, line, window)
  }

  flawless_cell_by_cell(assigned, back.turned())
  prove is_flawless(assigned.wanted(), back.turned()) == every line in 0..line_count {
    every window in 0..cells_per_line {
      is_as_wanted(assigned, back.turned(), line, opposite(window))
    }
  }
}

spec fn is_as_wanted(
  assigned: Assignment,
  front: Sheet,
  line: LineIndex,
  index: CellIndex,
) -> Bool {
  front.lines[line][index] == (assigned.wanted()[line].get(index) else blank)
}

proof fn flawless_cell_by_cell(assigned: Assignment, front: Sheet) {
  claim is_flawless(assigned.wanted(), front) == every line in 0..line_count {
    every index in 0..cells_per_line { is_as_wanted(assigned, front, line, index) }
  }
}

proof fn a_traced_window_is_right(
  assigned: Assignment,
  back: Sheet,
  line: LineIndex,
  window: CellIndex,
) {
  require assigned.target(line, window) returns _
  claim assigned.is_traced_at(back, line, window)
    == is_as_wanted(assigned, back.turned(), line, opposite(window))

  ringed = assigned.target(line, window)?.from_back else blank
  cell.dots_make_the_cell(back.lines[line][window], ringed)
}
