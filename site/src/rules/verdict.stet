// What went wrong in one cell.
import ./cell { Cell, blank, is_a_row_below }

// How these are weighed against each other is in ranking.stet.
pub table Verdict | title: Str {
  right           | "Right"
  mirrored        | "Mirrored cell"
  slipped         | "Slipped row"
  skipped         | "Skipped cell"
  stray           | "Stray dots"
  missing         | "Missing dots"
  wrong           | "Wrong cell"
  backward        | "Backward line"
}

// The whole shape is a row too high or too low, or else all the dots that differ are.
spec fn has_slipped(wanted: Cell, found: Cell) -> Bool {
  (lost, extra) = (wanted.without(found), found.without(wanted))
  is_a_row_below(found, wanted)
    or is_a_row_below(wanted, found)
    or is_a_row_below(extra, lost)
    or is_a_row_below(lost, extra)
}

pub fn judge(wanted: Cell, found: Cell) -> Verdict {
  claim (result == :right) == (found == wanted)
  claim (result == :skipped) == (found == blank and wanted != blank)
  claim (result == :mirrored) == (found != wanted and found == wanted.mirrored())
  claim (result == :stray) == (found != wanted and wanted.without(found) == blank)
  claim (result == :missing)
    == (found != wanted and found != blank and found.without(wanted) == blank)
  claim (result == :slipped) == (found != wanted and has_slipped(wanted, found))

  // Only a line can be backward, so any other cell is called wrong.
  claim result != :backward

  (lost, extra) = (wanted.without(found), found.without(wanted))
  if found == wanted { return :right }
  if found == blank { return :skipped }
  if found == wanted.mirrored() { return :mirrored }
  if lost == blank { return :stray }
  if extra == blank { return :missing }

  // Either the whole shape slipped, or just the dots that differ did.
  if are_a_row_apart(wanted, found) or are_a_row_apart(lost, extra) { :slipped } else { :wrong }
}

fn are_a_row_apart(a: Cell, b: Cell) -> Bool { a.lowered() == b or b.lowered() == a }
