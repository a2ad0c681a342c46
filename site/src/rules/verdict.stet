// What went wrong in one cell.
import ./cell { Cell, blank, is_a_row_below }

// Every error costs about the same, so the cheapest account of a sheet has the fewest errors. The
// small differences break ties in favor of the likelier slip.
pub table Verdict | cost: Int | title: Str {
  right           | 0         | "Right"
  mirrored        | 10_001    | "Mirrored cell"
  slipped         | 10_002    | "Slipped row"
  skipped         | 10_000    | "Skipped cell"
  stray           | 10_003    | "Stray dots"
  missing         | 10_003    | "Missing dots"
  wrong           | 10_004    | "Wrong cell"
  backward        | 10_001    | "Backward line"
}

// The whole shape is a row too high or too low, or else all the dots that differ are.
spec fn has_slipped(wanted: Cell, found: Cell) -> Bool {
  (lost, extra) = (wanted.without(found), found.without(wanted))
  is_a_row_below(found, wanted)
    or is_a_row_below(wanted, found)
    or is_a_row_below(extra, lost)
    or is_a_row_below(lost, extra)
}

pub fn judge(wanted: Cell, found: Cell) -> Verdict {
  claim (result == :right) == (found == wanted)
  claim (result == :skipped) == (found == blank and wanted != blank)
  claim (result == :mirrored) == (found != wanted and found == wanted.mirrored())
  claim (result == :stray) == (found != wanted and wanted.without(found) == blank)
  claim (result == :missing)
    == (found != wanted and found != blank and found.without(wanted) == blank)
  claim (result == :slipped) == (found != wanted and has_slipped(wanted, found))

  // Only a line can be backward, so any other cell is called wrong.
  claim result != :backward

  (lost, extra) = (wanted.without(found), found.without(wanted))
  if found == wanted { return :right }
  if found == blank { return :skipped }
  if found == wanted.mirrored() { return :mirrored }
  if lost == blank { return :stray }
  if extra == blank { return :missing }

  // Either the whole shape slipped, or just the dots that differ did.
  if are_a_row_apart(wanted, found) or are_a_row_apart(lost, extra) { :slipped } else { :wrong }
}

fn are_a_row_apart(a: Cell, b: Cell) -> Bool { a.lowered() == b or b.lowered() == a }
