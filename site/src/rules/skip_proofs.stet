// Proves that a skip doesn't spoil the rest of its line, on a sheet that has other errors too.
part of debrief

import ./alignment { Step }
import ./cell { blank }
import ./line_proofs { is_perfect, skips_at }
import ./sheet { CellIndex, LineIndex }

pub spec type Skip = left_out | left_blank | passed_over

// The line that a writer would have made with this skip as well. A window that's passed over pushes
// the last one off the sheet.
pub spec fn with_skip(cells: [Cell], skip: Skip, at: Int) -> [Cell] {
  require 0 <= at < cells.size

  match skip {
    :left_out => cells[..at] + cells[at + 1..] + [blank]
    :left_blank => cells[..at] + [blank] + cells[at + 1..]
    :passed_over => cells[..at] + [blank] + cells[at..cells.size - 1]
  }
}

// The line would be no worse without its last window.
pub spec fn has_a_spare_window(wanted: [Cell], cells: [Cell]) -> Bool {
  not cells.is_empty()
    and fewest_errors(wanted, cells[..cells.size - 1]) <= fewest_errors(wanted, cells)
}

// However many faulty cells, strays and skips a sheet has, one more skip adds at most one error.
pub proof fn a_skip_adds_at_most_one_error(
  wanted: [List<Cell>],
  before: Sheet,
  after: Sheet,
  line: LineIndex,
  skip: Skip,
  at: CellIndex,
) {
  require wanted.size == line_count
  require after.lines[line] == with_skip(before.lines[line], skip, at)
  require every other in 0..line_count {
    other == line or after.lines[other] == before.lines[other]
  }

  require skip != :passed_over or has_a_spare_window(wanted[line], before.lines[line])
  claim if Debrief(wanted, before) returns was
      and Debrief(wanted, after) returns now
      and was.has_no_slips() {
    now.error_count() <= was.error_count() + 1
  }

  a_skip_is_one_change(wanted[line], before.lines[line], skip, at)
  sum_differs_at(
    range_list(0, line_count),
    line,
    it => if 0 <= it < line_count { fewest_errors(wanted[it], after.lines[it]) } else { 0 },
    it => if 0 <= it < line_count { fewest_errors(wanted[it], before.lines[it]) } else { 0 },
  )
}

// If a skip is all that's wrong with a line's cells, then they get just that error, whatever is on
// the other lines, and even if the line is found to have moved, run backward or partly slipped.
pub proof fn a_lone_skip_is_one_error(
  wanted: [List<Cell>],
  front: Sheet,
  line: LineIndex,
  at: CellIndex,
) {
  require wanted.size == line_count

  spec report = Debrief(wanted, front).reports[line]

  require skips_at(wanted[line], report.found(), at)
  require not is_perfect(wanted[line], report.found())

  claim errors_in(report.alignment.steps) == 1 and skips_in(report.alignment.steps) == 1

  line_proofs.one_skip_is_one_error(report.alignment, wanted[line], report.found(), at)
}

// Other errors can't hide a skip: a line gets one for each cell with dots that it's short of.
pub proof fn a_short_line_has_skips(wanted: [List<Cell>], front: Sheet, line: LineIndex) {
  require wanted.size == line_count
  claim if Debrief(wanted, front) returns outcome {
    report = outcome.reports[line]
    skips_in(report.alignment.steps) >= with_dots(wanted[line]) - with_dots(report.found())
  } by {
    unmatched_cells_are_skips(Debrief(wanted, front).reports[line].alignment.steps)
  }
}

spec fn skips_in(steps: [Step]) -> Int { steps.count(step => step.verdict() == :skipped) }

spec fn with_dots(cells: [Cell]) -> Int { cells.count(cell => cell != blank) }

proof fn unmatched_cells_are_skips(steps: [Step]) {
  claim skips_in(steps)
    >= with_dots(steps.filter_map(step => step.wanted()))
      - with_dots(steps.filter_map(step => step.found()))

  if not steps.is_empty() { unmatched_cells_are_skips(steps[1..]) }
}

proof fn a_skip_is_one_change(wanted: [Cell], cells: [Cell], skip: Skip, at: Int) {
  require 0 <= at < cells.size and (skip != :passed_over or has_a_spare_window(wanted, cells))
  claim fewest_errors(wanted, with_skip(cells, skip, at)) <= fewest_errors(wanted, cells) + 1

  // Each kind of skip takes out, replaces or puts in one cell.
  (start, rest) = (cells[..at], cells[at + 1..])
  if skip == :left_out {
    one_change_costs_one(wanted, start, [cells[at]], [], rest)  // The rest closes up.
    a_blank_end_is_free(wanted, start + rest)
  }

  if skip == :left_blank {
    one_change_costs_one(wanted, start, [cells[at]], [blank], rest)  // Nothing shifts.
  }

  if skip == :passed_over {
    one_change_costs_one(wanted, start, [], [blank], cells[at..cells.size - 1])
  }
}

proof fn one_change_costs_one(
  wanted: [Cell],
  start: [Cell],
  was: [Cell],
  now: [Cell],
  rest: [Cell],
) {
  require was.size <= 1 and now.size <= 1
  decreases wanted.size + start.size
  claim fewest_errors(wanted, start + now + rest) <= fewest_errors(wanted, start + was + rest) + 1

  if not wanted.is_empty() { one_change_costs_one(wanted[1..], start, was, now, rest) }
  if not start.is_empty() {
    one_change_costs_one(wanted, start[1..], was, now, rest)
    if not wanted.is_empty() {
      one_change_costs_one(wanted[1..], start[1..], was, now, rest)
    }
  }
}

proof fn a_blank_end_is_free(wanted: [Cell], found: [Cell]) {
  claim fewest_errors(wanted, found + [blank]) <= fewest_errors(wanted, found)

  if not wanted.is_empty() { a_blank_end_is_free(wanted[1..], found) }
  if not found.is_empty() {
    a_blank_end_is_free(wanted, found[1..])
    if not wanted.is_empty() { a_blank_end_is_free(wanted[1..], found[1..]) }
  }
}
