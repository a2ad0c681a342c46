// Compares the front of a sheet with what should be on it.
import ./accounting { is_faithful, names_moves, reads_sheet }
import ./alignment { align }
import ./cell { Cell }
import ./counting { errors_in, fewest_errors, fewest_in_place }
import ./line_report { LineReport, total_cost }
import ./placement
import ./ranking { rank, verdict_cost }
import ./sheet { Sheet, line_count }
import ./sheet_proofs { has_one_skip, is_flawless, is_in_place }
import ./slipped_parts
import ./verdict { Verdict }

part skip_proofs

// There's a report for each wanted line, including those that should be blank.
pub data Debrief { reports: List<LineReport> }

pub fn Debrief.error_count(self) -> Int { @reports.sum(report => report.error_count()) }

pub fn Debrief.count(self, verdict: Verdict) -> Int {
  @reports.sum(report => report.count(verdict))
}

// No line is said to have moved, run backward or partly slipped.
pub spec fn Debrief.has_no_slips(self) -> Bool { @reports.all(report => report.slips.is_empty()) }

pub fn Debrief.new(wanted: [List<Cell>], front: Sheet) -> Debrief {
  require wanted.size == line_count
  claim if has_one_skip(wanted, front) { result.error_count() == 1 and result.count(:skipped) == 1 }

  // Nobody is told that a flawed label is fit to use, or that a perfect one isn't.
  claim (result.error_count() == 0) == is_flawless(wanted, front)

  // Whichever search is believed, every punched cell is there once, and each slip is real.
  claim is_faithful(result.reports, wanted, front)

  // Each line's cells get as few errors as they can, and a slip is never named at the cost of more.
  claim every at, report in result.reports {
    errors_in(report.alignment.steps) == fewest_errors(wanted[at], report.found())
  }

  claim result.error_count() <= fewest_in_place(wanted, front)
  claim if result.has_no_slips() { result.error_count() == fewest_in_place(wanted, front) }

  var reports = compare_in_place(wanted, front)
  proof accounting.whole_lines_account_for(reports, wanted, front)
  proof counting.in_place_has_fewest_errors(reports, wanted, front)
  proof sheet_proofs.one_skip_is_the_only_error(reports, wanted, front)
  proof sheet_proofs.only_a_flawless_sheet_passes(reports, wanted, front)

  placed = placement.find_lines(wanted, front)
  proof accounting.whole_lines_account_for(placed, wanted, front)
  if explains_more(placed, reports) { reports = placed }
  if slipped_parts.find_parts(wanted, front, placed) is some(mended)
      and explains_more(mended, reports) {
    reports = mended
  }

  prove every at, report in reports {
    errors_in(report.alignment.steps) == fewest_errors(wanted[at], report.found())
  } by {
    counting.best_has_fewest_errors(report.alignment, wanted[at], report.found())
  }

  Debrief { reports }
}

fn compare_in_place(wanted: [List<Cell>], front: Sheet) -> List<LineReport> {
  proved require wanted.size == line_count
  claim is_in_place(result, wanted, front) and reads_sheet(result, wanted, front)
  claim names_moves(result, wanted)

  List.filled_by(line_count, line => LineReport {
    line,
    alignment: align(wanted[line], front.lines[line]),
  })
}

// A search is only believed if it names a slip, and that makes for a better account.
fn explains_more(proposed: [LineReport], current: [LineReport]) -> Bool {
  spec errors = current.sum(report => report.error_count())
  claim if result { 0 < proposed.sum(report => report.error_count()) <= errors }
  claim if result { errors > 1 or total_cost(current) > verdict_cost(:skipped) }

  proposed.any(report => not report.slips.is_empty())
    and rank(proposed).is_better_than(rank(current))
}
