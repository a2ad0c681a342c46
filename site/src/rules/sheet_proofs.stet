// Carries what's proved about one line over to a whole sheet.
import ./alignment { is_best }
import ./cell { Cell }
import ./line_proofs { is_perfect, skips_at }
import ./line_report { LineReport, total_cost }
import ./ranking { verdict_cost }
import ./sheet { Sheet, cells_per_line, line_count }

pub spec fn is_flawless(wanted: [List<Cell>], front: Sheet) -> Bool {
  every line in 0..line_count { is_perfect(wanted[line], front.lines[line]) }
}

// One line has a skip, and that's the only line that isn't perfect.
pub spec fn has_one_skip(wanted: [List<Cell>], front: Sheet) -> Bool {
  any line in 0..line_count {
    (any at in 0..cells_per_line { skips_at(wanted[line], front.lines[line], at) })
      and every other in 0..line_count {
        is_perfect(wanted[other], front.lines[other]) == (other != line)
      }
  }
}

// Each wanted line is aligned with the line of the sheet that it should be on.
pub spec fn is_in_place(reports: [LineReport], wanted: [List<Cell>], front: Sheet) -> Bool {
  reports.size == line_count and every line in 0..line_count {
    reports[line].slips.is_empty()
      and is_best(reports[line].alignment, wanted[line], front.lines[line])
  }
}

pub proof fn only_a_flawless_sheet_passes(
  reports: [LineReport],
  wanted: [List<Cell>],
  front: Sheet,
) {
  require wanted.size == line_count and is_in_place(reports, wanted, front)
  claim (reports.sum(report => report.error_count()) == 0) == is_flawless(wanted, front)
  claim if is_flawless(wanted, front) { total_cost(reports) == 0 }

  only_perfect_lines_pass(reports, wanted, front)
}

pub proof fn one_skip_is_the_only_error(reports: [LineReport], wanted: [List<Cell>], front: Sheet) {
  require wanted.size == line_count and is_in_place(reports, wanted, front)
  claim if has_one_skip(wanted, front) {
    reports.sum(report => report.error_count()) == 1
      and reports.sum(report => report.count(:skipped)) == 1
      and total_cost(reports) == verdict_cost(:skipped)
  }

  only_perfect_lines_pass(reports, wanted, front)
  prove every line in 0..line_count {
    every at in 0..cells_per_line {
      if skips_at(wanted[line], front.lines[line], at)
          and not is_perfect(wanted[line], front.lines[line]) {
        reports[line].error_count() == 1
          and reports[line].count(:skipped) == 1
          and reports[line].cost() == verdict_cost(:skipped)
      }
    }
  } by {
    line_proofs.one_skip_is_one_error(reports[line].alignment, wanted[line], front.lines[line], at)
  }

  prove reports == [reports[0], reports[1], reports[2], reports[3], reports[4], reports[5]]
  prove total_cost(reports)
    == reports[0].cost()
      + reports[1].cost()
      + reports[2].cost()
      + reports[3].cost()
      + reports[4].cost()
      + reports[5].cost()
  prove every line in 0..line_count {
    if has_one_skip(wanted, front) {
      reports[line].cost() == reports[line].error_count() * verdict_cost(:skipped)
    }
  }
}

proof fn only_perfect_lines_pass(reports: [LineReport], wanted: [List<Cell>], front: Sheet) {
  require wanted.size == line_count and is_in_place(reports, wanted, front)
  claim every line in 0..line_count {
    0 <= reports[line].count(:skipped) <= reports[line].error_count()
      and (reports[line].error_count() == 0) == is_perfect(wanted[line], front.lines[line])
      and (reports[line].cost() == 0) == is_perfect(wanted[line], front.lines[line])
  } by {
    line_proofs.only_a_perfect_line_passes(reports[line].alignment, wanted[line], front.lines[line])
  }
}
