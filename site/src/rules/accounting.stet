// What it means for a debrief to be true to the sheet, however its lines were found.
import ./alignment { is_best }
import ./cell { Cell, blank }
import ./line_report { LineReport }
import ./sheet { CellIndex, LineIndex, Sheet, cells_per_line, line_count }

pub spec fn is_faithful(reports: [LineReport], wanted: [List<Cell>], front: Sheet) -> Bool {
  accounts_for(reports, wanted, front)
    and names_moves(reports, wanted)
    and every report in reports { has_real_parts(report) }
}

// Each wanted line has its own line of the sheet, and the best alignment with the cells found for
// it. Those are cells that were really punched, and each punched cell is in just one report.
pub spec fn accounts_for(reports: [LineReport], wanted: [List<Cell>], front: Sheet) -> Bool {
  wanted.size == line_count
    and has_each_line_once(reports)
    and (every at, report in reports { is_best(report.alignment, wanted[at], report.found()) })
    and has_each_cell_once(reports, front)
}

pub spec fn has_each_cell_once(reports: [LineReport], front: Sheet) -> Bool {
  (every report in reports { is_true_to(report, front) }) and every line in 0..line_count {
    every index in 0..cells_per_line {
      front.lines[line][index] == blank
        or reports.count(report => report.has_cell(line, index)) == 1
    }
  }
}

pub spec fn has_each_line_once(reports: [LineReport]) -> Bool {
  reports.size == line_count and every later in 0..line_count {
    every earlier in 0..later { reports[earlier].line != reports[later].line }
  }
}

// Each cell that the report has dots in is on the sheet, just where it says.
pub spec fn is_true_to(report: LineReport, front: Sheet) -> Bool {
  report.found().size == cells_per_line and every index in 0..cells_per_line {
    report.cell_at(index) == blank
      or report.cell_at(index) == front.lines[report.line_of(index)][index]
  }
}

// A line is called moved, once, just when it's out of place and doesn't follow the written line
// above it at the right distance.
pub spec fn names_moves(reports: [LineReport], wanted: [List<Cell>]) -> Bool {
  reports.size == line_count and wanted.size == line_count and every at in 0..line_count {
    reports[at].slips.count_of(:moved) == Int(is_new_drift(drifts(reports, wanted), at))
  }
}

// How far each wanted line is from its place, or none if there's nothing to go by.
pub spec fn drifts(reports: [LineReport], wanted: [List<Cell>]) -> [Int?] {
  require reports.size == line_count and wanted.size == line_count

  range_list(0, line_count).map(at => {
    is_written = not wanted[at].is_empty() and reports[at].found().any(cell => cell != blank)
    if is_written { some(reports[at].line - at) } else { none }
  })
}

pub spec fn is_new_drift(drifts: [Int?], at: Int) -> Bool {
  require 0 <= at < drifts.size

  drifts[at] is some(drift) and drift != 0 and drift != last_drift(drifts[..at])
}

pub spec fn last_drift(drifts: [Int?]) -> Int {
  if drifts.is_empty() { return 0 }
  drifts[drifts.size - 1] else last_drift(drifts[..drifts.size - 1])
}

// A part that's called slipped was punched on the line just above or below, and has a right cell.
pub spec fn has_real_parts(report: LineReport) -> Bool {
  every slip in report.slips {
    if slip is :slipped_part(onto, indexes) {
      (onto == report.line - 1 or onto == report.line + 1)
        and (every index in indexes { report.has_cell(onto, index) })
        and any index in indexes { report.is_right_at(index) }
    }
  }
}

// The report aligns the whole of its line of this sheet, in the direction that it says.
pub spec fn reads_line(report: LineReport, wanted: [Cell], side: Sheet) -> Bool {
  is_best(report.alignment, wanted, report.found())
    and report.found().size == cells_per_line
    and every index in 0..cells_per_line { report.cell_at(index) == side.lines[report.line][index] }
}

pub spec fn reads_sheet(reports: [LineReport], wanted: [List<Cell>], side: Sheet) -> Bool {
  wanted.size == line_count
    and has_each_line_once(reports)
    and every at, report in reports { reads_line(report, wanted[at], side) }
}

pub proof fn whole_lines_account_for(reports: [LineReport], wanted: [List<Cell>], front: Sheet) {
  require reads_sheet(reports, wanted, front)
  require every report in reports { report.is_whole() }
  claim accounts_for(reports, wanted, front)

  prove every report in reports {
    every index in 0..cells_per_line { report.line_of(index) == report.line }
  }

  prove every line in 0..line_count {
    every index in 0..cells_per_line {
      if front.lines[line][index] != blank {
        reports.count(report => report.has_cell(line, index)) == 1
      }
    }
  } by {
    each_line_has_a_report(reports, line)
  }
}

pub proof fn each_line_has_a_report(reports: [LineReport], line: LineIndex) {
  require has_each_line_once(reports)
  claim reports.count(report => report.line == line) == 1

  prove reports == [reports[0], reports[1], reports[2], reports[3], reports[4], reports[5]]
}
