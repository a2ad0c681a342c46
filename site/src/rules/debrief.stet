// Compares the front of a sheet with what should be on it.
import ./alignment { align }
import ./cell { Cell }
import ./line_report { LineReport, total_cost }
import ./placement
import ./sheet { Sheet, line_count }
import ./split_lines
import ./verdict { Verdict }

// There's a report for each wanted line, including those that should be blank.
pub data Debrief { reports: List<LineReport> }

pub fn Debrief.errors(self) -> List<Verdict> { @reports.flat_map(report => report.errors()) }

pub fn Debrief.new(wanted: [List<Cell>], front: Sheet) -> Debrief {
  require wanted.size == line_count

  var reports = compare_in_place(wanted, front)
  placed = placement.find_lines(wanted, front)
  if explains_more(placed, reports) { reports = placed }
  if split_lines.rejoin(wanted, front) is some(rejoined) and explains_more(rejoined, reports) {
    reports = rejoined
  }

  Debrief { reports }
}

fn compare_in_place(wanted: [List<Cell>], front: Sheet) -> List<LineReport> {
  List.filled_by(line_count, line => LineReport {
    line,
    alignment: align(wanted[line], front.lines[line]),
  })
}

// A search is only believed if it names a slip, and that makes for a cheaper account.
fn explains_more(proposed: [LineReport], current: [LineReport]) -> Bool {
  proposed.any(report => not report.slips.is_empty()) and total_cost(proposed) < total_cost(current)
}
