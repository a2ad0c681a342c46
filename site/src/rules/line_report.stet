// What became of one line of the assignment.
import ./alignment { Alignment }
import ./sheet { CellIndex, LineIndex }
import ./verdict { Verdict }

// A slip that affects many cells, but is one error.
pub type Slip =
  | moved  // The line is higher or lower on the sheet than it should be.
  | backward  // The line was punched from left to right.
  | split(onto: LineIndex, indexes: List<CellIndex>)  // Some cells are on the line beside it.

pub table Slip.verdict(self) -> Verdict {
  :moved       => :slipped
  :backward    => :backward
  :split(_, _) => :slipped
}

// `line` is where it was found on the sheet. Its cells are aligned as if the slips were undone.
pub data LineReport { line: LineIndex, alignment: Alignment, slips: List<Slip> = [] }

pub fn LineReport.errors(self) -> List<Verdict> {
  @slips.map(slip => slip.verdict()) + @alignment.errors()
}

pub fn LineReport.cost(self) -> Int { @slips.sum(slip => slip.verdict().cost) + @alignment.cost }

pub fn total_cost(reports: [LineReport]) -> Int { reports.sum(report => report.cost()) }
