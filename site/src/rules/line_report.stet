// What became of one line of the assignment.
import ./alignment { Alignment }
import ./sheet { CellIndex, LineIndex }
import ./verdict { Verdict }

// A slip that affects many cells, but is one error.
pub type Slip =
  | moved  // The line is higher or lower on the sheet than it should be.
  | backward  // The line was punched from left to right.
  | split(onto: LineIndex, indexes: List<CellIndex>)  // Some cells are on the line beside it.

pub table Slip.verdict(self) -> Verdict {
  :moved       => :slipped
  :backward    => :backward
  :split(_, _) => :slipped
}

// `line` is where it was found on the sheet. Its cells are aligned as if the slips were undone.
pub data LineReport { line: LineIndex, alignment: Alignment, slips: List<Slip> = [] }

// The line of the sheet that this cell was punched on.
pub fn LineReport.line_of(self, index: CellIndex) -> LineIndex {
  for slip in @slips {
    if slip is :split(onto, indexes) and indexes.has(index) { return onto }
  }

  @line
}

pub fn LineReport.error_count(self) -> Int {
  @slips.size + @alignment.steps.count(step => step.verdict() != :right)
}

pub fn LineReport.count(self, verdict: Verdict) -> Int {
  @slips.count(slip => slip.verdict() == verdict)
    + @alignment.steps.count(step => step.verdict() == verdict)
}

pub fn LineReport.cost(self) -> Int {
  claim result >= 0 and (@slips.is_empty() or result > Verdict.skipped.cost)

  @slips.sum(slip => slip.verdict().cost) + @alignment.cost
}

pub fn total_cost(reports: [LineReport]) -> Int { reports.sum(report => report.cost()) }
