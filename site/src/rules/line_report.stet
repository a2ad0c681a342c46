// What became of one line of the assignment.
import ./alignment { Alignment }
import ./cell { Cell, blank }
import ./ranking { verdict_cost }
import ./sheet { CellIndex, LineIndex, cells_per_line }
import ./verdict { Verdict }

// A slip that affects many cells, but is one error.
pub type Slip =
  | moved     // The line is higher or lower on the sheet than it should be.
  | backward  // The line was punched from left to right.
  // Some cells are on the line beside it.
  | slipped_part(onto: LineIndex, indexes: List<CellIndex>)

pub table Slip.verdict(self) -> Verdict {
  :moved              => :slipped
  :backward           => :backward
  :slipped_part(_, _) => :slipped
}

// The line that this slip took a cell to, if it took that one.
pub spec fn Slip.landing(self, index: CellIndex) -> LineIndex? {
  if self is :slipped_part(onto, indexes) and indexes.has(index) { onto } else { none }
}

// `line` is where it was found on the sheet. Its cells are aligned as if the slips were undone.
pub data LineReport { line: LineIndex, alignment: Alignment, slips: List<Slip> = [] }

// The line of the sheet that this cell was punched on.
pub fn LineReport.line_of(self, index: CellIndex) -> LineIndex {
  claim if @slips.any(slip => slip.landing(index) is not none) {
    @slips.any(slip => slip.landing(index) == result)
  } else {
    result == @line
  }

  for slip in @slips {
    if slip is :slipped_part(onto, indexes) and indexes.has(index) { return onto }
  }

  @line
}

pub spec fn LineReport.is_whole(self) -> Bool {
  every slip in @slips { slip is not :slipped_part(_, _) }
}

pub spec fn LineReport.wanted(self) -> [Cell] { @alignment.steps.filter_map(step => step.wanted()) }

// The cells that were aligned, in the order that they're taken to have been written.
pub spec fn LineReport.found(self) -> [Cell] { @alignment.steps.filter_map(step => step.found()) }

// Where a cell of the line, counted from the reader's left, comes in that order.
pub spec fn LineReport.position_of(self, index: CellIndex) -> CellIndex {
  if @slips.has(:backward) { cells_per_line - 1 - index } else { index }
}

pub spec fn LineReport.is_right_at(self, index: CellIndex) -> Bool {
  steps = @alignment.steps.filter(step => step.found() is not none)
  steps.get(@position_of(index)) is some(step) and step.verdict() == :right
}

pub spec fn LineReport.cell_at(self, index: CellIndex) -> Cell {
  @found().get(@position_of(index)) else blank
}

// The report has dots that it says were punched in this place.
pub spec fn LineReport.has_cell(self, line: LineIndex, index: CellIndex) -> Bool {
  @line_of(index) == line and @cell_at(index) != blank
}

pub fn LineReport.error_count(self) -> Int {
  @slips.size + @alignment.steps.count(step => step.verdict() != :right)
}

pub fn LineReport.count(self, verdict: Verdict) -> Int {
  @slips.count(slip => slip.verdict() == verdict)
    + @alignment.steps.count(step => step.verdict() == verdict)
}

pub fn LineReport.cost(self) -> Int {
  claim result >= 0 and (@slips.is_empty() or result > verdict_cost(:skipped))
  claim result >= @error_count() * verdict_cost(:skipped)

  prove @alignment.cost
    >= @alignment.steps.count(step => step.verdict() != :right) * verdict_cost(:skipped)
  @slips.sum(slip => verdict_cost(slip.verdict())) + @alignment.cost
}

pub spec fn total_cost(reports: [LineReport]) -> Int { reports.sum(report => report.cost()) }
