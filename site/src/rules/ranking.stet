// Decides which of several accounts of a sheet to believe.
import ./alignment { is_one_slip }
import ./line_report { LineReport, Slip, total_cost }
import ./verdict { Verdict }

// What's weighed of one line's report. `unwritten` counts the cells after its last punched one.
pub data Score { errors: Int, cost: Int, unwritten: Int, is_begun: Bool } where unwritten >= 0

pub fn Score.new(report: LineReport) -> Score {
  Score {
    errors: report.error_count(),
    cost: report.cost(),
    unwritten: report.alignment.unwritten(),
    is_begun: report.alignment.steps.any(step => step.has_dots()),
  }
}

pub fn Score.with_slip(self, slip: Slip) -> Score {
  Score { ..self, errors: @errors + 1, cost: @cost + slip.verdict().cost }
}

// What an account says that the writer did, with the likeliest first.
type Story = slipped_once_and_stopped | slipped_once_and_left_lines_unfinished | other

// The lesser is believed.
pub data Rank { errors: Int, story: Int, cost: Int }
pub Rank is Ordered

// The lines are in the label's order.
pub fn Rank.new(lines: [Score]) -> Rank {
  cost = lines.sum(line => line.cost)
  last_begun = lines.find_last_where(line => line.is_begun) else 0
  story: Story = if is_one_slip(cost, lines[last_begun..].sum(line => line.unwritten)) {
    :slipped_once_and_stopped
  } else if is_one_slip(cost, lines.sum(line => line.unwritten)) {
    :slipped_once_and_left_lines_unfinished
  } else {
    :other
  }

  Rank { errors: lines.sum(line => line.errors), story: Int(story), cost }
}

pub fn rank(reports: [LineReport]) -> Rank {
  claim result.errors == reports.sum(report => report.error_count())
  claim result.cost == total_cost(reports)
  claim result.story >= 0 and (result.story == 0 or result.cost > Verdict.skipped.cost)

  Rank(reports.map(report => Score(report)))
}
