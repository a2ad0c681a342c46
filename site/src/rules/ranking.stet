// The rule for which account to believe, where a line or a sheet can be explained in several ways.
// Each of these decides only if those before it are tied:
//
// 1. The account with fewer errors.
// 2. The one with the likelier `Story`.
// 3. The one whose errors are of likelier kinds, and so cost less by `verdict_cost`.
// 4. Among ways to place the label's lines, the one with the least `disorder`.
//
// A `Rank` holds the first three. What's still tied goes to the account that was found first.
import ./alignment { Alignment }
import ./cell { Cell }
import ./line_report { LineReport, Slip, total_cost }
import ./sheet { LineIndex }
import ./verdict { Verdict }

pub data Rank { errors: Int, story: Story, cost: Int }

// The lesser is believed.
pub fn Rank.order(self) -> (Int, Int, Int) { (@errors, Int(@story), @cost) }

pub fn Rank.is_better_than(self, other: Rank) -> Bool { @order() < other.order() }

// What an account says that the writer did, with the likeliest first.
pub type Story = slipped_once_and_stopped | slipped_once_and_left_lines_unfinished | other

// Apart from some cells that are still to be written, there's at most one error, of a likely kind.
fn is_one_slip(errors: Int, unwritten: Int, are_likely: Bool) -> Bool {
  errors - unwritten <= 1 and are_likely
}

// These errors come of losing one's place or direction. The others are dots that are just wrong.
pub table is_likely(kind: Verdict) -> Bool {
  :right or :skipped or :mirrored or :backward or :slipped => true
  :stray or :missing or :wrong                             => false
}

// `align` looks for the least cost, so that has to agree with the rule above. Every error costs
// about the same, so that the cheapest account has the fewest, as counting.stet proves. The
// order of the small differences matters too, and the claims on `Score` say how.
pub table verdict_cost(kind: Verdict) -> Int {
  :right                 => 0
  :skipped               => 10_000
  :mirrored or :backward => 10_001
  :slipped               => 10_002
  :stray or :missing     => 10_003
  :wrong                 => 10_004
}

// What's weighed of one line. `unwritten` counts the cells after its last punched one.
pub type Score { errors: Int, are_likely: Bool, cost: Int, unwritten: Int, is_begun: Bool }
  where errors >= 0 and unwritten >= 0
  // The costs agree with the stories: no error costs less than a skip, and an unlikely one costs
  // more than a slipped row.
  claim @cost >= @errors * verdict_cost(:skipped)
  claim @are_likely or @cost > verdict_cost(:slipped)

pub fn Score.new(report: LineReport) -> Score {
  Score {
    errors: report.error_count(),
    are_likely: report.slips.all(slip => is_likely(slip.verdict()))
      and report.alignment.steps.all(step => is_likely(step.verdict())),
    cost: report.cost(),
    unwritten: report.alignment.unwritten(),
    is_begun: report.alignment.steps.any(step => step.has_dots()),
  }
}

// Weighs a line's cells alone, so it doesn't matter which line they're on.
pub fn Score.of_cells(alignment: Alignment) -> Score { Score(LineReport { line: 0, alignment }) }

pub fn Score.with_slip(self, slip: Slip) -> Score {
  Score {
    ..self,
    errors: @errors + 1,
    are_likely: @are_likely and is_likely(slip.verdict()),
    cost: @cost + verdict_cost(slip.verdict()),
  }
}

pub fn Score.is_one_slip(self) -> Bool { is_one_slip(@errors, @unwritten, @are_likely) }

// The lines are in the label's order.
pub fn Rank.new(lines: [Score]) -> Rank {
  claim result.errors == lines.sum(line => line.errors)
  claim result.cost == lines.sum(line => line.cost)
  claim result.story == :slipped_once_and_stopped or result.cost > verdict_cost(:skipped)

  prove lines.sum(line => line.cost) >= lines.sum(line => line.errors) * verdict_cost(:skipped)
  (errors, are_likely) = (lines.sum(line => line.errors), lines.all(line => line.are_likely))
  last_begun = lines.find_last_where(line => line.is_begun) else 0
  after_stopping = lines[last_begun..].sum(line => line.unwritten)
  story: Story = if is_one_slip(errors, after_stopping, are_likely) {
    :slipped_once_and_stopped
  } else if is_one_slip(errors, lines.sum(line => line.unwritten), are_likely) {
    :slipped_once_and_left_lines_unfinished
  } else {
    :other
  }

  Rank { errors, story, cost: lines.sum(line => line.cost) }
}

pub fn rank(reports: [LineReport]) -> Rank {
  claim result.errors == reports.sum(report => report.error_count())
  claim result.cost == total_cost(reports)
  claim result.story == :slipped_once_and_stopped or result.cost > verdict_cost(:skipped)

  Rank(reports.map(report => Score(report)))
}

// How many of the label's lines are above the one before, if they're on these lines of the sheet.
// An unwritten line costs the same on any blank one, so this puts it where the writer would go on.
pub fn disorder(wanted: [List<Cell>], placement: [LineIndex]) -> Int {
  var count = 0
  for index in 1..placement.size {
    if not wanted[index].is_empty() and placement[index] < placement[index - 1] { count += 1 }
  }

  count
}
