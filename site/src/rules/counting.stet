// Proves that the debrief's costs only break ties, so that it counts as few errors as it can.
import ./alignment { Alignment, Step, cost_of, is_best, least_cost }
import ./cell { Cell, blank }
import ./line_report { LineReport }
import ./sheet { Sheet, cells_per_line, line_count }
import ./sheet_proofs { is_in_place }

// The fewest cells that a writer must have changed, left out or put in. Blank windows after the
// text are free. This knows nothing of verdicts or of their costs.
pub spec fn fewest_errors(wanted: [Cell], found: [Cell]) -> Int {
  claim result >= 0

  if found.is_empty() { return wanted.size }
  if wanted.is_empty() {
    return Int(found[0] != blank) + fewest_errors(wanted, found[1..])
  }

  by_pairing = Int(found[0] != wanted[0]) + fewest_errors(wanted[1..], found[1..])
  by_leaving_out = 1 + fewest_errors(wanted[1..], found)
  by_inserting = 1 + fewest_errors(wanted, found[1..])
  min(by_pairing, min(by_leaving_out, by_inserting))
}

// The fewest errors that a sheet can have, if each line is where it should be.
pub spec fn fewest_in_place(wanted: [List<Cell>], front: Sheet) -> Int {
  require wanted.size == line_count

  range_list(0, line_count).sum(line => fewest_errors(wanted[line], front.lines[line]))
}

pub spec fn errors_in(steps: [Step]) -> Int { steps.count(step => step.verdict() != :right) }

// Each error costs this much, and at most a tie-breaker more.
const error_cost = 10_000
const tie_breaker = 4

pub proof fn best_has_fewest_errors(best: Alignment, wanted: [Cell], found: [Cell]) {
  require is_best(best, wanted, found) and found.size <= cells_per_line
  claim errors_in(best.steps) == fewest_errors(wanted, found)

  steps_cost_their_errors(best.steps)
  least_cost_has_fewest_errors(wanted, found)
}

proof fn steps_cost_their_errors(steps: [Step]) {
  spec extra = steps.sum(cost_of) - error_cost * errors_in(steps)
  claim 0 <= extra <= tie_breaker * steps.filter_map(step => step.found()).size

  if not steps.is_empty() { steps_cost_their_errors(steps[1..]) }
}

proof fn least_cost_has_fewest_errors(wanted: [Cell], found: [Cell]) {
  spec extra = least_cost(wanted, found) - error_cost * fewest_errors(wanted, found)
  claim 0 <= extra <= tie_breaker * found.size

  if not wanted.is_empty() { least_cost_has_fewest_errors(wanted[1..], found) }
  if not found.is_empty() { least_cost_has_fewest_errors(wanted, found[1..]) }
  if not wanted.is_empty() and not found.is_empty() {
    least_cost_has_fewest_errors(wanted[1..], found[1..])
  }
}

pub proof fn in_place_has_fewest_errors(reports: [LineReport], wanted: [List<Cell>], front: Sheet) {
  require wanted.size == line_count and is_in_place(reports, wanted, front)
  claim reports.sum(report => report.error_count()) == fewest_in_place(wanted, front)

  prove every line in 0..line_count {
    reports[line].error_count() == fewest_errors(wanted[line], front.lines[line])
  } by {
    best_has_fewest_errors(reports[line].alignment, wanted[line], front.lines[line])
  }
}
