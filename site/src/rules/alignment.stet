// Lines up the cells that a reader finds with the ones that the assignment asks for, so that one
// slip isn't blamed on all the cells after it.
import ./cell { Cell, blank }
import ./counting { errors_in, fewest_errors }
import ./ranking { Rank, Score, verdict_cost }
import ./sheet { cells_per_line }
import ./verdict { Verdict, judge }

pub type Step =
  | paired(wanted: Cell, found: Cell)
  | left_out(Cell)  // The writer went on to the next letter without writing this one.
  | inserted(Cell)  // The writer passed over a window, or put an extra cell in it.
  | margin(Cell)    // This window is past the end of the text.

pub fn Step.verdict(self) -> Verdict {
  match self {
    :paired(wanted, found) => judge(wanted, found)
    :left_out(_) => :skipped
    :inserted(found) => if found == blank { :skipped } else { :stray }
    :margin(found) => if found == blank { :right } else { :stray }
  }
}

pub fn Step.wanted(self) -> Cell? {
  match self {
    :paired(wanted, _) | :left_out(wanted) => wanted
    :inserted(_) | :margin(_) => none
  }
}

pub fn Step.found(self) -> Cell? {
  match self {
    :paired(_, found) | :inserted(found) | :margin(found) => found
    :left_out(_) => none
  }
}

pub fn Step.has_dots(self) -> Bool { (@found() else blank) != blank }

pub fn cost_of(step: Step) -> Int { verdict_cost(step.verdict()) }

pub type Alignment { pub readonly steps: List<Step> = [], pub readonly cost: Int = 0 }
  where cost >= 0
  claim @cost == @steps.sum(cost_of)

fn Alignment.preceded_by(self, step: Step) -> Alignment {
  Alignment { steps: [step] + @steps, cost: cost_of(step) + @cost }
}

// The skips after the last punched cell, which are still to be written.
pub fn Alignment.unwritten(self) -> Int {
  last_written = @steps.find_last_where(step => step.has_dots()) else -1
  @steps[last_written + 1..].count(step => step.verdict() == :skipped)
}

// The least cost of any way to line the cells up, found by trying them all.
pub spec fn least_cost(wanted: [Cell], found: [Cell]) -> Int {
  claim result >= 0

  if wanted.is_empty() and found.is_empty() { return 0 }
  if wanted.is_empty() {
    return cost_of(:margin(found[0])) + least_cost(wanted, found[1..])
  }

  by_leaving_out = cost_of(:left_out(wanted[0])) + least_cost(wanted[1..], found)
  if found.is_empty() { return by_leaving_out }
  by_pairing = cost_of(:paired(wanted[0], found[0])) + least_cost(wanted[1..], found[1..])
  by_inserting = cost_of(:inserted(found[0])) + least_cost(wanted, found[1..])
  min(by_pairing, min(by_leaving_out, by_inserting))
}

// The steps have every cell of both lines once and in order.
spec fn lines_up(alignment: Alignment, wanted: [Cell], found: [Cell]) -> Bool {
  alignment.steps.filter_map(step => step.wanted()) == wanted
    and alignment.steps.filter_map(step => step.found()) == found
    and alignment.cost == alignment.steps.sum(cost_of)
}

spec fn is_cheapest(alignment: Alignment, wanted: [Cell], found: [Cell]) -> Bool {
  lines_up(alignment, wanted, found) and alignment.cost == least_cost(wanted, found)
}

// No other steps would cost less, or else these have one slip, and as few errors as there can be.
pub spec fn is_best(alignment: Alignment, wanted: [Cell], found: [Cell]) -> Bool {
  lines_up(alignment, wanted, found)
    and (alignment.cost == least_cost(wanted, found)
      or (Score.of_cells(alignment).is_one_slip()
        and least_cost(wanted, found) > verdict_cost(:slipped)
        and 0 < errors_in(alignment.steps) == fewest_errors(wanted, found)))
}

pub fn align(wanted: [Cell], found: [Cell]) -> Alignment {
  require found.size <= cells_per_line
  claim is_best(result, wanted, found)

  // Only a likelier story can outrank the cheapest alignment.
  least = cheapest(least_costs(wanted, found), wanted, found, 0)
  score = Score.of_cells(least)
  if score.is_one_slip() { return least }

  // On an unfinished line, a faulty cell can also pass for a later letter, with all those before it
  // left out. That's no more errors, but it's several slips in place of one.
  straight = window_by_window(wanted, found)
  proof counting.best_has_fewest_errors(least, wanted, found)
  if Rank([Score.of_cells(straight)]).is_better_than(Rank([score])) { straight } else { least }
}

// Takes each window to hold the cell that belongs in it.
fn window_by_window(wanted: [Cell], found: [Cell]) -> Alignment {
  claim lines_up(result, wanted, found)
  claim result.cost >= least_cost(wanted, found)
  claim errors_in(result.steps) >= fewest_errors(wanted, found)
  claim if wanted.is_empty() or found.is_empty() { is_cheapest(result, wanted, found) }

  if wanted.is_empty() and found.is_empty() { return Alignment {} }
  if wanted.is_empty() {
    return window_by_window([], found[1..]).preceded_by(:margin(found[0]))
  }

  if found.is_empty() {
    return window_by_window(wanted[1..], []).preceded_by(:left_out(wanted[0]))
  }

  window_by_window(wanted[1..], found[1..]).preceded_by(:paired(wanted[0], found[0]))
}

// `costs[at][from]` is the least cost of lining `wanted[at..]` up with `found[from..]`.
spec fn are_least_costs(costs: [List<Int>], wanted: [Cell], found: [Cell]) -> Bool {
  costs.size == wanted.size + 1 and every at, row in costs { is_row_for(row, wanted[at..], found) }
}

spec fn is_row_for(row: [Int], wanted: [Cell], found: [Cell]) -> Bool {
  row.size == found.size + 1
    and every from, cost in row { cost == least_cost(wanted, found[from..]) }
}

// This is the usual table for an edit distance, filled in from the ends of the lines.
fn least_costs(wanted: [Cell], found: [Cell]) -> List<List<Int>> {
  claim are_least_costs(result, wanted, found)

  var row = List.filled(found.size + 1, 0)
  if wanted.is_empty() {
    for at in reverse 0..found.size { row[at] = cost_of(:margin(found[at])) + row[at + 1] }
    return [row]
  }

  var costs = least_costs(wanted[1..], found)
  below = costs[0]
  omission_cost = cost_of(:left_out(wanted[0]))
  row[found.size] = omission_cost + below[found.size]
  for at in reverse 0..found.size {
    invariant every from in at..=found.size { row[from] == least_cost(wanted, found[from..]) }

    by_pairing = cost_of(:paired(wanted[0], found[at])) + below[at + 1]
    by_leaving_out = omission_cost + below[at]
    by_inserting = cost_of(:inserted(found[at])) + row[at + 1]
    row[at] = min(by_pairing, min(by_leaving_out, by_inserting))
  }

  costs.insert(0, row)
  costs
}

// Follows the table from the window `from`. A tie goes to pairing, so that a letter whose window
// was left blank is shown in that window.
fn cheapest(costs: [List<Int>], wanted: [Cell], found: [Cell], from: Int) -> Alignment {
  proved require are_least_costs(costs, wanted, found) and 0 <= from <= found.size
  claim is_cheapest(result, wanted, found[from..])

  if wanted.is_empty() or from == found.size { return window_by_window(wanted, found[from..]) }
  (pair, omission) = (Step.paired(wanted[0], found[from]), Step.left_out(wanted[0]))
  if cost_of(pair) + costs[1][from + 1] == costs[0][from] {
    cheapest(costs[1..], wanted[1..], found, from + 1).preceded_by(pair)
  } else if cost_of(omission) + costs[1][from] == costs[0][from] {
    cheapest(costs[1..], wanted[1..], found, from).preceded_by(omission)
  } else {
    cheapest(costs, wanted, found, from + 1).preceded_by(:inserted(found[from]))
  }
}
