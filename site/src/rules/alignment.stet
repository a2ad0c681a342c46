// Lines up the cells that a reader finds with the ones that the assignment asks for, so that one
// slip isn't blamed on all the cells after it.
import ./cell { Cell, blank }
import ./counting { errors_in, fewest_errors }
import ./sheet { cells_per_line }
import ./verdict { Verdict, judge }

pub type Step =
  | paired(wanted: Cell, found: Cell)
  | left_out(Cell)  // The writer went on to the next letter without writing this one.
  | inserted(Cell)  // The writer passed over a window, or put an extra cell in it.
  | margin(Cell)    // This window is past the end of the text.

pub fn Step.verdict(self) -> Verdict {
  match self {
    :paired(wanted, found) => judge(wanted, found)
    :left_out(_) => :skipped
    :inserted(found) => if found == blank { :skipped } else { :stray }
    :margin(found) => if found == blank { :right } else { :stray }
  }
}

pub fn Step.wanted(self) -> Cell? {
  match self {
    :paired(wanted, _) | :left_out(wanted) => wanted
    :inserted(_) | :margin(_) => none
  }
}

pub fn Step.found(self) -> Cell? {
  match self {
    :paired(_, found) | :inserted(found) | :margin(found) => found
    :left_out(_) => none
  }
}

pub fn Step.has_dots(self) -> Bool { (@found() else blank) != blank }

pub fn cost_of(step: Step) -> Int { step.verdict().cost }

pub data Alignment { steps: List<Step> = [], cost: Int = 0 } where cost >= 0

fn Alignment.preceded_by(self, step: Step) -> Alignment {
  Alignment { steps: [step] + @steps, cost: cost_of(step) + @cost }
}

fn Alignment.error_count(self) -> Int { @steps.count(step => step.verdict() != :right) }

// The skips after the last punched cell, which are still to be written.
pub fn Alignment.unwritten(self) -> Int {
  last_written = @steps.find_last_where(step => step.has_dots()) else -1
  @steps[last_written + 1..].count(step => step.verdict() == :skipped)
}

// Apart from these unwritten cells, an account with this cost has at most one slip, and that's no
// less likely than a slipped row.
pub fn is_one_slip(cost: Int, unwritten: Int) -> Bool {
  cost - unwritten * Verdict.skipped.cost <= Verdict.slipped.cost
}

fn Alignment.is_one_slip(self) -> Bool { is_one_slip(@cost, @unwritten()) }

// The least cost of any way to line the cells up, found by trying them all.
pub spec fn least_cost(wanted: [Cell], found: [Cell]) -> Int {
  claim result >= 0

  if wanted.is_empty() and found.is_empty() { return 0 }
  if wanted.is_empty() {
    return cost_of(:margin(found[0])) + least_cost(wanted, found[1..])
  }

  by_leaving_out = cost_of(:left_out(wanted[0])) + least_cost(wanted[1..], found)
  if found.is_empty() { return by_leaving_out }
  by_pairing = cost_of(:paired(wanted[0], found[0])) + least_cost(wanted[1..], found[1..])
  by_inserting = cost_of(:inserted(found[0])) + least_cost(wanted, found[1..])
  min(by_pairing, min(by_leaving_out, by_inserting))
}

// The steps have every cell of both lines once and in order.
spec fn lines_up(alignment: Alignment, wanted: [Cell], found: [Cell]) -> Bool {
  alignment.steps.filter_map(step => step.wanted()) == wanted
    and alignment.steps.filter_map(step => step.found()) == found
    and alignment.cost == alignment.steps.sum(cost_of)
}

spec fn is_cheapest(alignment: Alignment, wanted: [Cell], found: [Cell]) -> Bool {
  lines_up(alignment, wanted, found) and alignment.cost == least_cost(wanted, found)
}

// No other steps would cost less, or else these have one slip, and as few errors as there can be.
pub spec fn is_best(alignment: Alignment, wanted: [Cell], found: [Cell]) -> Bool {
  lines_up(alignment, wanted, found)
    and (alignment.cost == least_cost(wanted, found)
      or (alignment.is_one_slip()
        and least_cost(wanted, found) > Verdict.slipped.cost
        and 0 < errors_in(alignment.steps) == fewest_errors(wanted, found)))
}

pub fn align(wanted: [Cell], found: [Cell]) -> Alignment {
  require found.size <= cells_per_line
  claim is_best(result, wanted, found)

  least = row_for(wanted, found)[0]
  if least.is_one_slip() { return least }

  // On an unfinished line, a faulty cell can also pass for a later letter, with all those before it
  // left out. That's no more errors, but it's several slips in place of one.
  straight = window_by_window(wanted, found)
  proof counting.best_has_fewest_errors(least, wanted, found)
  if straight.is_one_slip() and straight.error_count() == least.error_count() {
    straight
  } else {
    least
  }
}

// Takes each window to hold the cell that belongs in it.
fn window_by_window(wanted: [Cell], found: [Cell]) -> Alignment {
  claim lines_up(result, wanted, found)

  if wanted.is_empty() or found.is_empty() { return row_for(wanted, found)[0] }
  window_by_window(wanted[1..], found[1..]).preceded_by(:paired(wanted[0], found[0]))
}

// This is the usual table for an edit distance, filled in from the ends of the lines. An entry
// `row[from]` is the cheapest alignment with `found[from..]`.
fn row_for(wanted: [Cell], found: [Cell]) -> List<Alignment> {
  claim result.size == found.size + 1
  claim every from in 0..=found.size { is_cheapest(result[from], wanted, found[from..]) }

  var row = List.filled(found.size + 1, Alignment {})
  if wanted.is_empty() {
    for at in reverse 0..found.size { row[at] = row[at + 1].preceded_by(:margin(found[at])) }
    return row
  }

  below = row_for(wanted[1..], found)
  row[found.size] = below[found.size].preceded_by(:left_out(wanted[0]))
  for at in reverse 0..found.size {
    row[at] = cheapest(wanted, found[at..], below[at + 1], below[at], row[at + 1])
  }

  row
}

// Chooses the first step, given the best way to go on after each kind. A tie goes to pairing, so
// that a letter whose window was left blank is shown in that window.
fn cheapest(
  wanted: [Cell],
  found: [Cell],
  after_pair: Alignment,
  after_omission: Alignment,
  after_insertion: Alignment,
) -> Alignment {
  proved require not wanted.is_empty() and not found.is_empty()
  proved require is_cheapest(after_pair, wanted[1..], found[1..])
  proved require is_cheapest(after_omission, wanted[1..], found)
  proved require is_cheapest(after_insertion, wanted, found[1..])
  claim is_cheapest(result, wanted, found)

  (pair, omission, insertion) =
    (Step.paired(wanted[0], found[0]), Step.left_out(wanted[0]), Step.inserted(found[0]))
  by_pairing = cost_of(pair) + after_pair.cost
  by_leaving_out = cost_of(omission) + after_omission.cost
  by_inserting = cost_of(insertion) + after_insertion.cost
  if by_pairing <= min(by_leaving_out, by_inserting) { return after_pair.preceded_by(pair) }
  if by_leaving_out <= by_inserting { return after_omission.preceded_by(omission) }
  after_insertion.preceded_by(insertion)
}
