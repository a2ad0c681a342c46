// Lines up the cells that a reader finds with the ones that the assignment asks for, so that one
// slip isn't blamed on all the cells after it.
import ./cell { Cell, blank }
import ./verdict { Verdict, judge }

pub type Step =
  | paired(wanted: Cell, found: Cell)
  | left_out(Cell)  // The writer went on to the next letter without writing this one.
  | inserted(Cell)  // The writer passed over a window, or put an extra cell in it.
  | margin(Cell)    // This window is past the end of the text.

pub fn Step.verdict(self) -> Verdict {
  match self {
    :paired(wanted, found) => judge(wanted, found)
    :left_out(_) => :skipped
    :inserted(found) => if found == blank { :skipped } else { :stray }
    :margin(found) => if found == blank { :right } else { :stray }
  }
}

pub fn Step.wanted(self) -> Cell? {
  match self {
    :paired(wanted, _) | :left_out(wanted) => wanted
    :inserted(_) | :margin(_) => none
  }
}

pub fn Step.found(self) -> Cell? {
  match self {
    :paired(_, found) | :inserted(found) | :margin(found) => found
    :left_out(_) => none
  }
}

pub fn cost_of(step: Step) -> Int { step.verdict().cost }

pub data Alignment { steps: List<Step> = [], cost: Int = 0 } where cost >= 0

fn Alignment.preceded_by(self, step: Step) -> Alignment {
  Alignment { steps: [step] + @steps, cost: cost_of(step) + @cost }
}

// The least cost of any way to line the cells up, found by trying them all.
pub spec fn least_cost(wanted: [Cell], found: [Cell]) -> Int {
  claim result >= 0

  if wanted.is_empty() and found.is_empty() { return 0 }
  if wanted.is_empty() {
    return cost_of(:margin(found[0])) + least_cost(wanted, found[1..])
  }

  by_leaving_out = cost_of(:left_out(wanted[0])) + least_cost(wanted[1..], found)
  if found.is_empty() { return by_leaving_out }
  by_pairing = cost_of(:paired(wanted[0], found[0])) + least_cost(wanted[1..], found[1..])
  by_inserting = cost_of(:inserted(found[0])) + least_cost(wanted, found[1..])
  min(by_pairing, min(by_leaving_out, by_inserting))
}

// The steps have every cell of both lines once and in order, and no other steps would cost less.
pub spec fn is_best(alignment: Alignment, wanted: [Cell], found: [Cell]) -> Bool {
  alignment.steps.filter_map(step => step.wanted()) == wanted
    and alignment.steps.filter_map(step => step.found()) == found
    and alignment.cost == alignment.steps.sum(cost_of)
    and alignment.cost == least_cost(wanted, found)
}

// This is the usual table for an edit distance, filled in from the ends of the lines. An entry
// `row[from]` is the best alignment with `found[from..]`.
pub fn align(wanted: [Cell], found: [Cell]) -> Alignment {
  claim is_best(result, wanted, found)

  row_for(wanted, found)[0]
}

fn row_for(wanted: [Cell], found: [Cell]) -> List<Alignment> {
  claim result.size == found.size + 1
  claim every from in 0..=found.size { is_best(result[from], wanted, found[from..]) }

  var row = List.filled(found.size + 1, Alignment {})
  if wanted.is_empty() {
    for at in reverse 0..found.size { row[at] = row[at + 1].preceded_by(:margin(found[at])) }
    return row
  }

  below = row_for(wanted[1..], found)
  row[found.size] = below[found.size].preceded_by(:left_out(wanted[0]))
  for at in reverse 0..found.size {
    row[at] = cheapest(wanted, found[at..], below[at + 1], below[at], row[at + 1])
  }

  row
}

// Chooses the first step, given the best way to go on after each kind. A tie goes to pairing, so
// that a letter whose window was left blank is shown in that window.
fn cheapest(
  wanted: [Cell],
  found: [Cell],
  after_pair: Alignment,
  after_omission: Alignment,
  after_insertion: Alignment,
) -> Alignment {
  proved require not wanted.is_empty() and not found.is_empty()
  proved require is_best(after_pair, wanted[1..], found[1..])
  proved require is_best(after_omission, wanted[1..], found)
  proved require is_best(after_insertion, wanted, found[1..])
  claim is_best(result, wanted, found)

  (pair, omission, insertion) =
    (Step.paired(wanted[0], found[0]), Step.left_out(wanted[0]), Step.inserted(found[0]))
  by_pairing = cost_of(pair) + after_pair.cost
  by_leaving_out = cost_of(omission) + after_omission.cost
  by_inserting = cost_of(insertion) + after_insertion.cost
  if by_pairing <= min(by_leaving_out, by_inserting) { return after_pair.preceded_by(pair) }
  if by_leaving_out <= by_inserting { return after_omission.preceded_by(omission) }
  after_insertion.preceded_by(insertion)
}
