// Proves that one skipped cell counts as one error, and that only a perfect line has none.
import ./alignment { Alignment, Step, cost_of, is_best, least_cost }
import ./cell { Cell, blank }
import ./ranking { verdict_cost }

// The line has just the wanted cells, and then only blank ones.
pub spec fn is_perfect(wanted: [Cell], found: [Cell]) -> Bool {
  wanted.size <= found.size and every at in 0..found.size {
    found[at] == if at < wanted.size { wanted[at] } else { blank }
  }
}

// The line is perfect but for one skip at this place. People mean three things by a skip.
pub spec fn skips_at(wanted: [Cell], found: [Cell], at: Int) -> Bool {
  if not (0 <= at < wanted.size and at < found.size and found[..at] == wanted[..at]) {
    return false
  }

  letter_left_out = is_perfect(wanted[at + 1..], found[at..])
  letter_left_blank = found[at] == blank and is_perfect(wanted[at + 1..], found[at + 1..])
  window_passed_over = found[at] == blank and is_perfect(wanted[at..], found[at + 1..])
  letter_left_out or letter_left_blank or window_passed_over
}

pub proof fn one_skip_is_one_error(best: Alignment, wanted: [Cell], found: [Cell], at: Int) {
  require is_best(best, wanted, found)
  require skips_at(wanted, found, at) and not is_perfect(wanted, found)
  claim best.steps.count(step => step.verdict() != :right) == 1
  claim best.steps.count(step => step.verdict() == :skipped) == 1
  claim best.cost == verdict_cost(:skipped)

  a_skip_is_cheap(wanted, found, at)
  only_perfect_is_free(wanted, found)
  cheap_errors_are_skips(best.steps)
}

pub proof fn only_a_perfect_line_passes(best: Alignment, wanted: [Cell], found: [Cell]) {
  require is_best(best, wanted, found)
  claim best.steps.all(step => step.verdict() == :right) == is_perfect(wanted, found)
  claim (best.cost == 0) == is_perfect(wanted, found)

  only_perfect_is_free(wanted, found)
}

proof fn only_perfect_is_free(wanted: [Cell], found: [Cell]) {
  claim (least_cost(wanted, found) == 0) == is_perfect(wanted, found)

  if not found.is_empty() {
    only_perfect_is_free(wanted[min(1, wanted.size)..], found[1..])
  }
}

proof fn a_skip_is_cheap(wanted: [Cell], found: [Cell], at: Int) {
  require skips_at(wanted, found, at)
  claim least_cost(wanted, found) <= verdict_cost(:skipped)

  if at > 0 {
    a_skip_is_cheap(wanted[1..], found[1..], at - 1)
  } else {
    only_perfect_is_free(wanted[1..], found)       // The letter was left out.
    only_perfect_is_free(wanted[1..], found[1..])  // Its window was left blank.
    only_perfect_is_free(wanted, found[1..])       // A window was passed over.
  }
}

proof fn cheap_errors_are_skips(steps: [Step]) {
  spec cost = steps.sum(cost_of)
  claim cost >= 0 and (cost == 0) == steps.all(step => step.verdict() == :right)
  claim if cost <= verdict_cost(:skipped) {
    cost == verdict_cost(:skipped) * steps.count(step => step.verdict() == :skipped)
      and cost == verdict_cost(:skipped) * steps.count(step => step.verdict() != :right)
  }

  if not steps.is_empty() { cheap_errors_are_skips(steps[1..]) }
}
