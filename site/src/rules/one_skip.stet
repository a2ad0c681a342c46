// Proves that one skipped cell counts as one error, and that only a perfect line has none.
import ./alignment { Step, align, cost_of, least_cost }
import ./cell { Cell, blank }
import ./verdict { Verdict }

// The line has just the wanted cells, and then only blank ones.
pub spec fn is_perfect(wanted: [Cell], found: [Cell]) -> Bool {
  wanted.size <= found.size and every at in 0..found.size {
    found[at] == if at < wanted.size { wanted[at] } else { blank }
  }
}

// The line is perfect but for one skip at this place. People mean three things by a skip.
pub spec fn skips_at(wanted: [Cell], found: [Cell], at: Int) -> Bool {
  if not (0 <= at < wanted.size and at < found.size and found[..at] == wanted[..at]) {
    return false
  }

  letter_left_out = is_perfect(wanted[at + 1..], found[at..])
  letter_left_blank = found[at] == blank and is_perfect(wanted[at + 1..], found[at + 1..])
  window_passed_over = found[at] == blank and is_perfect(wanted[at..], found[at + 1..])
  letter_left_out or letter_left_blank or window_passed_over
}

pub proof fn one_skip_is_one_error(wanted: [Cell], found: [Cell], at: Int) {
  require skips_at(wanted, found, at) and not is_perfect(wanted, found)
  claim align(wanted, found).steps.count(step => step.verdict() == :skipped) == 1
  claim every step in align(wanted, found).steps { step.verdict() is :right | :skipped }

  a_skip_is_cheap(wanted, found, at)
  only_perfect_is_free(wanted, found)
  cheap_steps_are_skips(align(wanted, found).steps)
}

// Nobody is told that a flawed line is right, or that a perfect one is wrong.
pub proof fn only_a_perfect_line_passes(wanted: [Cell], found: [Cell]) {
  claim align(wanted, found).steps.all(step => step.verdict() == :right)
    == is_perfect(wanted, found)

  only_perfect_is_free(wanted, found)
  cheap_steps_are_skips(align(wanted, found).steps)
}

pub proof fn only_perfect_is_free(wanted: [Cell], found: [Cell]) {
  claim (least_cost(wanted, found) == 0) == is_perfect(wanted, found)

  if not found.is_empty() {
    only_perfect_is_free(wanted[min(1, wanted.size)..], found[1..])
  }
}

pub proof fn a_skip_is_cheap(wanted: [Cell], found: [Cell], at: Int) {
  require skips_at(wanted, found, at)
  claim least_cost(wanted, found) <= Verdict.skipped.cost

  if at > 0 {
    a_skip_is_cheap(wanted[1..], found[1..], at - 1)
  } else {
    only_perfect_is_free(wanted[1..], found)
    only_perfect_is_free(wanted[1..], found[1..])
    only_perfect_is_free(wanted, found[1..])
  }
}

proof fn cheap_steps_are_skips(steps: [Step]) {
  spec cost = steps.sum(cost_of)
  claim cost >= 0 and (cost == 0) == steps.all(step => step.verdict() == :right)
  claim if cost <= Verdict.skipped.cost {
    cost == Verdict.skipped.cost * steps.count(step => step.verdict() == :skipped)
      and steps.all(step => step.verdict() is :right | :skipped)
  }

  if not steps.is_empty() { cheap_steps_are_skips(steps[1..]) }
}
