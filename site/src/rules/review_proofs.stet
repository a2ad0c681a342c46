// Lemmas for the claims about what the debrief lists.
part of review

proof fn kinds_add_up(reports: [LineReport]) {
  claim error_kinds.sum(kind => reports.sum(report => report.count(kind)))
    == reports.sum(report => report.error_count())

  if reports.first() is some(first) {
    // A line's errors are its slips and its steps.
    each_has_one_kind(first.slips.map(slip => slip.verdict()))
    each_has_one_kind(first.alignment.steps.map(step => step.verdict()))
    prove error_kinds.sum(kind => first.count(kind)) == first.error_count()
    kinds_add_up(reports[1..])
  }
}

proof fn each_has_one_kind(verdicts: [Verdict]) {
  claim error_kinds.sum(kind => verdicts.count(it => it == kind))
    == verdicts.count(it => it != :right)

  if not verdicts.is_empty() { each_has_one_kind(verdicts[1..]) }
}

spec fn has_the_errors_of(comparisons: [Comparison], steps: [Step]) -> Bool {
  every kind: Verdict {
    kind == :right
      or comparisons.count(it => it.step.verdict() == kind)
        == steps.count(step => step.verdict() == kind)
  }
}

spec fn errors_among(comparisons: [Comparison]) -> [Verdict] {
  comparisons.filter(it => it.step.verdict() != :right).map(it => it.step.verdict())
}

spec fn errors_of(steps: [Step]) -> [Verdict] {
  steps.filter(step => step.verdict() != :right).map(step => step.verdict())
}

// They have the same errors in the same order.
spec fn lists_the_errors_of(comparisons: [Comparison], steps: [Step]) -> Bool {
  errors_among(comparisons) == errors_of(steps)
}

spec fn ends_in_skips(errors: [Verdict], count: Int) -> Bool {
  0 <= count <= errors.size and errors[errors.size - count..].all(it => it == :skipped)
}

spec fn have_the_errors_of(reviews: [LineReview], reports: [LineReport]) -> Bool {
  every kind: Verdict {
    kind == :right
      or reviews.sum(line => errors_listed(line.findings, kind))
        == reports.sum(it => it.count(kind))
  }
}

spec fn have_the_cells_of(reviews: [LineReview], reports: [LineReport]) -> Bool {
  every line in 0..line_count {
    every index in 0..cells_per_line {
      times_compared(reviews, line, index) == reports.count(it => it.has_cell(line, index))
    }
  }
}

// The comparisons have the first `count` cells that the report found, each once and in its place.
spec fn places_cells(comparisons: [Comparison], report: LineReport, count: Int) -> Bool {
  (every it in comparisons {
    0 <= it.index < cells_per_line
      and it.line == report.line_of(it.index)
      and (it.step.found() is none or it.step.found() == report.cell_at(it.index))
  })
    and every line in 0..line_count {
      every index in 0..cells_per_line {
        comparisons.count(it => it.has_dots_at(line, index))
          == Int(report.position_of(index) < count and report.has_cell(line, index))
      }
    }
}

proof fn unwanted_dots_are_errors(report: LineReport) {
  claim if report.wanted().is_empty() and report.error_count() == 0 {
    every index in 0..cells_per_line { report.cell_at(index) == blank }
  }
}

// Where nothing is written, a skip is the only error that there can be.
proof fn the_last_errors_are_unwritten(alignment: Alignment) {
  claim ends_in_skips(errors_of(alignment.steps), alignment.unwritten())

  from = (alignment.steps.find_last_where(step => step.has_dots()) else -1) + 1
  (written, rest) = (alignment.steps[..from], alignment.steps[from..])
  prove rest.all(step => step.verdict() is :right | :skipped)
  prove errors_of(alignment.steps) == errors_of(written) + errors_of(rest)
  prove errors_of(rest).size == alignment.unwritten()
  prove errors_of(rest).all(it => it == :skipped)
}

proof fn unwritten_errors_are_skips(errors: [Comparison], count: Int) {
  require ends_in_skips(errors.map(it => it.step.verdict()), count)
  claim every kind: Verdict {
    errors.count(it => it.step.verdict() == kind)
      == errors[..errors.size - count].count(it => it.step.verdict() == kind)
        + if kind == :skipped { count } else { 0 }
  }
}
