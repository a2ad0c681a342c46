// Lemmas for the claims about what the debrief lists.
part of review

proof fn kinds_add_up(reports: [LineReport]) {
  claim error_kinds.sum(kind => reports.sum(report => report.count(kind)))
    == reports.sum(report => report.error_count())

  if reports.first() is some(first) {
    each_has_one_kind(first.slips.map(slip => slip.verdict()))
    each_has_one_kind(first.alignment.steps.map(step => step.verdict()))
    prove error_kinds.sum(kind => first.count(kind)) == first.error_count()
    kinds_add_up(reports[1..])
  }
}

proof fn each_has_one_kind(verdicts: [Verdict]) {
  claim error_kinds.sum(kind => verdicts.count(it => it == kind))
    == verdicts.count(it => it != :right)

  if not verdicts.is_empty() { each_has_one_kind(verdicts[1..]) }
}

spec fn has_the_errors_of(comparisons: [Comparison], steps: [Step]) -> Bool {
  every kind: Verdict {
    kind == :right
      or comparisons.count(it => it.step.verdict() == kind)
        == steps.count(step => step.verdict() == kind)
  }
}

spec fn have_the_errors_of(reviews: [LineReview], reports: [LineReport]) -> Bool {
  every kind: Verdict {
    kind == :right
      or reviews.sum(line => errors_listed(line.findings, kind))
        == reports.sum(it => it.count(kind))
  }
}

spec fn have_the_cells_of(reviews: [LineReview], reports: [LineReport]) -> Bool {
  every line in 0..line_count {
    every index in 0..cells_per_line {
      times_compared(reviews, line, index) == reports.count(it => it.has_cell(line, index))
    }
  }
}

// The comparisons have the first `count` cells that the report found, each once and in its place.
spec fn places_cells(comparisons: [Comparison], report: LineReport, count: Int) -> Bool {
  (every it in comparisons {
    0 <= it.index < cells_per_line
      and it.line == report.line_of(it.index)
      and (it.step.found() is none or it.step.found() == report.cell_at(it.index))
  })
    and every line in 0..line_count {
      every index in 0..cells_per_line {
        comparisons.count(it => it.has_dots_at(line, index))
          == Int(report.position_of(index) < count and report.has_cell(line, index))
      }
    }
}

proof fn unwanted_dots_are_errors(report: LineReport) {
  claim if report.wanted().is_empty() and report.error_count() == 0 {
    every index in 0..cells_per_line { report.cell_at(index) == blank }
  }
}

// Where nothing is written, a skip is the only error that there can be.
proof fn unwritten_errors_are_skips(comparisons: [Comparison], from: Int) {
  require 0 <= from <= comparisons.size
  require comparisons[from..].all(it => (it.step.found() else blank) == blank)

  spec skips = comparisons[from..].count(it => it.step.verdict() == :skipped)
  claim every kind: Verdict {
    kind == :right
      or comparisons.count(it => it.step.verdict() == kind)
        == comparisons[..from].count(it => it.step.verdict() == kind)
          + if kind == :skipped { skips } else { 0 }
  }
}
