// Lemmas for the claims about what the debrief lists.
part of review

proof fn kinds_add_up(reports: [LineReport]) {
  claim error_kinds.sum(kind => reports.sum(report => report.count(kind)))
    == reports.sum(report => report.error_count())

  if reports.first() is some(first) {
    each_has_one_kind(first.slips.map(slip => slip.verdict()))
    each_has_one_kind(first.alignment.steps.map(step => step.verdict()))
    prove error_kinds.sum(kind => first.count(kind)) == first.error_count()
    kinds_add_up(reports[1..])
  }
}

proof fn each_has_one_kind(verdicts: [Verdict]) {
  claim error_kinds.sum(kind => verdicts.count(it => it == kind))
    == verdicts.count(it => it != :right)

  if not verdicts.is_empty() { each_has_one_kind(verdicts[1..]) }
}
