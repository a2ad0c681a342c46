// Sets a debrief out for the writer: each line cell by cell, and each error as a sentence.
import ./accounting { has_each_cell_once, is_true_to }
import ./alignment { Alignment, Step }
import ./alphabet { Alphabet, Letter, print_of, printed }
import ./assignment { Assignment, Line }
import ./cell { Cell, blank }
import ./debrief { Debrief }
import ./line_report { LineReport, Slip }
import ./sheet { CellIndex, LineIndex, Sheet, cells_per_line, is_blank, line_count }
import ./verdict { Verdict }

part review_proofs

// A step, with the letter that it should have been. `line` and `index` are the cell of the front
// that it's in. For a letter that was left out, they're the cell that came next, or the last one if
// `is_past_edge`. `mark` is the step's verdict, except that a cell that's right but landed on the
// line beside its own is slipped.
pub data Comparison {
  step: Step,
  caption: Letter?,
  line: LineIndex,
  index: Int,
  is_past_edge: Bool,
  mark: Verdict,
}

spec fn Comparison.has_dots_at(self, line: LineIndex, index: CellIndex) -> Bool {
  @line == line and @index == index and (@step.found() else blank) != blank
}

// Any dots that it shows as found are on the sheet, just where it's marked.
spec fn Comparison.is_on(self, front: Sheet) -> Bool {
  found = @step.found() else blank
  0 <= @index < cells_per_line and (found == blank or found == front.lines[@line][@index])
}

// It shows its own fault if it has one. Otherwise it's ticked, unless it's off the line `home`.
spec fn Comparison.is_fairly_marked(self, home: LineIndex) -> Bool {
  if @step is :paired(wanted, found) and wanted == found {
    @mark == if @line == home { Verdict.right } else { Verdict.slipped }
  } else {
    @mark != :right and @mark == @step.verdict()
  }
}

// A sentence that stands for `count` errors of one kind.
pub data Finding { verdict: Verdict, text: Text, count: Int = 1 }

// It's about an error, and if it stands for several then it says how many.
spec fn Finding.says_its_count(self) -> Bool {
  @verdict != :right and (@count == 1 or (@count > 1 and @text.starts_with("{@count} cells ")))
}

spec fn errors_listed(findings: [Finding], kind: Verdict) -> Int {
  findings.sum(finding => if finding.verdict == kind { finding.count } else { 0 })
}

pub data LineReview {
  title: Text,
  line: LineIndex,
  slips: List<Slip>,
  reading: Text,
  comparisons: List<Comparison>,
  findings: List<Finding>,
}

// The sentences and the marks tell of the same errors.
spec fn LineReview.is_consistent(self) -> Bool {
  @findings.all(finding => finding.says_its_count())
    and @comparisons.all(it => it.is_fairly_marked(@line))
    and every kind: Verdict {
      kind == :right
        or errors_listed(@findings, kind)
          == @slips.count(slip => slip.verdict() == kind)
            + @comparisons.count(it => it.step.verdict() == kind)
    }
}

spec fn LineReview.is_on(self, front: Sheet) -> Bool { @comparisons.all(it => it.is_on(front)) }

spec fn LineReview.asks_for(self, line: Line) -> Bool {
  asked(@comparisons) == line.cells() and captions_of(@comparisons) == line.captions()
}

spec fn asked(comparisons: [Comparison]) -> [Cell] {
  comparisons.filter_map(it => it.step.wanted())
}

spec fn captions_of(comparisons: [Comparison]) -> [Letter] {
  comparisons.filter(it => it.step.wanted() is not none).filter_map(it => it.caption)
}

// This is true of every debrief that the page makes, as `every_debrief_is_of_its_sheet` proves.
spec fn is_debrief_of(outcome: Debrief, assigned: Assignment, front: Sheet) -> Bool {
  outcome.reports.size == line_count
    and has_each_cell_once(outcome.reports, front)
    and every at, report in outcome.reports {
      if at < assigned.lines.size {
        report.wanted() == assigned.lines[at].cells()
      } else {
        report.wanted().is_empty()
      }
    }
}

pub proof fn every_debrief_is_of_its_sheet(assigned: Assignment, front: Sheet) {
  claim if assigned.wanted() returns wanted and Debrief(wanted, front) returns outcome {
    is_debrief_of(outcome, assigned, front)
  }
}

spec fn times_compared(reviews: [LineReview], line: LineIndex, index: CellIndex) -> Int {
  reviews.sum(reviewed => reviewed.comparisons.count(it => it.has_dots_at(line, index)))
}

// Lines that are rightly blank are left out.
pub fn review_lines(assigned: Assignment, front: Sheet, outcome: Debrief) -> List<LineReview> {
  // The sentences list just as many errors of each kind as the tally has.
  claim every kind: Verdict {
    kind == :right or result.sum(line => errors_listed(line.findings, kind)) == outcome.count(kind)
  }

  claim every line in result { line.is_consistent() }

  // Each punched cell is compared just once, and is marked where it is.
  claim if is_debrief_of(outcome, assigned, front) {
    result.all(line => line.is_on(front)) and every line in 0..line_count {
      every index in 0..cells_per_line {
        front.lines[line][index] == blank or times_compared(result, line, index) == 1
      }
    }
  }

  // The label's lines come first, each with all of its cells in order, under their letters.
  claim if is_debrief_of(outcome, assigned, front) {
    result.size >= assigned.lines.size
      and every at, line in assigned.lines { result[at].asks_for(line) }
  }

  var reviews = List<LineReview>()
  for index, report in outcome.reports {
    invariant have_the_errors_of(reviews, outcome.reports[..index])
    invariant if is_debrief_of(outcome, assigned, front) {
      reviews.all(line => line.is_on(front))
        and have_the_cells_of(reviews, outcome.reports[..index])
    }

    invariant reviews.size >= min(index, assigned.lines.size) and reviews.size <= index
    invariant if is_debrief_of(outcome, assigned, front) {
      every at in 0..min(index, assigned.lines.size) { reviews[at].asks_for(assigned.lines[at]) }
    }

    wanted: read Line? = assigned.lines.get(index)
    proof unwanted_dots_are_errors(report)
    if wanted is none and report.error_count() == 0 { continue }

    title = if wanted is some(line) {
      "Line {index + 1}: {line.print()}"
    } else {
      "Line {report.line + 1} of the sheet"
    }

    reviews.push(review_line(title, report, wanted?.captions() else [], front, assigned.alphabet))
  }

  reviews
}

fn review_line(
  title: Text,
  report: LineReport,
  captions: [Letter],
  front: Sheet,
  letters: Alphabet,
) -> LineReview {
  claim result.is_consistent() and have_the_errors_of([result], [report])
  claim if is_true_to(report, front) {
    result.is_on(front) and have_the_cells_of([result], [report])
  }

  claim asked(result.comparisons) == report.wanted()
  claim if captions.size == report.wanted().size { captions_of(result.comparisons) == captions }

  comparisons = compare(report, captions)
  LineReview {
    title,
    line: report.line,
    slips: report.slips,
    reading: reading_of(front.lines[report.line], letters),
    findings: explain_line(report, comparisons, front, letters),
    comparisons,
  }
}

fn reading_of(cells: [Cell], letters: Alphabet) -> Text { print_of(letters.read(cells)).trim() }

fn compare(report: LineReport, captions: [Letter]) -> List<Comparison> {
  claim has_the_errors_of(result, report.alignment.steps)
  claim lists_the_errors_of(result, report.alignment.steps)
  claim result.all(it => it.is_fairly_marked(report.line))
  claim asked(result) == report.wanted()
  claim if captions.size == report.wanted().size { captions_of(result) == captions }
  claim if report.found().size == cells_per_line { places_cells(result, report, cells_per_line) }

  var comparisons = List<Comparison>(), wanted_so_far = 0, found_so_far = 0
  for done, step in report.alignment.steps {
    invariant has_the_errors_of(comparisons, report.alignment.steps[..done])
    invariant lists_the_errors_of(comparisons, report.alignment.steps[..done])
    invariant comparisons.all(it => it.is_fairly_marked(report.line))
    invariant asked(comparisons) == report.alignment.steps[..done].filter_map(it => it.wanted())
    invariant wanted_so_far == asked(comparisons).size and wanted_so_far <= captions.size
    invariant captions_of(comparisons) == captions[..wanted_so_far]
    invariant found_so_far == report.alignment.steps[..done].filter_map(it => it.found()).size
    invariant if report.found().size == cells_per_line {
      places_cells(comparisons, report, found_so_far)
    }

    prove if step.found() is some(found) { report.found().get(found_so_far) == found }
    position = min(found_so_far, cells_per_line - 1)
    index = if report.slips.has(:backward) { cells_per_line - 1 - position } else { position }
    caption: Letter? = if step.wanted() is none { none } else { captions[wanted_so_far] }
    line = report.line_of(index)
    mark = if step.verdict() == :right and line != report.line {
      Verdict.slipped
    } else {
      step.verdict()
    }

    if step != :margin(blank) {
      is_past_edge = found_so_far == cells_per_line
      comparisons.push(Comparison { step, caption, line, index, is_past_edge, mark })
    }

    if step.wanted() is not none { wanted_so_far += 1 }
    if step.found() is not none { found_so_far += 1 }
  }

  comparisons
}

fn explain_line(
  report: LineReport,
  comparisons: [Comparison],
  front: Sheet,
  letters: Alphabet,
) -> List<Finding> {
  proved require has_the_errors_of(comparisons, report.alignment.steps)
  proved require lists_the_errors_of(comparisons, report.alignment.steps)
  claim every kind: Verdict {
    kind == :right or errors_listed(result, kind) == report.count(kind)
  }

  claim result.all(finding => finding.says_its_count())

  proof the_last_errors_are_unwritten(report.alignment)
  report.slips.map(slip => explain_slip(slip, report.line))
    + explain_cells(comparisons, report.alignment.unwritten(), front, letters)
}

fn explain_slip(slip: Slip, line: LineIndex) -> Finding {
  text = match slip {
    :moved => "This landed on line {line + 1}. Check the guide's place, and which row you start in."
    :backward => "This was punched from the left. On the back, a line starts at the right."
    :slipped_part(onto, indexes) => "{indexes.size.with_noun("cell", "cells")} landed on line {onto + 1}, starting at cell {indexes[0] + 1}."
  }

  Finding { verdict: slip.verdict(), text }
}

// The last `unwritten` errors are cells that are still to be written. If there are several, they
// share one sentence.
fn explain_cells(
  comparisons: [Comparison],
  unwritten: Int,
  front: Sheet,
  letters: Alphabet,
) -> List<Finding> {
  proved require ends_in_skips(errors_among(comparisons), unwritten)
  claim every kind: Verdict {
    kind == :right
      or errors_listed(result, kind) == comparisons.count(it => it.step.verdict() == kind)
  }

  claim result.all(finding => finding.says_its_count())

  errors = comparisons.filter(it => it.step.verdict() != :right)
  listed = if unwritten > 1 { errors[..errors.size - unwritten] } else { errors[..] }
  var findings =
    listed.map(it => Finding { verdict: it.step.verdict(), text: explain(it, front, letters) })
  prove every kind: Verdict {
    kind == :right or errors_listed(findings, kind) == listed.count(it => it.step.verdict() == kind)
  }

  proof unwritten_errors_are_skips(errors, unwritten)
  if unwritten > 1 {
    findings.push(Finding {
      verdict: :skipped,
      text: "{unwritten} cells are still to be written, and each counts as skipped.",
      count: unwritten,
    })
  }

  findings
}

fn explain(comparison: Comparison, front: Sheet, letters: Alphabet) -> Text {
  place = "Cell {comparison.index + 1}"
  name = comparison.caption?.name() else ""
  match comparison.step {
    :left_out(_) if comparison.is_past_edge =>
      "Past cell {comparison.index + 1}, {name} was left out."
    :left_out(_) => "At cell {comparison.index + 1}, {name} was left out."
    :inserted(found) if found == blank => "{place} was passed over, which leaves a gap."
    :inserted(found) | :margin(found) =>
      "{place}, with {found.describe()}, isn't part of the label."
    :paired(wanted, found) => {
      reading = if found == blank { "" } else { misreading(comparison, front, letters) }
      "{place} should be {name}, but {difference(wanted, found)}.{reading}"
    }
  }
}

fn misreading(comparison: Comparison, front: Sheet, letters: Alphabet) -> Text {
  letter = letters.letter_at(front.lines[comparison.line], comparison.index) else return ""
  if letter.cells.size == 1 {
    " It reads as {letter.name()}."
  } else {
    " It reads as part of {letter.name()}."
  }
}

fn difference(wanted: Cell, found: Cell) -> Text {
  match verdict.judge(wanted, found) {
    :skipped => "is blank"
    :mirrored => "its columns are swapped"
    :stray => "has stray {found.without(wanted).describe()}"
    :missing => "lacks {wanted.without(found).describe()}"
    else => "has {found.describe()} in place of {wanted.describe()}"
  }
}

const error_kinds: List<Verdict> = Verdict.all.filter(kind => kind != :right)

// These are the slips that a slate invites, so they're tallied even when there are none.
const always_tallied: List<Verdict> = [:mirrored, :slipped, :skipped, :stray]

pub data TallyRow { key kind: Verdict, count: Int }

pub fn tally(outcome: Debrief) -> List<TallyRow> {
  claim every row in result { row.kind != :right and row.count == outcome.count(row.kind) }

  // The rows add up to the number of errors that's written above them.
  claim result.sum(row => row.count) == outcome.error_count()

  proof kinds_add_up(outcome.reports)
  rows = error_kinds.map(kind => TallyRow { kind, count: outcome.count(kind) })
  prove rows.sum(row => row.count) == outcome.error_count()
  rows.filter(row => row.count != 0 or always_tallied.has(row.kind))
}

pub fn summary(outcome: Debrief) -> Text {
  spec count = outcome.error_count()
  claim (result == "A clean label") == (count == 0)
  claim if count > 0 { result.starts_with(decimal_with_commas(count) + " error") }

  errors = outcome.error_count()
  if errors == 0 { "A clean label" } else { errors.with_noun("error", "errors") }
}

// What's on the sheet from top to bottom, and how it did.
pub fn announcement(outcome: Debrief, front: Sheet, letters: Alphabet) -> Text {
  // It reads out every line that has a dot, once and in order, by the table and not by the label.
  spec quotes = front.lines
    .filter(cells => cells.any(cell => cell != blank))
    .map(cells => "“".bytes + printed(letters.read(cells)).trim() + "”".bytes)
  claim if quotes.is_empty() {
    result == "A reader finds nothing. {summary(outcome)}."
  } else {
    result.bytes == "A reader finds ".bytes + quotes.join(", ") + ". {summary(outcome)}.".bytes
  }

  written = front.lines.filter(cells => not is_blank(cells))
  reading = if written.is_empty() {
    "nothing"
  } else {
    written.map(cells => "“{reading_of(cells, letters)}”").join(", ")
  }

  "A reader finds {reading}. {summary(outcome)}."
}
