// Sheets that are turned over partway through the label.
import sim { Sim }
import ./assignment { Assignment }
import ./cell { Cell, Spot, blank }
import ./debrief { Debrief }
import ./helpers {
  errors, lesson_text, lookalike_label, sheet_of, skips, wanted_for, with_dots, with_slipped_part,
  written,
}
import ./lessons { lessons }
import ./letter_table { english }
import ./review
import ./sheet { Sheet, is_blank, line_count }
import ./verdict { Verdict, judge }

const twins = lesson_text("twins")

fn says_left_out(label: Str, text: Str) -> Bool {
  (assigned, front) = (Assignment(label, english), written(text))
  lines = review.review_lines(assigned, front, Debrief(assigned.wanted(), front))
  lines.any(line => line.findings.any(finding => finding.text.contains("left out")))
}

test "a mirrored cell isn't taken for a later letter, with those before it left out" {
  (text, unwritten) = each(("d", 24), ("fer", 22), ("fire door\nr", 16))
  expect errors(twins, text) == [Verdict.mirrored] + skips(unwritten)
  expect not says_left_out(twins, text)
}

test "fewer errors still win over a mirrored cell" {
  expect errors(twins, "fe") == skips(23) and says_left_out(twins, "fe")
}

test "one wrong cell isn't likelier than a skip and a mirrored cell" {
  expect errors(twins, "fire dow\nwide jar\nfresh water") == [:skipped, :mirrored]
}

test "a slipped row isn't taken for a line that hasn't been begun" {
  (label, text, unwritten) = each(
    (lesson_text("medicine"), "cough syru\n          p", 35),
    (lesson_text("spaces"), "this way up\ndo not ben\n          d", 9),
    (twins, "fire doo\n        r", 17),
    (lesson_text("parcel"), "\nsi", 33),
  )
  expect errors(label, text) == [Verdict.slipped] + skips(unwritten)
}

test "slips keep their names where several lines are unfinished or have slipped" {
  expect errors(twins, "fire\n     door\nfresh\n      water")
    == [Verdict.slipped] + skips(7) + [:slipped]
  expect errors(twins, "fire doo\nwide jarr\nfresh\n      water") == [:slipped, :slipped]
  expect errors(twins, "d\nwide jar\nfr") == [Verdict.mirrored] + skips(15)
}

// The sheets on which one of this line's cells, at this place, is mirrored or a row of dots out.
fn with_faulty_cell(right: Sheet, line: Int, index: Int) -> List<Sheet> {
  wanted = right.lines[line][index]
  var raised = blank
  for spot in wanted.dots() {
    if spot.row > 0 {
      raised = raised.with_dot(Spot { column: spot.column, row: spot.row - 1 })
    }
  }

  var sheets = List<Sheet>()
  for found in [wanted.mirrored(), wanted.lowered() else wanted, raised] {
    if judge(wanted, found) is not :mirrored | :slipped { continue }
    var front = right
    front.lines[line][index] = found
    sheets.push(front)
  }

  sheets
}

// The sheets on which this line and those after it are too low.
fn with_moved_lines(right: Sheet, from: Int) -> List<Sheet> {
  var sheets = List<Sheet>(), front = right
  if is_blank(right.lines[from]) { return sheets }
  while is_blank(front.lines[line_count - 1]) {
    for line in reverse from + 1..line_count { front.lines.swap(line, line - 1) }
    sheets.push(front)
  }

  sheets
}

// The errors that the debrief doesn't put down to the writer's having stopped, at the end of the
// writing or, if `any_line_may_stop`, at the end of each line's.
fn slips_named(outcome: Debrief, any_line_may_stop: Bool) -> Int {
  var count = 0, has_stopped = true
  for report in outcome.reports.reversed() {
    if any_line_may_stop { has_stopped = true }
    count += report.slips.size
    for step in report.alignment.steps.reversed() {
      if (step.found() else blank) != blank { has_stopped = false }
      if not has_stopped and step.verdict() != :right { count += 1 }
    }
  }

  count
}

// Makes each kind of slip, starting at the window `from`, in lines that are right as far as they
// go.
fn expect_one_slip(
  wanted: [List<Cell>],
  lines: [List<Cell>],
  line: Int,
  from: Int,
  to: Int,
  any_line_may_stop: Bool = false,
) {
  right = sheet_of(lines)
  sheets = with_faulty_cell(right, line, from)
    + with_slipped_part(wanted, right, line, from, to)
    + with_moved_lines(right, line)
  made = 1 + with_dots(wanted) - with_dots(lines)
  for front in sheets {
    outcome = Debrief(wanted, front)
    expect outcome.error_count() <= made
    if outcome.error_count() == made { expect slips_named(outcome, any_line_may_stop) == 1 }
  }
}

test "wherever a lesson stops soon after one slip, it gets one slip or else fewer errors" {
  set_time_limit(120s)
  wanted = wanted_for(lessons[each(0..lessons.size)].wording().text)
  for line, cells in wanted {
    for stop in 1..=cells.size {
      lines = wanted[..line] + [cells[..stop].list()]
      for from in max(0, stop - 3)..stop { expect_one_slip(wanted, lines, line, from, stop) }
    }
  }
}

test "one slip anywhere on an unfinished sheet gets one slip or else fewer errors" (
  any_line_may_stop: Bool,
) {
  set_time_limit(120s)
  wanted = lookalike_label()
  last = Sim.below(wanted.count(cells => not cells.is_empty()))
  var lines = wanted[..last + 1].list()
  for at, cells in wanted[..last + 1] {
    if at == last or any_line_may_stop { lines[at].truncate(1 + Sim.below(cells.size)) }
  }

  line = Sim.below(lines.size)
  from = Sim.below(lines[line].size)
  to = from + 1 + Sim.below(lines[line].size - from)
  expect_one_slip(wanted, lines, line, from, to, any_line_may_stop)
}
