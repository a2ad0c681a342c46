// Sheets that are turned over partway through the label.
import ./assignment { Assignment }
import ./debrief { Debrief }
import ./helpers { written }
import ./letter_table { english }
import ./review

const twins = "fire door\nwide jar\nfresh water"

// The kinds of error that the sheet has, as in "1 mirrored, 24 skipped".
fn tallied(label: Str, text: Str) -> Text {
  rows = review.tally(Debrief(Assignment(label, english).wanted(), written(text)))
  rows.filter(row => row.count > 0).map(row => "{row.count} {row.kind.name}").join(", ")
}

fn says_left_out(label: Str, text: Str) -> Bool {
  (assigned, front) = (Assignment(label, english), written(text))
  lines = review.review_lines(assigned, front, Debrief(assigned.wanted(), front))
  lines.any(line => line.findings.any(finding => finding.text.contains("left out")))
}

test "a mirrored cell isn't taken for a later letter, with those before it left out" {
  (text, unwritten) = each(("d", 24), ("fer", 22), ("fire door\nr", 16))
  expect tallied(twins, text) == "1 mirrored, {unwritten} skipped"
  expect not says_left_out(twins, text)
}

test "fewer errors still win over a mirrored cell" {
  expect tallied(twins, "fe") == "23 skipped" and says_left_out(twins, "fe")
}

test "one wrong cell isn't likelier than a skip and a mirrored cell" {
  expect tallied(twins, "fire dow\nwide jar\nfresh water") == "1 mirrored, 1 skipped"
}

test "a slipped row isn't taken for a line that hasn't been begun" {
  (label, text, unwritten) = each(
    ("cough syrup\none spoon\ntwice a day\nafter food\nshake well", "cough syru\n          p", 35),
    ("this way up\ndo not bend\nkeep it dry", "this way up\ndo not ben\n          d", 9),
    (twins, "fire doo\n        r", 17),
    ("sita gurung\nschool library\npokhara\nnepal", "\nsi", 33),
  )
  expect tallied(label, text) == "1 slipped, {unwritten} skipped"
}
