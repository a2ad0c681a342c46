import ./letter_table { english }

test "a card keeps the joiners and loose accents that are tidied away for spelling" {
  (marks_capitals, shown, spelled) =
    each((true, "E\u{200d}\u{0301}'s", "É's"), (false, "e\u{200d}\u{0301}'s", "é's"))
  typed = "E\u{200d}\u{0301}’s"
  expect as_shown(typed, english, marks_capitals) == shown
  expect as_spelled(typed, english, marks_capitals) == spelled
}
