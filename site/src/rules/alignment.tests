import ./helpers { cells, dots }

fn verdicts(wanted: Str, found: Str) -> Text {
  align(cells(wanted), cells(found)).steps.map(step => step.verdict().name).join(" ")
}

test "a letter that's left out is one skip, and the rest still lines up" {
  expect verdicts("1 12 14 145", "1 14 145 _") == "right skipped right right right"
}

test "a window that's passed over is one skip, and the rest still lines up" {
  expect verdicts("1 12 14", "1 _ 12 14") == "right skipped right right"
}

test "a missing last letter is shown in its blank window" {
  steps = align(cells("1 12"), cells("1 _ _")).steps
  expect steps == [:paired(dots("1"), dots("1")), :paired(dots("12"), blank), :margin(blank)]
}

test "other slips are still told apart after a skip" {
  expect verdicts("1 123 134 1235 13 14 12", "1 134 2456 13 25 126 _ 3")
    == "right skipped right mirrored right slipped stray right stray"
}

test "two mirrored cells aren't mistaken for a skip and a stray" {
  expect verdicts("15 24", "24 15") == "mirrored mirrored"
}

test "either line may be empty" {
  expect verdicts("", "") == ""
  expect verdicts("1", "") == "skipped"
  expect verdicts("", "_ 1") == "right stray"
}
