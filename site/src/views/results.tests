import test_tabs { BrowserTab, css, open_tab }
import ../page_helpers {
  badges, center, open_label, press_keys, punch, reach_third_line, submit_label, write_first_lesson,
  write_last_lesson,
}

with test_tabs

// The t and the e of "tea" are mirrored, the i of "rice" has slipped, its c is left out, and
// three cells of "salt" have a stray dot 6.
fn write_badly(tab: BrowserTab) {
  punch(tab, "1256 24 1")
  tab.press("enter")
  punch(tab, "1235 25 15")
  tab.press("g")
  punch(tab, "2346 16 123 23456")
  tab.press("t")
}

test "a perfect label is clean" {
  tab = open_tab("/")
  write_first_lesson(tab)
  expect tab.count(css(".results")) == 0
  tab.press("t")
  expect tab.texts(css(".hint")) == ["A reader finds “tea”, “rice”, “salt”. A clean label."]
  expect tab.texts(css(".tally dd")) == ["0", "0", "0", "0"]
  expect tab.count(css(".mark, .findings li")) == 0
}

test "the debrief tallies and explains each kind of error" {
  tab = open_tab("/")
  write_badly(tab)
  expect tab.texts(css(".results h2")) == ["7 errors"]
  for (kind, count) in [("mirrored", "2"), ("slipped", "1"), ("skipped", "1"), ("stray", "3")] {
    expect tab.texts(css(".tally [data-verdict={kind}] dd")) == [count]
  }

  expect tab.texts(css(".results h3")) == ["Line 1: tea", "Line 2: rice", "Line 3: salt"]
  expect tab.texts(css(".reading"))[0] == "A reader finds “□ia”"
  expect tab.texts(css(".findings li"))[1]
    == "Mirrored cell. Cell 2 should be “e”, but its columns are swapped. It reads as “i”."
  expect tab.count(css(".findings li")) == 7 and tab.count(css(".mark")) == 7
  expect tab.attribute(css(".mark[data-verdict=slipped]"), "x") == "120"
  expect tab.attribute(css(".mark[data-verdict=slipped]"), "y") == "108"
  expect (tab.attribute(css("path.mark"), "d") else "").starts_with("M168 112v")
}

test "the rarer kinds of error are tallied only when the sheet has them" {
  tab = open_tab("/")
  punch(tab, "2345 1 1")
  tab.press("enter")
  punch(tab, "1235 24 14 15")
  tab.press("g")
  punch(tab, "234 1 123 13")
  tab.press("t")
  expect tab.texts(css(".hint")) == ["A reader finds “taa”, “rice”, “salk”. 2 errors."]
  expect tab.texts(css(".tally dt")) == [
    "⇄ Mirrored cell", "⇅ Slipped row", "∅ Skipped cell", "+ Stray dots", "− Missing dots",
    "✕ Wrong cell",
  ]
  expect tab.texts(css(".tally dd")) == ["0", "0", "0", "0", "1", "1"]
  expect tab.texts(css(".findings li")) == [
    "Missing dots. Cell 2 should be “e”, but lacks dot 5. It reads as “a”.",
    "Wrong cell. Cell 4 should be “t”, but has dots 1-3 in place of dots 2-3-4-5. It reads as “k”.",
  ]
}

test "after a letter that's left out, each cell is drawn under the one that it should be" {
  tab = open_tab("/")
  punch(tab, "15 16")
  tab.press("t")
  line = ".results article:first-of-type"
  expect tab.texts(css("{line} .alignment i")) == ["∅", "✓", "+"]
  expect tab.count(css("{line} [data-verdict=skipped] .found svg")) == 0
  expect tab.attribute(css("{line} [data-verdict=stray] .asked svg"), "aria-label") == "dot 1"
  expect tab.attribute(css("{line} [data-verdict=stray] .found svg"), "aria-label") == "dots 1-6"
  expect center(tab, "{line} .found .wrong") == "15,25"
}

test "a sheet can be turned back and mended" {
  tab = open_tab("/")
  write_first_lesson(tab)
  press_keys(tab, "3 t")
  expect tab.texts(css(".results h2")) == ["1 error"]
  press_keys(tab, "t backspace t")
  expect tab.texts(css(".results h2")) == ["A clean label"]
}

test "a guide that's moved too far is one slipped row, marked in the margin where it landed" {
  tab = open_tab("/")
  reach_third_line(tab)
  tab.press("g")
  punch(tab, "234 1 123 2345")
  tab.press("t")
  expect tab.texts(css(".tally dd")) == ["0", "1", "0", "0"]
  expect tab.has_text(css(".findings"), "Slipped row. This landed on line 5.")
  expect tab.attribute(css(".margin-mark"), "y") == "392"
}

test "lines that changed places are read out in the sheet's order" {
  tab = open_tab("/")
  punch(tab, "1235 24 14 15")
  tab.press("enter")
  punch(tab, "2345 15 1")
  tab.press("t")
  expect tab.texts(css(".hint")) == ["A reader finds “rice”, “tea”. 6 errors."]
}

// Writes "tea", "rice" and "sa", and then these cells in the guide's lower row.
fn slip_after_sa(tab: BrowserTab, cells: Str) {
  reach_third_line(tab)
  punch(tab, "234 1")
  tab.press("down")
  punch(tab, cells)
  tab.press("t")
}

test "a line that has only a slipped part is read out too" {
  tab = open_tab("/")
  slip_after_sa(tab, "123 2345")
  expect tab.texts(css(".hint")) == ["A reader finds “tea”, “rice”, “sa”, “lt”. 1 error."]
}

// How many boxes of this kind are around a cell of the sheet. Lines and cells count from 1.
fn boxes_at(tab: BrowserTab, kind: Str, line: Int, cell: Int) -> Int {
  tab.count(css("rect.mark[data-verdict={kind}][x='{16 + cell * 52}'][y='{line * 84 - 60}']"))
}

test "a line that's still to be written is boxed below the moved line before it" {
  tab = open_tab("/")
  tab.press("enter")
  punch(tab, "2345 15 1")
  tab.press("g")
  punch(tab, "1235 24 14 15")
  tab.press("t")
  for cell in 1..=4 { expect boxes_at(tab, "skipped", 4, cell) == 1 }
}

fn last_signs(tab: BrowserTab) -> List<Text> {
  tab.texts(css(".results article:last-of-type .alignment i"))
}

test "cells that slipped are marked in the comparison and where they landed, as one error" {
  tab = open_tab("/")
  slip_after_sa(tab, "123 2345")
  expect last_signs(tab) == ["✓", "✓", "⇅", "⇅"]
  expect tab.count(css(".alignment [data-verdict=slipped]")) == 2
  expect boxes_at(tab, "slipped", 4, 3) == 1 and boxes_at(tab, "slipped", 4, 4) == 1
  expect tab.count(css(".mark")) == 2 and tab.count(css(".findings li")) == 1
  expect tab.texts(css(".tally dd")) == ["0", "1", "0", "0"]
}

test "a row that's dropped on an unfinished sheet leaves the good cells ticked" {
  tab = open_tab("/")
  open_label(tab, "Mirror twins")
  punch(tab, "124 24 1235 15 _")
  tab.press("down")
  punch(tab, "145 135 135 1235")
  tab.press("t")
  expect tab.texts(css(".results h2")) == ["18 errors"]
  expect tab.texts(css(".tally dd")) == ["0", "1", "17", "0"]
  expect tab.texts(css(".results article:first-of-type .alignment i")).join("") == "✓✓✓✓✓⇅⇅⇅⇅"
  for cell in 6..=9 {
    expect boxes_at(tab, "slipped", 2, cell) == 1 and boxes_at(tab, "skipped", 2, cell) == 0
  }

  for cell in 1..=4 { expect boxes_at(tab, "skipped", 2, cell) == 1 }
}

test "a slipped cell that has a fault of its own shows that fault, where it landed" {
  tab = open_tab("/")
  slip_after_sa(tab, "123 1256")
  expect last_signs(tab) == ["✓", "✓", "⇅", "⇄"]
  expect boxes_at(tab, "slipped", 4, 3) == 1 and boxes_at(tab, "mirrored", 4, 4) == 1
  expect tab.count(css(".mark")) == 2
  expect tab.texts(css(".tally dd")) == ["1", "1", "0", "0"]
}

test "the caret for a letter that's left out goes before the next cell, even if that slipped" {
  tab = open_tab("/")
  slip_after_sa(tab, "2345")
  expect last_signs(tab) == ["✓", "✓", "∅", "⇅"]
  expect (tab.attribute(css("path.mark"), "d") else "").starts_with("M168 280v")
}

test "the caret for a letter that was pushed off the sheet goes after the last cell" {
  tab = open_tab("/")
  submit_label(tab, "abcdefghijklmno")
  tab.click("Write Label 1")
  punch(tab, "_ _ 1 12 14 145 15 124 1245 125 24 245 13 123 134 1345")
  tab.press("t")

  // The middle of cell 16 is at 870.
  expect (tab.attribute(css("path.mark"), "d") else "").starts_with("M896 28v")
  expect tab.texts(css(".findings li"))[2] == "Skipped cell. Past cell 16, “o” was left out."
}

test "on a backward line, the caret is still between the letter's neighbors" {
  tab = open_tab("/")
  punch(tab, "{"_ ".repeat(14)}1 2345")
  tab.press("t")
  expect tab.texts(css(".tally [data-verdict=backward] dd")) == ["1"]
  expect (tab.attribute(css("path.mark"), "d") else "").starts_with("M844 28v")
}

test "whichever cells slip, a cell is ticked if it's right and in place, or else boxed where it is" {
  // The a is always right and always slips, so that the part isn't a scribble.
  lines = [each(3, 4), 4, 3, each(3, 4)]
  mirrored = each(0, 2, 3)
  tab = open_tab("/")
  reach_third_line(tab)
  for index, (right, swapped) in [("234", "156"), ("1", "4"), ("123", "456"), ("2345", "1256")] {
    tab.press(if lines[index] == 4 { "down" } else { "up" })
    punch(tab, if index == mirrored { swapped } else { right })
  }

  tab.press("t")
  signs = last_signs(tab)
  for index, line in lines {
    kind: Verdict = if index == mirrored {
      :mirrored
    } else if line == 4 {
      :slipped
    } else {
      :right
    }

    expect signs[index] == sign(kind)
    if kind != :right { expect boxes_at(tab, kind.name, line, index + 1) == 1 }
  }

  expect tab.count(css(".mark:not([data-verdict=skipped])")) == signs.count(it => it != "✓")
}

test "the lesson with signs reads back as it's shown, and its signs aren't printed" {
  set_time_limit(120s)
  tab = open_tab("/")
  open_label(tab, "Doors and shelves")
  expect tab.texts(css(".label-lines > li")) == ["Room 12", "Class 5b", "Rs. 1,250", "NO ENTRY"]
  expect tab.texts(css(".hint")) == ["The capital sign is dot 6."]
  write_last_lesson(tab)
  tab.press("t")
  expect tab.texts(css(".hint"))
    == ["A reader finds “Room 12”, “Class 5b”, “Rs. 1,250”, “NO ENTRY”. A clean label."]
  expect tab.texts(css(".caption")).join("") == "Room12Class5bRs.1,250NOENTRY"
}

test "a sheet that's turned after one mirrored cell shows it, and what's still to be written" {
  tab = open_tab("/")
  open_label(tab, "Mirror twins")
  punch(tab, "145")
  tab.press("t")
  expect tab.texts(css(".tally dd")) == ["1", "0", "24", "0"]
  expect tab.texts(css(".findings li"))[..2] == [
    "Mirrored cell. Cell 1 should be “f”, but its columns are swapped. It reads as “d”.",
    "Skipped cell. 7 cells are still to be written, and each counts as skipped.",
  ]
}

test "an added hyphen is judged and read like any other" {
  set_time_limit(120s)
  (hyphen, reading, verdict, finding) = each(
    ("36", "-", "A clean label", ""),
    ("", "", "1 error", "Skipped cell."),
    ("25", ":", "1 error", "Slipped row."),
  )
  tab = open_tab("/")
  submit_label(tab, "Kavrepalanchowk")
  tab.click("Write Label 1")
  punch(tab, "6 13 1 1236 1235 15 1234 1 123 1 1345 14 125 135 {hyphen}")
  tab.press("enter")
  punch(tab, "2456 13")
  tab.press("t")
  expect tab.texts(css(".hint")) == ["A reader finds “Kavrepalancho{reading}”, “wk”. {verdict}."]
  expect tab.texts(css(".findings b")).join("") == finding
  expect badges(tab) == [if finding.is_empty() { "Clean" } else { "Started" }]
}

test "the front is captioned with what a reader finds, and not with what was assigned" {
  tab = open_tab("/")
  press_keys(tab, "1 2 5 space 2 4 space space 6 t")
  expect tab.texts(css(".caption")) == ["h", "i", "□"]
  expect tab.attribute(css(".caption", text: "□"), "x") == "246"
}
