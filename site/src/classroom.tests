// Adding and removing labels of one's own.
import test_tabs { css, open_tab }
import ./page_helpers {
  badges, enter_table, go_to, open_label, own_labels, punch, submit_label, told, write_last_lesson,
}

with test_tabs

test "a label of one's own is kept, and can be written" {
  (is_ticked, numbers, shown) =
    each((true, "6 125 24 _ 6 134 1", "Hi Ma"), (false, "125 24 _ 134 1", "hi ma"))
  tab = open_tab("/")
  go_to(tab, "Labels")
  expect tab.is_checked("Mark capitals")
  if not is_ticked { tab.click("Mark capitals") }
  submit_label(tab, "Hi Ma")
  expect tab.value("New label") == ""

  // The label keeps its own choice.
  tab.click("Mark capitals")
  tab.reload()
  expect own_labels(tab) == [shown]
  tab.click("Write Label 1")
  expect tab.texts(css(".label-lines > li")) == [shown]
  punch(tab, numbers)
  tab.press("t")
  expect tab.texts(css(".hint")) == ["A reader finds “{shown}”. A clean label."]
  expect badges(tab) == ["Clean"]
}

test "a label that can't be written is refused, and stays in the form to be mended" {
  (text, problem) = each(
    (" ", "A label needs at least one letter."),
    ("room #4", "The letter table has no “#”."),
    ("a".repeat(86), "This takes 7 lines, and the sheet has 6."),
    ("a\nb\nc\nd\ne\nf\ng", "This takes 7 lines, and the sheet has 6."),
  )
  tab = open_tab("/")
  submit_label(tab, text)
  expect tab.texts(css("form [role=alert]")) == [problem] and tab.count(css(".own h3")) == 0
  go_to(tab, "Slate")
  go_to(tab, "Labels")
  expect tab.value("New label") == text
}

test "a typed ’ is an apostrophe on the card, in the brief and to a reader" {
  tab = open_tab("/")
  submit_label(tab, "ma’s")
  expect own_labels(tab) == ["ma's"]
  tab.click("Write Label 1")
  expect tab.texts(css(".label-lines > li")) == ["ma's"]
  punch(tab, "134 1 3 234")
  tab.press("t")
  expect tab.texts(css(".hint")) == ["A reader finds “ma's”. A clean label."]
}

test "an unticked label's card has small letters in any script" {
  tab = open_tab("/")
  enter_table(tab, "é = 123456\nд = 145")
  tab.click("Set a label with it")
  tab.click("Mark capitals")
  submit_label(tab, "ÉД")
  expect own_labels(tab) == ["éд"]
}

test "removing the label that's being written asks first, and leaves nothing of it" {
  tab = open_tab("/")
  submit_label(tab, "ink")
  tab.click("Write Label 1")
  punch(tab, "24")
  go_to(tab, "Labels")
  tab.click("Remove Label 1")
  tab.click("Cancel")
  expect tab.texts(css(".own .swatch")) == ["ink"]
  tab.click("Remove Label 1")
  tab.click("Remove")
  expect tab.count(css(".own h3")) == 0 and tab.stored(:local, "attempts") == `{}`
  go_to(tab, "Slate")
  tab.press("ctrl+z")
  expect told(tab) == "There's nothing to undo."
  expect tab.texts(css(".label-lines > li")) == ["tea", "rice", "salt"]
}

test "the last lesson leads on to one's own labels, whose numbers aren't used twice" {
  set_time_limit(120s)
  tab = open_tab("/")
  open_label(tab, "Doors and shelves")
  write_last_lesson(tab)
  tab.press("t")
  expect tab.texts(css(".results h2")) == ["A clean label"]
  expect tab.count(css(".results button")) == 0

  submit_label(tab, "ink")
  submit_label(tab, "oil")
  tab.click("Remove Label 2")
  tab.click("Remove")
  submit_label(tab, "milk")
  expect tab.texts(css(".own h3")) == ["Label 1", "Label 3"] and own_labels(tab) == ["ink", "milk"]
  go_to(tab, "Slate")
  expect tab.texts(css(".results button")) == ["Next: Label 1"]
}
