// Labels that are spelled with the teacher's table, and follow its changes.
import test_tabs { css, open_tab }
import ./page_helpers { enter_table, go_to, open_nepali_label, prompts, punch, submit_label }
import ./rules/letter_table { devanagari_text }

with test_tabs

test "a teacher's table is kept, and is used to trace, read and check a label" {
  tab = open_nepali_label()
  tab.reload()
  expect tab.texts(css(".chart b")) == ["घ", "र"]
  expect tab.texts(css(".hint")) == ["“घ” is dots 1-2-6."]
  punch(tab, "126 2456")
  tab.press("t")
  expect tab.texts(css(".hint")) == ["A reader finds “घ□”. 1 error."]
  expect tab.texts(css(".findings b")) == ["Mirrored cell."]
}

test "a full vowel after a consonant is written with an अ between them" {
  set_time_limit(120s)
  (punched, verdict) = each(
    ("45 1 15 13 135", "A reader finds “भएको”. A clean label."),
    ("45 15 13 135", "A reader finds “भेको”. 1 error."),
  )
  tab = open_nepali_label(devanagari_text, "भएको")
  punch(tab, punched)
  tab.press("t")
  expect tab.texts(css(".hint")) == [verdict]
  expect tab.texts(css(".findings li"))
    == if verdict.contains("clean") { [] } else { ["Skipped cell. At cell 2, “अ” was left out."] }
}

test "a label waits, with its sheet, while the table lacks one of its letters" {
  tab = open_nepali_label()
  punch(tab, "126 123")
  enter_table(tab, "घ = 126")
  go_to(tab, "Labels")
  expect tab.is_disabled("Write Label 1")
  go_to(tab, "Slate")
  expect tab.has_text(css("main"), "Label 1 can't be written now. The letter table has no “र”.")
  tab.press("n")

  enter_table(tab, "घ = 126\nर = 123")
  go_to(tab, "Slate")
  tab.press("t")
  expect tab.texts(css(".hint")) == ["A reader finds “घर”. A clean label."]
}

test "a label is refused, or waits, while its table lacks a sign that it needs" {
  set_time_limit(120s)
  tab = open_nepali_label("a = 1\nb = 12\n[capital] = 6", "Ab")
  enter_table(tab, "a = 1\nb = 12")
  go_to(tab, "Slate")
  expect tab.has_text(css("main"), "can't be written now. The letter table has no capital sign.")
  submit_label(tab, "Ab")
  expect tab.texts(css("form [role=alert]")) == ["The letter table has no capital sign."]
  expect tab.is_disabled("Write Label 1")
  tab.click("Mark capitals")
  expect tab.count(css("form [role=alert]")) == 0
  tab.click("Add label")
  expect prompts(tab, "Label 2") == "ab"
}

test "a long word is refused until the teacher's table has a hyphen" {
  set_time_limit(120s)
  word = "a".repeat(16)
  tab = open_tab("/")
  enter_table(tab, "a = 1")
  tab.click("Set a label with it")
  submit_label(tab, word)
  expect tab.texts(css("form [role=alert]"))
    == ["“{word}” takes more than the 15 cells that fit on a line."]
  enter_table(tab, "a = 1\n- = 36")
  submit_label(tab, word)
  tab.click("Write Label 1")
  expect tab.texts(css(".label-lines > li")) == ["a".repeat(14) + "-", "aa"]
}
