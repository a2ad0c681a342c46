import test_tabs { BrowserTab, css, open_tab, role }
import ./page_helpers { punch, told }

with test_tabs

fn go_to(tab: BrowserTab, screen: Str) { tab.click(role(:tab, screen)) }

fn submit_label(tab: BrowserTab, text: Str) {
  go_to(tab, "Labels")
  tab.type("New label", text)
  tab.click("Add label")
}

test "a label of one's own is kept, and can be written" {
  tab = open_tab("/")
  submit_label(tab, "Hi Ma")
  expect tab.value("New label") == ""
  tab.reload()
  go_to(tab, "Labels")
  tab.click("Write Label 1")
  punch(tab, "125 24 _ 134 1")
  tab.press("t")
  expect tab.texts(css(".hint")) == ["A reader finds “hi ma”. A clean label."]
}

test "a label that can't be written is refused, and stays in the form to be mended" {
  (text, problem) = each(
    (" ", "A label needs at least one letter."),
    ("room 4", "The letter table has no “4”."),
    ("misunderstanding", "“misunderstanding” takes more than the 15 cells that fit on a line."),
    ("a\nb\nc\nd\ne\nf\ng", "This takes 7 lines, and the sheet has 6."),
  )
  tab = open_tab("/")
  submit_label(tab, text)
  expect tab.texts(css("form [role=alert]")) == [problem] and tab.count(css(".own h3")) == 0
  go_to(tab, "Slate")
  go_to(tab, "Labels")
  expect tab.value("New label") == text
}

test "removing the label that's being written asks first, and leaves nothing of it" {
  tab = open_tab("/")
  submit_label(tab, "ink")
  tab.click("Write Label 1")
  punch(tab, "24")
  go_to(tab, "Labels")
  tab.click("Remove Label 1")
  tab.click("Cancel")
  expect tab.texts(css(".own .swatch")) == ["ink"]
  tab.click("Remove Label 1")
  tab.click("Remove")
  expect tab.count(css(".own h3")) == 0 and tab.stored(:local, "attempts") == `{}`
  go_to(tab, "Slate")
  tab.press("ctrl+z")
  expect told(tab) == "There's nothing to undo."
  expect tab.texts(css(".label-lines > li")) == ["tea", "rice", "salt"]
}
