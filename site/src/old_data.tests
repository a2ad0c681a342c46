// Opening what earlier versions of the page saved.
import json
import test_tabs { BrowserTab, css, open_blank_tab }
import ./page_helpers {
  badges, expect_fresh_label, go_to, own_labels, prompts, punch, submit_label,
}
import ./rules/helpers { cells, sheet_of }

with test_tabs

// Earlier versions saved only that a label had been clean. The sheet has these cells on its front.
fn old_attempt(front: Str) -> Text {
  side = sheet_of([cells(front)])
  `{"was_clean": true, "slate": {"back": ` + json.encode(side.turned()) + "}}"
}

fn open_with_old_badge(text: Str, source: Str, front: Str) -> BrowserTab {
  tab = open_blank_tab()
  label = json.fill(`{"id": "own-1", "title": "Label 1", "text": ?, "source": ?}`, text, source)
  tab.store(:local, "labels", `{"last_number": 1, "labels": [` + label + "]}")
  tab.store(:local, "table", json.quote("अ = 1\nए \u{0947} = 15\nभ = 45\nघ = 126\nर = 1235"))
  tab.store(:local, "attempts", `{"own-1": ` + old_attempt(front) + "}")
  tab.visit("/")
  tab
}

test "a lesson keeps its old badge, whatever is on its sheet" {
  tab = open_blank_tab()
  tab.store(:local, "attempts", `{"jars": ` + old_attempt("123456") + "}")
  tab.visit("/")
  tab.press("n")
  expect badges(tab) == ["Clean"] and tab.has_text(css("main"), "1 of 8 written cleanly")
}

test "an old badge is kept for an English label, or if the saved sheet is right as it's spelled now" {
  (text, source, front, is_kept) = each(
    ("ink", "english", "", true),
    ("घर", "teacher", "126 1235", true),
    ("घर", "teacher", "1246 1235", false),
    ("घर", "teacher", "", false),
    ("भए", "teacher", "45 15", false),
  )
  tab = open_with_old_badge(text, source, front)
  expect badges(tab).has("Clean") == is_kept
  tab.click("Write Label 1")
  tab.press("n")
  tab.reload()
  expect badges(tab).has("Clean") == is_kept
}

test "an old badge that was lost comes back only when the mended sheet is turned over" {
  tab = open_with_old_badge("घर", "teacher", "12 1235")
  expect badges(tab) == ["Started"]
  tab.click("Write Label 1")
  tab.press("6")
  expect badges(tab) == ["Started"]
  tab.click("Write Label 1")
  tab.press("t")
  expect badges(tab) == ["Clean"]
}

test "a label from before capitals were marked keeps its cells, its sheet and its badge" {
  set_time_limit(120s)
  sugar = "234 136 1245 1 1235"
  tab = open_with_old_badge("Sugar", "english", sugar)
  if each(false, true) {
    front = sheet_of([cells(sugar)])
    earned = `{"clean_front": ` + json.encode(front) + ", " + old_attempt(sugar)[1..]
    tab.store(:local, "attempts", `{"own-1": ` + earned + "}")
  }

  tab.store(:local, "label-draft", `{"text": "Sugar", "source": "english"}`)
  tab.reload()
  go_to(tab, "Labels")
  tab.click("Add label")
  for _ in 0..2 {
    expect badges(tab) == ["Clean"] and own_labels(tab) == ["sugar", "Sugar"]
    expect prompts(tab, "Label 2") == "⇧Sugar" and prompts(tab, "Label 1") == "sugar"
    tab.reload()
  }

  tab.press("t")
  expect tab.texts(css(".hint")) == ["A reader finds “sugar”. A clean label."]
  expect prompts(tab, "Label 2") == "⇧Sugar"
  punch(tab, "6 {sugar}")
  tab.press("t")
  expect badges(tab) == ["Clean", "Clean"]
}

test "a sheet and a badge that an earlier version left behind go to no new label" {
  tab = open_blank_tab()
  tab.store(:local, "attempts", `{"own-1": ` + old_attempt("135 24 123") + "}")
  tab.visit("/")
  submit_label(tab, "milk")
  expect_fresh_label(tab, "milk")
}
