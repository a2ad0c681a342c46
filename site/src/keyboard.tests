// These tests only press keys, so nothing here gets the focus unless a person could give it.
import test_tabs { BrowserTab, css, open_tab, role }
import ./page_helpers { press_keys, punch, told }

with test_tabs

// Presses Tab, or Shift+Tab, until the target has the focus.
fn reach(tab: BrowserTab, target: Str, key: Str = "tab") {
  for _ in 0..30 {
    if tab.is_focused(target) { break }
    tab.press(key)
  }

  expect tab.is_focused(target)
}

fn use(tab: BrowserTab, button: Str, key: Str = "tab") {
  reach(tab, button, key)
  tab.press("enter")
}

fn type_keys(tab: BrowserTab, text: Str) {
  for character in text.chars {
    match character {
      ' ' => tab.press("space")
      '\n' => tab.press("enter")
      else => tab.press("{character}")
    }
  }
}

test "the first label in README.md goes as it says" {
  tab = open_tab("/")
  press_keys(tab, "2 3 4 5 space 2 4 space 1 enter")
  press_keys(tab, "1 2 3 5 space 2 4 space 1 4 space 1 5 g")
  press_keys(tab, "2 3 4 space 1 space 1 2 3 space 2 3 4 5 t")
  expect tab.texts(css(".hint")) == ["A reader finds “tia”, “rice”, “salt”. 1 error."]
  expect tab.texts(css(".findings li"))
    == ["Mirrored cell. Cell 2 should be “e”, but its columns are swapped. It reads as “i”."]
  press_keys(tab, "t shift+g space backspace 1 5 t")
  expect tab.texts(css(".hint")) == ["A reader finds “tea”, “rice”, “salt”. A clean label."]
}

test "the whole job can be done by keyboard alone" {
  set_time_limit(120s)
  tab = open_tab("/")

  // The table's letters and digits are the slate's keys too, and mustn't reach it.
  reach(tab, role(:tab, "Slate"))
  press_keys(tab, "right right")
  reach(tab, "Letters")
  type_keys(tab, "घ = 126\nt = 2345\na = 1\n? = 236")
  use(tab, "Save table")
  expect tab.is_visible("The table was saved.") and tab.texts(css(".preview h3")) == ["4 letters"]

  use(tab, "Set a label with it")
  type_keys(tab, "घ a\nat\n?")
  use(tab, "Add label")
  expect tab.is_visible("The label was added.")
  use(tab, "Write Label 1")
  expect tab.texts(css(".label-lines > li")) == ["घ a", "at", "?"]
  expect tab.texts(css(".hint")) == ["“घ” is dots 1-2-6."]

  use(tab, "From memory")
  expect tab.attribute("From memory", "aria-pressed") == "true" and tab.count(css(".hint")) == 0

  // The a of "at" is mirrored.
  reach(tab, css("#slate"), key: "shift+tab")
  punch(tab, "126 _ 1")
  tab.press("enter")
  punch(tab, "4 2345")
  tab.press("g")
  punch(tab, "236")
  tab.press("t")
  expect told(tab) == "The sheet is face up, and reads from left to right."
  expect tab.texts(css(".hint")) == ["A reader finds “घ a”, “□t”, “?”. 1 error."]
  expect tab.texts(css(".findings li"))
    == ["Mirrored cell. Cell 1 should be “a”, but its columns are swapped."]

  press_keys(tab, "t shift+g down backspace 1 t")
  expect tab.texts(css(".hint")) == ["A reader finds “घ a”, “at”, “?”. A clean label."]
  reach(tab, role(:tab, "Slate"), key: "shift+tab")
  tab.press("right")
  expect tab.texts(css(".cards .badge")) == ["Clean"]
}

test "a sample, a label's letters, its removal and the help need no pointer either" {
  set_time_limit(120s)
  tab = open_tab("/")
  reach(tab, role(:tab, "Slate"))
  press_keys(tab, "right right")
  use(tab, "Start from English")
  use(tab, "Save table", key: "shift+tab")

  reach(tab, role(:tab, "Letter table"), key: "shift+tab")
  tab.press("left")
  reach(tab, "New label")
  type_keys(tab, "ink")
  reach(tab, "Spell it with")
  tab.press("down")
  reach(tab, "Mark capitals")
  tab.press("space")
  expect not tab.is_checked("Mark capitals")
  use(tab, "Add label")
  expect tab.texts(css(".own .muted")) == ["Teacher's table"]

  use(tab, "Remove Label 1")
  use(tab, "Remove")
  expect tab.is_visible("Label 1 was removed.") and tab.count(css(".own h3")) == 0

  use(tab, "Help and keys", key: "shift+tab")
  expect tab.count(css(".key-lists")) == 1
  tab.press("escape")
  expect tab.count(css(".key-lists")) == 0 and tab.is_focused("Help and keys")
}
