import test_tabs { BrowserTab, css }

pub fn told(tab: BrowserTab) -> Text { tab.texts(css("#narration .message"))[0] }

// Clicks in the guide. Cells count from the right, and dots have the reader's numbers.
pub fn click_dot(tab: BrowserTab, row: Int, cell: Int, dot: Int) {
  tab.click(css("[data-row='{row}'][data-cell='{cell}'] [data-dot='{dot}']"))
}

// Where the one circle that matches is drawn.
pub fn center(tab: BrowserTab, selector: Str) -> Text {
  "{tab.attribute(css(selector), "cx") else "?"},{tab.attribute(css(selector), "cy") else "?"}"
}

// Presses each key in turn, as in "1 2 space".
pub fn press_keys(tab: BrowserTab, keys: Str) {
  for key in keys.words() { tab.press(key) }
}

// Punches cells such as "125 24" by their dot numbers, and passes over a window for each "_".
pub fn punch(tab: BrowserTab, cells: Str) {
  for numbers in cells.words() {
    for number in numbers.chars {
      if number != '_' { tab.press("{number}") }
    }

    tab.press("space")
  }
}

// Writes "tea", "rice" and "salt" without a slip.
pub fn write_first_lesson(tab: BrowserTab) {
  punch(tab, "2345 15 1")
  tab.press("enter")
  punch(tab, "1235 24 14 15")
  tab.press("g")
  punch(tab, "234 1 123 2345")
}

// Writes "Doors and shelves" without a slip.
pub fn write_last_lesson(tab: BrowserTab) {
  punch(tab, "6 1235 135 135 134 _ 3456 1 12")
  tab.press("enter")
  punch(tab, "6 14 123 1 234 234 _ 3456 15 56 12")
  tab.press("g")
  punch(tab, "6 1235 234 256 _ 3456 1 2 12 15 245")
  tab.press("enter")
  punch(tab, "6 6 1345 135 _ 6 6 15 1345 2345 1235 13456")
}
