import test_tabs { BrowserTab, css, open_tab, role }

pub fn told(tab: BrowserTab) -> Text { tab.texts(css("#narration .message"))[0] }

// Clicks in the guide. Cells count from the right, and dots have the reader's numbers.
pub fn click_dot(tab: BrowserTab, row: Int, cell: Int, dot: Int) {
  tab.click(css("[data-row='{row}'][data-cell='{cell}'] [data-dot='{dot}']"))
}

// Where the one circle that matches is drawn.
pub fn center(tab: BrowserTab, selector: Str) -> Text {
  "{tab.attribute(css(selector), "cx") else "?"},{tab.attribute(css(selector), "cy") else "?"}"
}

// Presses each key in turn, as in "1 2 space".
pub fn press_keys(tab: BrowserTab, keys: Str) {
  for key in keys.words() { tab.press(key) }
}

// Punches cells such as "125 24" by their dot numbers, and passes over a window for each "_".
pub fn punch(tab: BrowserTab, cells: Str) {
  for numbers in cells.words() {
    for number in numbers.chars {
      if number != '_' { tab.press("{number}") }
    }

    tab.press("space")
  }
}

// Writes "tea" and "rice" without a slip, and moves the guide down.
pub fn reach_third_line(tab: BrowserTab) {
  punch(tab, "2345 15 1")
  tab.press("enter")
  punch(tab, "1235 24 14 15")
  tab.press("g")
}

// Writes "tea", "rice" and "salt" without a slip.
pub fn write_first_lesson(tab: BrowserTab) {
  reach_third_line(tab)
  punch(tab, "234 1 123 2345")
}

// Writes "Doors and shelves" without a slip.
pub fn write_last_lesson(tab: BrowserTab) {
  punch(tab, "6 1235 135 135 134 _ 3456 1 12")
  tab.press("enter")
  punch(tab, "6 14 123 1 234 234 _ 3456 15 56 12")
  tab.press("g")
  punch(tab, "6 1235 234 256 _ 3456 1 2 12 15 245")
  tab.press("enter")
  punch(tab, "6 6 1345 135 _ 6 6 15 1345 2345 1235 13456")
}

pub fn go_to(tab: BrowserTab, screen: Str) { tab.click(role(:tab, screen)) }

pub fn open_label(tab: BrowserTab, title: Str) {
  go_to(tab, "Labels")
  tab.click("Write {title}")
}

pub fn submit_label(tab: BrowserTab, text: Str) {
  go_to(tab, "Labels")
  tab.type("New label", text)
  tab.click("Add label")
}

pub fn enter_table(tab: BrowserTab, text: Str) {
  go_to(tab, "Letter table")
  tab.type("Letters", text)
  tab.click("Save table")
}

// Opens a tab, saves this table, and begins a label that's spelled with it.
pub fn open_nepali_label(letters: Str = "घ = 126\nर = १२३५", label: Str = "घर") -> BrowserTab {
  tab = open_tab("/")
  enter_table(tab, letters)
  tab.click("Set a label with it")
  expect tab.is_focused("New label")
  submit_label(tab, label)
  tab.click("Write Label 1")
  tab
}

// The text on each card of one's own.
pub fn own_labels(tab: BrowserTab) -> List<Text> {
  go_to(tab, "Labels")
  tab.texts(css(".own .swatch"))
}

pub fn badges(tab: BrowserTab) -> List<Text> {
  go_to(tab, "Labels")
  tab.texts(css(".cards .badge"))
}

// Opens the label, and gives the captions under its windows, from right to left.
pub fn prompts(tab: BrowserTab, title: Str) -> Text {
  open_label(tab, title)
  tab.texts(css(".prompt")).reversed().join("")
}

// Opens the label that was added last, which has to be as good as new.
pub fn expect_fresh_label(tab: BrowserTab, text: Str) {
  go_to(tab, "Labels")
  expect tab.texts(css(".own > :last-child .swatch")) == [text]
  expect tab.count(css(".own > :last-child .badge")) == 0
  tab.click(css(".own > :last-child [aria-label^='Write']"))
  expect told(tab).starts_with("The sheet is face down") and tab.count(css(".back .dot")) == 0
}
