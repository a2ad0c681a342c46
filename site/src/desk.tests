import random
import test_tabs { BrowserTab, css, open_blank_tab, open_tab }
import ./page_helpers { center, open_label, press_keys, told }

with test_tabs

test "each label keeps its own sheet, and undo doesn't cross between them" {
  tab = open_tab("/")
  press_keys(tab, "1 2")
  tab.click("Labels")
  tab.press("3")
  expect tab.texts(css(".cards .badge")) == ["Started"]
  tab.click("Write Mirror twins")
  expect tab.is_focused(css("#slate"))
  tab.press("ctrl+z")
  expect told(tab) == "There's nothing to undo." and tab.count(css(".back .dot")) == 0
  open_label(tab, "Kitchen jars")
  expect tab.count(css(".back .dot")) == 2
}

test "a reload keeps the label, the hints, the sheet and the stylus" {
  tab = open_tab("/")
  open_label(tab, "Small words")
  tab.click("From memory")
  press_keys(tab, "1 g space")
  tab.reload()
  expect tab.texts(css(".label-lines > li")) == ["this way up", "do not bend", "keep it dry"]
  expect center(tab, ".back .dot") == "880,36" and tab.count(css(".ring")) == 0
  expect told(tab).ends_with("Line 3, cell 2 has no dots.")
}

test "two tabs write on the same sheet, and neither can undo the other's work" {
  first = open_tab("/")
  second = open_tab("/")
  first.press("1")
  second.press("2")
  first.press("ctrl+z")
  expect first.count(css(".back .dot")) == 2 and second.count(css(".back .dot")) == 2
}

test "the slate still works when nothing can be saved" {
  tab = open_tab("/")
  tab.set_storage_full(true)
  press_keys(tab, "1 2 space 1")
  expect tab.count(css(".back .dot")) == 3
}

test "a saved stylus that's off the sheet gives way to a fresh one" {
  tab = open_blank_tab()
  tab.store(:local, "attempts", `{"jars": {"slate": {"index": 99}}}`)
  tab.visit("/")
  tab.press("1")
  expect center(tab, ".back .dot") == "880,36"
}

table Key     | name_on_keyboard: Str {
  dot_1       | "1"
  dot_5       | "5"
  flatten     | "backspace"
  next_cell   | "space"
  fresh_sheet | "n"
  undo        | "ctrl+z"
  redo        | "ctrl+shift+z"
}

// The first line's dots, each as a cell and a number, and the cell that the stylus is in.
data ModelSheet { dots: Set<(Int, Int)> = Set(), cell: Int = 1 }

data ModelDesk {
  now: ModelSheet = ModelSheet {},
  past: List<ModelSheet> = [],
  future: List<ModelSheet> = [],
}

fn ModelDesk.press(edit self, key: Key) {
  before = copy @now
  match key {
    :dot_1 => _ = @now.dots.add((before.cell, 1))
    :dot_5 => _ = @now.dots.add((before.cell, 5))
    :flatten => @now.dots.retain(dot => dot.0 != before.cell)
    :next_cell => @now.cell = min(before.cell + 1, 16)
    :fresh_sheet => @now = ModelSheet {}
    :undo => if @past.pop() is some(earlier) { @future.push(replace(edit @now, earlier)) }
    :redo => if @future.pop() is some(later) { @past.push(replace(edit @now, later)) }
  }

  if key is not :undo | :redo and @now.dots != before.dots {
    @past.push(before)
    @future.clear()
  }
}

fn expect_sheet(tab: BrowserTab, expected: ModelSheet) {
  expect tab.texts(css(".close-up h2")) == ["Line 1, cell {expected.cell}, from the back"]
  expect tab.count(css(".back .dot")) == expected.dots.size
  for (cell, number) in expected.dots {
    (x, y) = if number == 1 { (932 - 52 * cell, 36) } else { (912 - 52 * cell, 56) }
    expect tab.count(css(".back .dot[cx='{x}'][cy='{y}']")) == 1
  }
}

// Opening a tab is slow, so this is one long run and not many generated ones.
test "a long run of writing, undo and redo agrees with a plain model, and is saved" {
  set_time_limit(120s)
  tab = open_tab("/")
  var model = ModelDesk {}, rng = random.new(8)
  for _ in 0..100 {
    key = Key.all[rng.below(Key.all.size)]
    for _ in 0..=rng.below(3) {
      tab.press(key.name_on_keyboard)
      model.press(key)
      expect_sheet(tab, model.now)
    }
  }

  tab.reload()
  expect_sheet(tab, model.now)
}
