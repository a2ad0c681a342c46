import test_tabs { BrowserTab, css, open_tab, role, wait }
import ./page_helpers { center, click_dot, press_keys, told }

with test_tabs

test "a dent at the top right of the back is a bump at the top left of the front" {
  tab = open_tab("/")
  click_dot(tab, 1, 1, 1)
  expect told(tab) == "Pressed dot 1, top right. Line 1, cell 1 has dot 1."

  // The drawing is 960 wide, and 880 + 80 = 960.
  expect center(tab, "[data-row='1'][data-cell='1'] [data-dot='1']") == "880,36"
  expect center(tab, ".back .dot") == "880,36"
  expect center(tab, ".front .dot") == "80,36"
  expect tab.count(css(".face-up")) == 0
  tab.click("Turn over")
  expect tab.count(css(".face-up")) == 1
}

test "the same window writes two lines lower once the guide has moved down" {
  tab = open_tab("/")
  tab.click("Guide down")
  expect told(tab) == "The guide is now on lines 3 and 4. Line 3, cell 1 has no dots."
  expect tab.texts(css(".engraving")) == ["← 3", "← 4"]
  click_dot(tab, 2, 3, 6)
  expect told(tab) == "Pressed dot 6, bottom left. Line 4, cell 3 has dot 6."
  expect center(tab, ".back .dot") == "756,328"
  expect center(tab, ".front .dot") == "204,328"
}

test "a move that can't be made says why" {
  tab = open_tab("/")
  tab.click("Guide up")
  expect told(tab) == "The guide is already at the top of the sheet."
}

test "a blank sheet says what to do, until the first dot" {
  tab = open_tab("/")
  expect tab.is_visible("This is the back of the sheet.")
  click_dot(tab, 1, 1, 1)
  expect not tab.is_visible("This is the back of the sheet.")
}

test "on a phone every screen fits, and a tap on a window only moves the stylus" {
  set_time_limit(120s)
  tab = open_tab("/")
  tab.resize(360, 740)
  wait(1s)
  expect not tab.overflows_horizontally(css("html"))

  // This is the middle of dot 1.
  tab.point_at(css("[data-row='2'][data-cell='3']"), 12.0, 8.0)
  tab.pointer_down()
  tab.pointer_up()
  expect told(tab) == "Line 2, cell 3 has no dots."

  press_keys(tab, "1 t")
  for screen in ["Slate", "Labels", "Letter table"] {
    tab.click(role(:tab, screen))
    expect not tab.overflows_horizontally(css("html"))
  }
}

// Scrolls to the button and clicks it, and returns how far it then moved.
fn jump_after_click(tab: BrowserTab, button: Str) -> F64 {
  tab.focus(button)
  before = tab.bounding_box(button).y
  tab.click(button)
  tab.bounding_box(button).y - before
}

test "in a narrow window, a click in the close-up doesn't scroll it away" {
  set_time_limit(120s)
  tab = open_tab("/")
  tab.resize(900, 650)
  wait(1s)
  expect jump_after_click(tab, "Press dot 1, top right") == 0.0
}

test "in any window, the slate's buttons stay under the mouse that clicks them" {
  set_time_limit(120s)
  tab = open_tab("/")
  for (width, height) in [(1280, 400), (910, 430), (683, 650)] {
    tab.resize(width, height)
    wait(1s)
    for button in ["Press dot 6, bottom left", "Flatten cell", "Undo", "Describe line", "Trace"] {
      expect jump_after_click(tab, button) == 0.0
    }
  }
}

test "random use never breaks the page" {
  set_time_limit(120s)
  open_tab("/").run_random_steps(150)
}
