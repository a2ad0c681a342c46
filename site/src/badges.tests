// When a label shows its Clean badge. Badges that earlier versions saved are in old_data.tests.
import random
import test_tabs { css, open_tab }
import ./page_helpers {
  badges, enter_table, go_to, open_label, open_nepali_label, press_keys, punch, write_first_lesson,
}

with test_tabs

test "a label counts as clean once it's turned over with no errors, and stays so" {
  tab = open_tab("/")
  press_keys(tab, "t")
  expect not tab.is_visible("Next: The first ten letters")
  press_keys(tab, "t")
  write_first_lesson(tab)
  tab.click("Labels")
  expect tab.has_text(css("main"), "0 of 8 written cleanly")
  go_to(tab, "Slate")
  tab.click("Turn over")
  tab.click("Next: The first ten letters")
  expect tab.texts(css(".label-lines > li")) == ["bag", "badge", "cabbage"]
  open_label(tab, "Kitchen jars")
  tab.press("n")
  tab.click("Labels")
  expect tab.has_text(css("main"), "1 of 8 written cleanly")
  expect tab.texts(css(".cards .badge")) == ["Clean"]
}

test "a label shows Clean only while it's spelled with the cells that earned it" {
  tab = open_nepali_label()
  punch(tab, "126 1235")
  tab.press("t")
  expect badges(tab) == ["Clean"]
  go_to(tab, "Slate")
  tab.click("Fresh sheet")
  expect badges(tab) == ["Clean"]
  enter_table(tab, "घ = 1246\nर = 1235")
  expect badges(tab) == []
  tab.reload()
  expect badges(tab) == []
  enter_table(tab, "घ = 126\nर = 1235")
  expect badges(tab) == ["Clean"]
}

// Opening a tab is slow, so this is one long run and not many generated ones.
test "after any work, a label shows Clean just if it was last clean as it's spelled now" {
  set_time_limit(120s)
  tab = open_nepali_label("घ = 1", "घ")
  var rng = random.new(3), spelled = "1", punched = "", earned = ""
  for _ in 0..40 {
    dots = ["1", "12"][rng.below(2)]
    go_to(tab, "Slate")
    match rng.below(7) {
      0 | 1 => {
        tab.click("Fresh sheet")
        punch(tab, dots)
        punched = dots
      }
      2 | 3 => {
        press_keys(tab, "t t")
        if punched == spelled { earned = punched }
      }
      4 | 5 => {
        spelled = if spelled == "1" { "12" } else { "1" }
        enter_table(tab, "घ = {spelled}")
      }
      else => tab.reload()
    }

    expect badges(tab).has("Clean") == (earned == spelled)
  }
}
