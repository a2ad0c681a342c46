import test_tabs { css, open_tab }
import ./page_helpers { center, press_keys }

with test_tabs

test "tracing shows the guide's two lines mirrored, from right to left" {
  tab = open_tab("/")
  expect tab.texts(css(".label-lines > li")) == ["tea", "rice", "salt"]
  expect tab.texts(css(".prompt")).join("") == "aetecir"
  expect center(tab, "[data-row='1'][data-cell='3'] .ring") == "776,36"
  expect tab.texts(css(".big-window .traced b")).sorted() == ["2", "3", "4", "5"]
  expect tab.texts(css(".hint")) == ["“t” is dots 2-3-4-5."]
  tab.press("g")
  expect tab.texts(css(".prompt")).join("") == "tlas"
  expect tab.texts(css(".label-lines [aria-current=true]")) == ["salt"]
}

test "the harder hints show the reader's cells, and then none" {
  tab = open_tab("/")
  tab.click("Mirror it")
  expect tab.count(css(".ring, .prompt, .traced, .hint")) == 0
  first_cell = css(".label-lines > :first-child li:first-child svg")
  expect tab.attribute(first_cell, "aria-label") == "dots 2-3-4-5"
  expect center(tab, ".chart li:first-child .raised") == "5,5"
  expect tab.count(css(".braille")) == 11 + 26
  tab.click("From memory")
  expect tab.count(css(".braille, .ring")) == 0
}

test "the front is captioned with what a reader finds, and not with what was assigned" {
  tab = open_tab("/")
  press_keys(tab, "1 2 5 space 2 4 space space 6 t")
  expect tab.texts(css(".caption")) == ["h", "i", "□"]
  expect tab.attribute(css(".caption", text: "□"), "x") == "246"
}
