import test_tabs { BrowserTab, css, open_tab }
import ./page_helpers { center, click_dot, press_keys, submit_label }

with test_tabs

test "tracing shows the guide's two lines mirrored, from right to left" {
  tab = open_tab("/")
  expect tab.texts(css(".label-lines > li")) == ["tea", "rice", "salt"]
  expect tab.texts(css(".prompt")).join("") == "aetecir"
  expect center(tab, "[data-row='1'][data-cell='3'] .ring") == "776,36"
  expect tab.texts(css(".big-window .traced b")).sorted() == ["2", "3", "4", "5"]
  expect tab.texts(css(".hint")) == ["“t” is dots 2-3-4-5."]
  tab.press("g")
  expect tab.texts(css(".prompt")).join("") == "tlas"
  expect tab.texts(css(".label-lines [aria-current=true]")) == ["salt"]
}

// Clicks each notch of the guide that has a ring drawn on it, and returns how many there were.
fn click_rings(tab: BrowserTab) -> Int {
  var clicked = 0
  for row in 1..=2 {
    for cell in 1..=16 {
      window = "[data-row='{row}'][data-cell='{cell}']"
      if tab.count(css("{window} .ring")) == 0 { continue }
      for dot in 1..=6 {
        (x, y) = center(tab, "{window} [data-dot='{dot}']").cut(',')
        if tab.count(css(".ring[cx='{x}'][cy='{y else ""}']")) == 0 { continue }
        click_dot(tab, row, cell, dot)
        clicked += 1
      }
    }
  }

  clicked
}

test "clicking just the rings that are drawn gives a clean label, at every stop of the guide" {
  tab = open_tab("/")
  submit_label(tab, "a cab a bad ace\nw\nx\ni\nu\nh")
  tab.click("Write Label 1")
  for rings in [18 + 4, 4 + 2, 3 + 3] {
    expect tab.count(css(".ring")) == rings and click_rings(tab) == rings
    tab.press("g")
  }

  tab.press("t")
  expect tab.texts(css(".results h2")) == ["A clean label"]
}

test "the harder hints show the reader's cells, and then none" {
  tab = open_tab("/")
  tab.click("Mirror it")
  expect tab.count(css(".ring, .prompt, .traced, .hint")) == 0
  first_cell = css(".label-lines > :first-child li:first-child svg")
  expect tab.attribute(first_cell, "aria-label") == "dots 2-3-4-5"
  expect center(tab, ".chart li:first-child .raised") == "5,5"
  expect tab.count(css(".braille")) == 11 + 26 + 10 + 9 + 3
  tab.click("From memory")
  expect tab.count(css(".braille, .ring")) == 0
}

test "the chart has each sign's caption, name and cell" {
  tab = open_tab("/")
  expect tab.texts(css(".chart [role=img]:not(svg)")) == ["#", "ltr", "⇧"]
  expect tab.texts(css(".chart small")) == ["number sign", "letter sign", "capital sign"]
  for from_end, dots in ["dot 6", "dots 5-6", "dots 3-4-5-6"] {
    expect tab.attribute(css(".chart li:nth-last-child({from_end + 1}) svg"), "aria-label") == dots
  }
}

test "the front is captioned with what a reader finds, and not with what was assigned" {
  tab = open_tab("/")
  press_keys(tab, "1 2 5 space 2 4 space space 6 t")
  expect tab.texts(css(".caption")) == ["h", "i", "□"]
  expect tab.attribute(css(".caption", text: "□"), "x") == "246"
}
