// The hints: rings to trace, their captions and sentences, and the reader's cells to mirror.
import test_tabs { BrowserTab, css, open_tab }
import ./page_helpers {
  center, click_dot, enter_table, open_label, open_nepali_label, own_labels, prompts, punch,
  submit_label,
}
import ./rules/letter_table { devanagari_text }

with test_tabs

test "tracing shows the guide's two lines mirrored, from right to left" {
  tab = open_tab("/")
  expect tab.texts(css(".label-lines > li")) == ["tea", "rice", "salt"]
  expect tab.texts(css(".prompt")).join("") == "aetecir"
  expect center(tab, "[data-row='1'][data-cell='3'] .ring") == "776,36"
  expect tab.texts(css(".big-window .traced b")).sorted() == ["2", "3", "4", "5"]
  expect tab.texts(css(".hint")) == ["“t” is dots 2-3-4-5."]
  tab.press("g")
  expect tab.texts(css(".prompt")).join("") == "tlas"
  expect tab.texts(css(".label-lines [aria-current=true]")) == ["salt"]
}

// Clicks each notch of the guide that has a ring drawn on it, and returns how many there were.
fn click_rings(tab: BrowserTab) -> Int {
  var clicked = 0
  for row in 1..=2 {
    for cell in 1..=16 {
      window = "[data-row='{row}'][data-cell='{cell}']"
      if tab.count(css("{window} .ring")) == 0 { continue }
      for dot in 1..=6 {
        (x, y) = center(tab, "{window} [data-dot='{dot}']").cut(',')
        if tab.count(css(".ring[cx='{x}'][cy='{y else ""}']")) == 0 { continue }
        click_dot(tab, row, cell, dot)
        clicked += 1
      }
    }
  }

  clicked
}

test "clicking just the rings that are drawn gives a clean label, at every stop of the guide" {
  tab = open_tab("/")
  submit_label(tab, "a cab a bad ace\nw\nx\ni\nu\nh")
  tab.click("Write Label 1")
  for rings in [18 + 4, 4 + 2, 3 + 3] {
    expect tab.count(css(".ring")) == rings and click_rings(tab) == rings
    tab.press("g")
  }

  tab.press("t")
  expect tab.texts(css(".results h2")) == ["A clean label"]
}

test "the harder hints show the reader's cells, and then none" {
  tab = open_tab("/")
  tab.click("Mirror it")
  expect tab.count(css(".ring, .prompt, .traced, .hint")) == 0
  first_cell = css(".label-lines > :first-child li:first-child svg")
  expect tab.attribute(first_cell, "aria-label") == "dots 2-3-4-5"
  expect center(tab, ".chart li:first-child .raised") == "5,5"
  expect tab.count(css(".braille")) == 11 + 26 + 10 + 9 + 3
  tab.click("From memory")
  expect tab.count(css(".braille, .ring")) == 0
}

test "the chart has each sign's caption, name and cell" {
  tab = open_tab("/")
  expect tab.texts(css(".chart [role=img]:not(svg)")) == ["#", "ltr", "⇧"]
  expect tab.texts(css(".chart small")) == ["number sign", "letter sign", "capital sign"]
  for from_end, dots in ["dot 6", "dots 5-6", "dots 3-4-5-6"] {
    expect tab.attribute(css(".chart li:nth-last-child({from_end + 1}) svg"), "aria-label") == dots
  }
}

test "a sign has a caption in the hints and the debrief, and is described by its name" {
  set_time_limit(120s)
  tab = open_tab("/")
  submit_label(tab, "5b")
  tab.click("Write Label 1")
  expect tab.texts(css(".label-lines > li")) == ["5b"]
  expect tab.texts(css(".prompt")).reversed() == ["#", "5", "ltr", "b"]
  expect tab.texts(css(".hint")) == ["The number sign is dots 3-4-5-6."]
  punch(tab, "3456 15")
  expect tab.texts(css(".hint")) == ["The letter sign is dots 5-6."]
  tab.click("Mirror it")
  expect tab.texts(css(".label-lines b")) == ["#", "5", "ltr", "b"]
  expect tab.count(css(".label-lines [aria-label='letter sign']")) == 1
  tab.press("t")
  expect tab.texts(css(".alignment [data-verdict] b")) == ["#", "5", "ltr", "b"]
  expect tab.texts(css(".caption")) == ["5"] and tab.attribute(css(".caption"), "x") == "142"
}

test "the added अ is in the hints, and isn't printed in the label or on the front" {
  set_time_limit(120s)
  tab = open_nepali_label(devanagari_text, "भएको")
  expect tab.texts(css(".label-lines > li")) == ["भएको"]
  expect tab.texts(css(".prompt")).reversed() == ["भ", "अ", "ए", "क", "\u{094b}"]
  punch(tab, "45")
  expect tab.texts(css(".hint")) == ["“अ” is dot 1."]
  tab.click("Mirror it")
  expect tab.texts(css(".label-lines b")) == ["भ", "अ", "ए", "क", "\u{094b}"]
  punch(tab, "1 15 13 135")
  tab.press("t")
  expect tab.texts(css(".results h3")) == ["Line 1: भएको"]
  expect tab.texts(css(".caption")) == ["भ", "ए", "क", "\u{094b}"]
  expect tab.attribute(css(".caption", text: "ए"), "x") == "194"
}

test "a divided word has its hyphen beside the slate and in the hints, and is whole on its card" {
  set_time_limit(120s)
  tab = open_tab("/")
  submit_label(tab, "Kavrepalanchowk")
  tab.click("Mark capitals")
  submit_label(tab, "Kavrepalanchowk")
  expect own_labels(tab) == ["Kavrepalanchowk", "kavrepalanchowk"]
  expect prompts(tab, "Label 2") == "kavrepalanchowk"
  expect tab.texts(css(".label-lines > li")) == ["kavrepalanchowk"]

  open_label(tab, "Label 1")
  expect tab.texts(css(".label-lines > li")) == ["Kavrepalancho-", "wk"]
  expect tab.texts(css(".prompt")).join("") == "-ohcnalapervaK⇧kw"
  punch(tab, "_ ".repeat(14))
  expect tab.texts(css(".hint")) == ["“-” is dots 3-6."]
  tab.click("Mirror it")
  expect tab.texts(css(".label-lines b")).join("") == "⇧Kavrepalancho-wk"
}

test "a letter of two cells is prompted in both windows, and captioned once" {
  tab = open_tab("/")
  enter_table(tab, "a = 1\n2 = 3456 12")
  tab.click("Set a label with it")
  submit_label(tab, "2a")
  tab.click("Write Label 1")
  expect tab.texts(css(".prompt")) == ["a", "2", "2"]
  punch(tab, "3456 12 1")
  tab.press("t")
  expect tab.texts(css(".caption")) == ["2", "a"]
  expect tab.attribute(css(".caption", text: "a"), "x") == "194"
}

// The hints in the first windows, which a screen reader gets as the slate's description.
fn hints(tab: BrowserTab, count: Int) -> List<Text> {
  description = tab.attribute(css("#slate"), "aria-describedby") else ""
  var found = List<Text>()
  for _ in 0..count {
    expect tab.is_visible(css("#{description} .hint"))
    found.append(tab.texts(css(".hint")))
    tab.press("space")
  }

  found
}

test "the hint for a letter of two cells says which part this is" {
  set_time_limit(120s)
  tab = open_nepali_label(devanagari_text, "नमस्ते")
  expect hints(tab, 4)[2..] == ["Part 1 of 2 of “स्” is dot 4.", "Part 2 of 2 of “स्” is dots 2-3-4."]
}

test "the hints for a slash have its parts, and those beside it have none" {
  tab = open_tab("/")
  submit_label(tab, "1/2")
  tab.click("Write Label 1")
  expect hints(tab, 5) == [
    "The number sign is dots 3-4-5-6.",
    "“1” is dot 1.",
    "Part 1 of 2 of “/” is dots 4-5-6.",
    "Part 2 of 2 of “/” is dots 3-4.",
    "The number sign is dots 3-4-5-6.",
  ]
}
