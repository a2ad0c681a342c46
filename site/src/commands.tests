import test_tabs { css, open_tab, role }
import ./page_helpers { center, open_label, press_keys, told }

with test_tabs

test "each dot has a key by its number and one by its place" {
  (number, place, name) = each(
    ("1", "w", "top right"),
    ("2", "s", "middle right"),
    ("3", "x", "bottom right"),
    ("4", "q", "top left"),
    ("5", "a", "middle left"),
    ("6", "z", "bottom left"),
  )
  tab = open_tab("/")
  for key in [number, place] {
    tab.press(key)
    expect told(tab) == "Pressed dot {number}, {name}. Line 1, cell 1 has dot {number}."
    tab.press("backspace")
  }
}

test "every other action has a key, and says what it did" {
  tab = open_tab("/")
  face_down = "The sheet is face down, so cells count from the right."
  steps: List<(Text, Text)> = [
    ("space", "Line 1, cell 2 has no dots."),
    ("left", "Line 1, cell 3 has no dots."),
    ("down", "Line 2, cell 3 has no dots."),
    ("right", "Line 2, cell 2 has no dots."),
    ("up", "Line 1, cell 2 has no dots."),
    ("enter", "Line 2, cell 1 has no dots."),
    ("enter", "That's the guide's bottom row. To go lower, move the guide down."),
    ("g", "The guide is now on lines 3 and 4. Line 3, cell 1 has no dots."),
    ("shift+g", "The guide is now on lines 1 and 2. Line 1, cell 1 has no dots."),
    ("l", "Line 1 is blank."),
    ("ctrl+z", "There's nothing to undo."),
    ("2", "Pressed dot 2, middle right. Line 1, cell 1 has dot 2."),
    ("l", "On line 1, cell 1 has dot 2."),
    ("backspace", "Flattened. Line 1, cell 1 has no dots."),
    ("ctrl+z", "Undone. {face_down} Line 1, cell 1 has dot 2."),
    ("ctrl+shift+z", "Redone. {face_down} Line 1, cell 1 has no dots."),
    ("n", "Here's a fresh sheet."),
  ]

  for (key, description) in steps {
    tab.press(key)
    expect told(tab) == description
  }
}

test "a key that can do nothing on a fresh sheet says why" {
  (keys, refusal) = each(
    ("right", "That's the first cell of the line. Writing goes to the left."),
    ("up", "That's the guide's top row. To go higher, move the guide up."),
    ("left ".repeat(16), "That's the last cell of the line."),
    ("g g g", "The guide is already at the bottom of the sheet."),
    ("ctrl+shift+z", "There's nothing to redo."),
  )
  tab = open_tab("/")
  press_keys(tab, keys)
  expect told(tab) == refusal
}

test "a line's cells, a space's hint and the loss of a sheet are all put in words" {
  tab = open_tab("/")
  open_label(tab, "Small words")
  press_keys(tab, "1 space 1 2 space space 1 4 l")
  expect told(tab) == "On line 1, cell 1 has dot 1, cell 2 has dots 1-2, cell 4 has dots 1-4."
  tab.press("space")
  expect tab.texts(css(".hint")) == ["Leave it blank for the space."]
  tab.press("n")
  expect told(tab) == "Here's a fresh sheet. Undo brings the old one back."
}

test "any move has a key, apart from a jump to a window, which the arrows stand in for" (
  move: Move,
) {
  keyed = (dots_by_place + steering + tools).map(command => command.id)
  expect move is :place(_, _) or keyed.has(:move(move))
}

test "nothing is written or undone while the sheet is face up" {
  tab = open_tab("/")
  press_keys(tab, "1 t {each("2", "backspace", "ctrl+z", "g")}")
  expect told(tab) == "The sheet is face up. Turn it back to keep writing."
  expect center(tab, ".front .dot") == "80,36"
}

test "undo takes back one dot, even one pressed twice, and brings the guide back to it" {
  tab = open_tab("/")
  press_keys(tab, "1 2 2 space g ctrl+z")
  expect center(tab, ".back .dot") == "880,36"
  expect tab.texts(css(".engraving")) == ["← 1", "← 2"]
}

test "a sheet that's thrown away, even twice, comes back with one undo" {
  tab = open_tab("/")
  press_keys(tab, "1 2 n n")
  expect tab.count(css(".back .dot")) == 0
  tab.click("Undo")
  expect tab.count(css(".back .dot")) == 2
}

test "space goes to the next cell after a click, but presses a button that was tabbed to" {
  tab = open_tab("/")
  tab.click("Guide down")
  tab.press("space")
  expect told(tab) == "Line 3, cell 2 has no dots."
  tab.press_in("Guide down", "space")
  expect told(tab) == "The guide is now on lines 5 and 6. Line 5, cell 1 has no dots."
  expect tab.is_focused("Guide down")
}

test "space goes to the next cell after a click on the label's text" {
  tab = open_tab("/")
  tab.press("1")
  tab.click(css(".label-lines"))
  press_keys(tab, "space 2")
  expect told(tab) == "Pressed dot 2, middle right. Line 1, cell 2 has dot 2."
}

test "wherever the mouse has clicked, the keys go on steering" {
  set_time_limit(120s)
  tab = open_tab("/")
  var trips: List<List<Text>> = [
    ["Help and keys", "Close"],
    [role(:tab, "Labels"), role(:tab, "Slate")],
    [role(:tab, "Labels"), "Write Kitchen jars"],
    [role(:tab, "Slate")],
    ["Turn over", css(".results h2"), "Turn back"],
    ["Mirror it"],
    ["Describe line"],
    ["Press dot 1, top right"],
  ]
  for scenery in ["h1", "#slate", "#narration", ".label-lines", ".close-up h2", ".chart h2"] {
    trips.push([css(scenery)])
  }

  for trip in trips {
    for (key, place) in [
      ("space", "Line 1, cell 2"), ("enter", "Line 2, cell 1"), ("left", "Line 1, cell 2"),
    ] {
      tab.press("n")
      for target in trip { tab.click(target) }
      tab.press(key)
      expect "{trip[0]}: {told(tab)}" == "{trip[0]}: {place} has no dots."
    }
  }
}

test "the close-up presses and shows the dots under the stylus" {
  tab = open_tab("/")
  tab.click("Press dot 5, middle left")
  tab.click("Next cell")
  expect tab.texts(css(".close-up h2")) == ["Line 1, cell 2, from the back"]
  expect tab.count(css(".big-window .pressed")) == 0
  tab.click("Back a cell")
  expect tab.texts(css(".big-window .pressed b")) == ["5"]
}

test "the help lists the keys, and keeps them from the slate" {
  tab = open_tab("/")
  press_keys(tab, "? 1")
  expect tab.count(css(".key-lists dt")) == 20
  tab.click("Close")
  expect tab.count(css(".back .dot")) == 0
}

test "the keys work on a Nepali layout" {
  expect in_latin(KeyEvent { key: "१", code: "Digit1" }).key == "1"
  expect in_latin(KeyEvent { key: "त", code: "KeyT" }).key == "t"
  expect in_latin(KeyEvent { key: "a", code: "KeyQ" }).key == "a"
}

test "a key that's held down moves the guide only once" {
  tab = open_tab("/")
  tab.key_down("g")
  tab.key_repeat("g")
  tab.key_up("g")
  expect tab.texts(css(".engraving")) == ["← 3", "← 4"]
}

test "the guide and the stylus are drawn where the keys put them" {
  tab = open_tab("/")
  press_keys(tab, "g down left")

  // Two lines are 168 of the drawing's 548 units.
  expect (tab.attribute(css(".guide"), "style") else "").contains("30.65")
  expect (tab.attribute(css(".stylus"), "d") else "").starts_with("M804 110h")
}
