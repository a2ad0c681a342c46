import test_tabs { BrowserTab, css, open_tab }
import ../page_helpers { enter_table, go_to }

with test_tabs

test "each kind of mistake in a table is listed with its line" {
  tab = open_tab("/")
  go_to(tab, "Letter table")
  tab.type("Letters", "a = 1\nb 12\n= 14\nd =\ne = 15 f = 124\nA = 12")
  expect tab.texts(css(".preview h3")) == ["1 letter"] and tab.is_disabled("Save table")
  expect tab.texts(css(".problems li")) == [
    "Line 2: Put “=” between the letter and its dots.",
    "Line 3: There's no letter before the “=”.",
    "Line 4: There are no dots after the “=”.",
    "Line 5: There are dots after more than one “=”. Start a new line for each.",
    "Line 6: “a” is already in the table.",
  ]
}

test "a table with a mistake can't be saved, and is kept until it's discarded" {
  tab = open_tab("/")
  enter_table(tab, "a = 1")
  tab.type("Letters", "b = 12\nc = 17")
  go_to(tab, "Slate")
  go_to(tab, "Letter table")
  expect tab.texts(css(".problems li"))
    == ["Line 2: “17” isn't a cell. Use the numbers 1 to 6, each at most once."]
  expect tab.is_disabled("Save table") and tab.is_visible("Not saved yet")
  expect tab.attribute(css(".preview .braille"), "aria-label") == "dots 1-2"
  tab.click("Discard changes")
  tab.click("Discard")
  expect tab.value("Letters") == "a = 1"
}

test "a table that has a mistake, and so can't be saved yet, outlasts a reload" {
  tab = open_tab("/")
  go_to(tab, "Letter table")
  tab.type("Letters", "a = 1\nb = 17")
  tab.reload()
  go_to(tab, "Letter table")
  expect tab.value("Letters") == "a = 1\nb = 17" and tab.is_visible("Not saved yet")
}

test "a sample asks before it replaces what was typed" {
  tab = open_tab("/")
  go_to(tab, "Letter table")
  tab.click("Start from English")
  tab.click("Start from Devanagari")
  tab.click("Cancel")
  expect tab.texts(css(".preview h3")) == ["44 letters"]
  expect tab.texts(css(".preview small")) == ["number sign", "letter sign", "capital sign"]
  tab.click("Start from Devanagari")
  tab.click("Replace")
  expect tab.value("Letters").starts_with("अ = 1\n")
}

fn add_line(tab: BrowserTab, field: Str, line: Str) {
  tab.type(field, "{tab.value(field)}{line}\n")
}

test "discarding a typed table asks first, and declining keeps it" {
  tab = open_tab("/")
  enter_table(tab, "a = 1\n")
  add_line(tab, "Letters", "x = 1")
  tab.click("Discard changes")
  expect tab.value("Letters") == "a = 1\nx = 1\n"
  tab.click("Cancel")
  expect tab.value("Letters") == "a = 1\nx = 1\n"
  tab.click("Discard changes")
  tab.click("Discard")
  expect tab.value("Letters") == "a = 1\n"
}

test "no one click on the letter table's screen loses what was typed" {
  typed = each("a = 1\nx = 1", "a = 1\nx =")
  tab = open_tab("/")
  enter_table(tab, "a = 1")
  tab.type("Letters", typed)
  for at, button in tab.texts(css("main button:enabled")) {
    enter_table(tab, "b{at} = 12")
    tab.type("Letters", typed)
    tab.click(button)
    if tab.is_visible("Cancel") { tab.click("Cancel") }
    expect tab.value("Letters") == typed
  }
}

test "saving the table in one tab doesn't erase the letters that another has saved" {
  first = open_tab("/")
  second = open_tab("/")
  go_to(first, "Letter table")
  go_to(second, "Letter table")
  add_line(first, "Letters", "a = 1")
  add_line(second, "Letters", "b = 12")
  second.click("Save table")
  add_line(first, "Letters", "c = 14")
  first.click("Save table")
  expect second.value("Letters") == "a = 1\nb = 12\nc = 14\n"
}
