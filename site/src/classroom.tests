import random
import test_tabs { BrowserTab, css, open_blank_tab, open_tab }
import ./page_helpers {
  badges, enter_table, expect_fresh_label, go_to, open_label, open_nepali_label, own_labels,
  press_keys, prompts, punch, submit_label, told, write_last_lesson,
}
import ./rules/helpers { cells }
import ./rules/letter_table { devanagari_text }
import ./rules/sheet { Sheet }

with test_tabs

test "a label of one's own is kept, and can be written" {
  (is_ticked, numbers, shown) =
    each((true, "6 125 24 _ 6 134 1", "Hi Ma"), (false, "125 24 _ 134 1", "hi ma"))
  tab = open_tab("/")
  go_to(tab, "Labels")
  expect tab.is_checked("Mark capitals")
  if not is_ticked { tab.click("Mark capitals") }
  submit_label(tab, "Hi Ma")
  expect tab.value("New label") == ""

  // The label keeps its own choice.
  tab.click("Mark capitals")
  tab.reload()
  expect own_labels(tab) == [shown]
  tab.click("Write Label 1")
  expect tab.texts(css(".label-lines > li")) == [shown]
  punch(tab, numbers)
  tab.press("t")
  expect tab.texts(css(".hint")) == ["A reader finds “{shown}”. A clean label."]
  expect badges(tab) == ["Clean"]
}

test "a typed ’ is an apostrophe on the card, in the brief and to a reader" {
  tab = open_tab("/")
  submit_label(tab, "ma’s")
  expect own_labels(tab) == ["ma's"]
  tab.click("Write Label 1")
  expect tab.texts(css(".label-lines > li")) == ["ma's"]
  punch(tab, "134 1 3 234")
  tab.press("t")
  expect tab.texts(css(".hint")) == ["A reader finds “ma's”. A clean label."]
}

test "a sign has a caption in the hints and the debrief, and is described by its name" {
  set_time_limit(120s)
  tab = open_tab("/")
  submit_label(tab, "5b")
  tab.click("Write Label 1")
  expect tab.texts(css(".label-lines > li")) == ["5b"]
  expect tab.texts(css(".prompt")).reversed() == ["#", "5", "ltr", "b"]
  expect tab.texts(css(".hint")) == ["The number sign is dots 3-4-5-6."]
  punch(tab, "3456 15")
  expect tab.texts(css(".hint")) == ["The letter sign is dots 5-6."]
  tab.click("Mirror it")
  expect tab.texts(css(".label-lines b")) == ["#", "5", "ltr", "b"]
  expect tab.count(css(".label-lines [aria-label='letter sign']")) == 1
  tab.press("t")
  expect tab.texts(css(".alignment [data-verdict] b")) == ["#", "5", "ltr", "b"]
  expect tab.texts(css(".caption")) == ["5"] and tab.attribute(css(".caption"), "x") == "142"
}

test "a label that can't be written is refused, and stays in the form to be mended" {
  (text, problem) = each(
    (" ", "A label needs at least one letter."),
    ("room #4", "The letter table has no “#”."),
    ("a".repeat(86), "This takes 7 lines, and the sheet has 6."),
    ("a\nb\nc\nd\ne\nf\ng", "This takes 7 lines, and the sheet has 6."),
  )
  tab = open_tab("/")
  submit_label(tab, text)
  expect tab.texts(css("form [role=alert]")) == [problem] and tab.count(css(".own h3")) == 0
  go_to(tab, "Slate")
  go_to(tab, "Labels")
  expect tab.value("New label") == text
}

test "a divided word has its hyphen beside the slate and in the hints, and is whole on its card" {
  set_time_limit(120s)
  tab = open_tab("/")
  submit_label(tab, "Kavrepalanchowk")
  tab.click("Mark capitals")
  submit_label(tab, "Kavrepalanchowk")
  expect own_labels(tab) == ["Kavrepalanchowk", "kavrepalanchowk"]
  expect prompts(tab, "Label 2") == "kavrepalanchowk"
  expect tab.texts(css(".label-lines > li")) == ["kavrepalanchowk"]

  open_label(tab, "Label 1")
  expect tab.texts(css(".label-lines > li")) == ["Kavrepalancho-", "wk"]
  expect tab.texts(css(".prompt")).join("") == "-ohcnalapervaK⇧kw"
  punch(tab, "_ ".repeat(14))
  expect tab.texts(css(".hint")) == ["“-” is dots 3-6."]
  tab.click("Mirror it")
  expect tab.texts(css(".label-lines b")).join("") == "⇧Kavrepalancho-wk"
}

test "an added hyphen is judged and read like any other" {
  set_time_limit(120s)
  (hyphen, reading, verdict, finding) = each(
    ("36", "-", "A clean label", ""),
    ("", "", "1 error", "Skipped cell."),
    ("25", ":", "1 error", "Slipped row."),
  )
  tab = open_tab("/")
  submit_label(tab, "Kavrepalanchowk")
  tab.click("Write Label 1")
  punch(tab, "6 13 1 1236 1235 15 1234 1 123 1 1345 14 125 135 {hyphen}")
  tab.press("enter")
  punch(tab, "2456 13")
  tab.press("t")
  expect tab.texts(css(".hint")) == ["A reader finds “Kavrepalancho{reading}”, “wk”. {verdict}."]
  expect tab.texts(css(".findings b")).join("") == finding
  expect badges(tab) == [if finding.is_empty() { "Clean" } else { "Started" }]
}

test "a long word is refused until the teacher's table has a hyphen" {
  set_time_limit(120s)
  word = "a".repeat(16)
  tab = open_tab("/")
  enter_table(tab, "a = 1")
  tab.click("Set a label with it")
  submit_label(tab, word)
  expect tab.texts(css("form [role=alert]"))
    == ["“{word}” takes more than the 15 cells that fit on a line."]
  enter_table(tab, "a = 1\n- = 36")
  submit_label(tab, word)
  tab.click("Write Label 1")
  expect tab.texts(css(".label-lines > li")) == ["a".repeat(14) + "-", "aa"]
}

test "removing the label that's being written asks first, and leaves nothing of it" {
  tab = open_tab("/")
  submit_label(tab, "ink")
  tab.click("Write Label 1")
  punch(tab, "24")
  go_to(tab, "Labels")
  tab.click("Remove Label 1")
  tab.click("Cancel")
  expect tab.texts(css(".own .swatch")) == ["ink"]
  tab.click("Remove Label 1")
  tab.click("Remove")
  expect tab.count(css(".own h3")) == 0 and tab.stored(:local, "attempts") == `{}`
  go_to(tab, "Slate")
  tab.press("ctrl+z")
  expect told(tab) == "There's nothing to undo."
  expect tab.texts(css(".label-lines > li")) == ["tea", "rice", "salt"]
}

test "the last lesson leads on to one's own labels, whose numbers aren't used twice" {
  set_time_limit(120s)
  tab = open_tab("/")
  open_label(tab, "Doors and shelves")
  write_last_lesson(tab)
  tab.press("t")
  expect tab.texts(css(".results h2")) == ["A clean label"]
  expect tab.count(css(".results button")) == 0

  submit_label(tab, "ink")
  submit_label(tab, "oil")
  tab.click("Remove Label 2")
  tab.click("Remove")
  submit_label(tab, "milk")
  expect tab.texts(css(".own h3")) == ["Label 1", "Label 3"] and own_labels(tab) == ["ink", "milk"]
  go_to(tab, "Slate")
  expect tab.texts(css(".results button")) == ["Next: Label 1"]
}

test "a teacher's table is kept, and is used to trace, read and check a label" {
  tab = open_nepali_label()
  tab.reload()
  expect tab.texts(css(".chart b")) == ["घ", "र"]
  expect tab.texts(css(".hint")) == ["“घ” is dots 1-2-6."]
  punch(tab, "126 2456")
  tab.press("t")
  expect tab.texts(css(".hint")) == ["A reader finds “घ□”. 1 error."]
  expect tab.texts(css(".findings b")) == ["Mirrored cell."]
}

test "an unticked label's card has small letters in any script" {
  tab = open_tab("/")
  enter_table(tab, "é = 123456\nд = 145")
  tab.click("Set a label with it")
  tab.click("Mark capitals")
  submit_label(tab, "ÉД")
  expect own_labels(tab) == ["éд"]
}

test "a letter of two cells is prompted in both windows, and captioned once" {
  tab = open_tab("/")
  enter_table(tab, "a = 1\n2 = 3456 12")
  tab.click("Set a label with it")
  submit_label(tab, "2a")
  tab.click("Write Label 1")
  expect tab.texts(css(".prompt")) == ["a", "2", "2"]
  punch(tab, "3456 12 1")
  tab.press("t")
  expect tab.texts(css(".caption")) == ["2", "a"]
  expect tab.attribute(css(".caption", text: "a"), "x") == "194"
}

// The hints in the first windows, which a screen reader gets as the slate's description.
fn hints(tab: BrowserTab, count: Int) -> List<Text> {
  description = tab.attribute(css("#slate"), "aria-describedby") else ""
  var found = List<Text>()
  for _ in 0..count {
    expect tab.is_visible(css("#{description} .hint"))
    found.append(tab.texts(css(".hint")))
    tab.press("space")
  }

  found
}

test "the hint for a letter of two cells says which part this is" {
  set_time_limit(120s)
  tab = open_nepali_label(devanagari_text, "नमस्ते")
  expect hints(tab, 4)[2..] == ["Part 1 of 2 of “स्” is dot 4.", "Part 2 of 2 of “स्” is dots 2-3-4."]
}

test "the hints for a slash have its parts, and those beside it have none" {
  tab = open_tab("/")
  submit_label(tab, "1/2")
  tab.click("Write Label 1")
  expect hints(tab, 5) == [
    "The number sign is dots 3-4-5-6.",
    "“1” is dot 1.",
    "Part 1 of 2 of “/” is dots 4-5-6.",
    "Part 2 of 2 of “/” is dots 3-4.",
    "The number sign is dots 3-4-5-6.",
  ]
}

test "a label waits, with its sheet, while the table lacks one of its letters" {
  tab = open_nepali_label()
  punch(tab, "126 123")
  enter_table(tab, "घ = 126")
  go_to(tab, "Labels")
  expect tab.is_disabled("Write Label 1")
  go_to(tab, "Slate")
  expect tab.has_text(css("main"), "Label 1 can't be written now. The letter table has no “र”.")
  tab.press("n")

  enter_table(tab, "घ = 126\nर = 123")
  go_to(tab, "Slate")
  tab.press("t")
  expect tab.texts(css(".hint")) == ["A reader finds “घर”. A clean label."]
}

test "a table with a mistake can't be saved, and is kept until it's discarded" {
  tab = open_tab("/")
  enter_table(tab, "a = 1")
  tab.type("Letters", "b = 12\nc = 17")
  go_to(tab, "Slate")
  go_to(tab, "Letter table")
  expect tab.texts(css(".problems li"))
    == ["Line 2: “17” isn't a cell. Use the numbers 1 to 6, each at most once."]
  expect tab.is_disabled("Save table") and tab.is_visible("Not saved yet")
  expect tab.attribute(css(".preview .braille"), "aria-label") == "dots 1-2"
  tab.click("Discard changes")
  tab.click("Discard")
  expect tab.value("Letters") == "a = 1"
}

test "each kind of mistake in a table is listed with its line" {
  tab = open_tab("/")
  go_to(tab, "Letter table")
  tab.type("Letters", "a = 1\nb 12\n= 14\nd =\ne = 15 f = 124\nA = 12")
  expect tab.texts(css(".preview h3")) == ["1 letter"] and tab.is_disabled("Save table")
  expect tab.texts(css(".problems li")) == [
    "Line 2: Put “=” between the letter and its dots.",
    "Line 3: There's no letter before the “=”.",
    "Line 4: There are no dots after the “=”.",
    "Line 5: There are dots after more than one “=”. Start a new line for each.",
    "Line 6: “a” is already in the table.",
  ]
}

test "a sample asks before it replaces what was typed" {
  tab = open_tab("/")
  go_to(tab, "Letter table")
  tab.click("Start from English")
  tab.click("Start from Devanagari")
  tab.click("Cancel")
  expect tab.texts(css(".preview h3")) == ["44 letters"]
  expect tab.texts(css(".preview small")) == ["number sign", "letter sign", "capital sign"]
  tab.click("Start from Devanagari")
  tab.click("Replace")
  expect tab.value("Letters").starts_with("अ = 1\n")
}

test "a table that has a mistake, and so can't be saved yet, outlasts a reload" {
  tab = open_tab("/")
  go_to(tab, "Letter table")
  tab.type("Letters", "a = 1\nb = 17")
  tab.reload()
  go_to(tab, "Letter table")
  expect tab.value("Letters") == "a = 1\nb = 17" and tab.is_visible("Not saved yet")
}

fn add_line(tab: BrowserTab, field: Str, line: Str) {
  tab.type(field, "{tab.value(field)}{line}\n")
}

test "saving the table in one tab doesn't erase the letters that another has saved" {
  first = open_tab("/")
  second = open_tab("/")
  go_to(first, "Letter table")
  go_to(second, "Letter table")
  add_line(first, "Letters", "a = 1")
  add_line(second, "Letters", "b = 12")
  second.click("Save table")
  add_line(first, "Letters", "c = 14")
  first.click("Save table")
  expect second.value("Letters") == "a = 1\nb = 12\nc = 14\n"
}

type Interruption = other_screen | reload | closed_tab | second_tab

test "whatever is entered in a field is still there after any interruption" {
  interruption = Interruption.all[each(0..Interruption.all.size)]
  entries = [
    ("Letter table", "Letters", "घ = 126\nर ="),
    ("Labels", "New label", "घर"),
    ("Labels", "Spell it with", "teacher"),
  ]
  var tab = open_tab("/")
  for (screen, field, entry) in entries {
    go_to(tab, screen)
    tab.type(field, entry)
  }

  tab.click("Mark capitals")
  match interruption {
    :other_screen => go_to(tab, "Slate")
    :reload => tab.reload()
    :closed_tab => {
      tab.close()
      tab = open_tab("/")
    }
    :second_tab => tab = open_tab("/")
  }

  for (screen, field, entry) in entries {
    go_to(tab, screen)
    expect tab.value(field) == entry

    // A field that's added later has to be tried here too.
    expect tab.count(css("input, select, textarea"))
      == entries.count(it => it.0 == screen) + Int(screen == "Labels")
  }

  expect not tab.is_checked("Mark capitals")
}

test "a table that the browser couldn't store isn't called saved, and can be saved again" {
  tab = open_tab("/")
  tab.set_storage_full(true)
  enter_table(tab, "a = 1")
  expect not tab.is_visible("The table was saved.") and tab.is_visible("Not saved yet")
  tab.set_storage_full(false)
  tab.click("Save table")
  expect tab.is_visible("The table was saved.") and not tab.is_visible("Not saved yet")
}

test "a form reports success just when its work will outlast a reload" {
  is_full = each(false, true)
  (screen, field, entry, button, success, kept) = each(
    (
      "Letter table",
      "Letters",
      "a = 1",
      "Save table",
      "The table was saved.",
      "Set a label with it",
    ),
    ("Labels", "New label", "ink", "Add label", "The label was added.", "Write Label 1"),
  )
  tab = open_tab("/")
  go_to(tab, screen)
  tab.type(field, entry)
  tab.set_storage_full(is_full)
  tab.click(button)
  expect tab.is_visible(success) == not is_full
  tab.reload()
  go_to(tab, screen)
  expect tab.is_visible(kept) == not is_full
  if is_full { expect tab.value(field) == entry }
}

test "a full vowel after a consonant is written with an अ between them" {
  set_time_limit(120s)
  (punched, verdict) = each(
    ("45 1 15 13 135", "A reader finds “भएको”. A clean label."),
    ("45 15 13 135", "A reader finds “भेको”. 1 error."),
  )
  tab = open_nepali_label(devanagari_text, "भएको")
  punch(tab, punched)
  tab.press("t")
  expect tab.texts(css(".hint")) == [verdict]
  expect tab.texts(css(".findings li"))
    == if verdict.contains("clean") { [] } else { ["Skipped cell. At cell 2, “अ” was left out."] }
}

test "the added अ is in the hints, and isn't printed in the label or on the front" {
  set_time_limit(120s)
  tab = open_nepali_label(devanagari_text, "भएको")
  expect tab.texts(css(".label-lines > li")) == ["भएको"]
  expect tab.texts(css(".prompt")).reversed() == ["भ", "अ", "ए", "क", "\u{094b}"]
  punch(tab, "45")
  expect tab.texts(css(".hint")) == ["“अ” is dot 1."]
  tab.click("Mirror it")
  expect tab.texts(css(".label-lines b")) == ["भ", "अ", "ए", "क", "\u{094b}"]
  punch(tab, "1 15 13 135")
  tab.press("t")
  expect tab.texts(css(".results h3")) == ["Line 1: भएको"]
  expect tab.texts(css(".caption")) == ["भ", "ए", "क", "\u{094b}"]
  expect tab.attribute(css(".caption", text: "ए"), "x") == "194"
}

test "a label shows Clean only while it's spelled with the cells that earned it" {
  tab = open_nepali_label()
  punch(tab, "126 1235")
  tab.press("t")
  expect badges(tab) == ["Clean"]
  go_to(tab, "Slate")
  tab.click("Fresh sheet")
  expect badges(tab) == ["Clean"]
  enter_table(tab, "घ = 1246\nर = 1235")
  expect badges(tab) == []
  tab.reload()
  expect badges(tab) == []
  enter_table(tab, "घ = 126\nर = 1235")
  expect badges(tab) == ["Clean"]
}

// Earlier versions saved only that a label had been clean. The sheet has these cells on its front.
fn old_attempt(front: Str) -> Text {
  var side = Sheet {}
  for index, cell in cells(front) { side.lines[0][index] = cell }
  `{"was_clean": true, "slate": {"back": ` + json.encode(side.turned()) + "}}"
}

fn open_with_old_badge(text: Str, source: Str, front: Str) -> BrowserTab {
  tab = open_blank_tab()
  label = json.fill(`{"id": "own-1", "title": "Label 1", "text": ?, "source": ?}`, text, source)
  tab.store(:local, "labels", `{"last_number": 1, "labels": [` + label + "]}")
  tab.store(:local, "table", json.quote("अ = 1\nए \u{0947} = 15\nभ = 45\nघ = 126\nर = 1235"))
  tab.store(:local, "attempts", `{"own-1": ` + old_attempt(front) + "}")
  tab.visit("/")
  tab
}

test "an old badge is kept for an English label, or if the saved sheet is right as it's spelled now" {
  (text, source, front, is_kept) = each(
    ("ink", "english", "", true),
    ("घर", "teacher", "126 1235", true),
    ("घर", "teacher", "1246 1235", false),
    ("घर", "teacher", "", false),
    ("भए", "teacher", "45 15", false),
  )
  tab = open_with_old_badge(text, source, front)
  expect badges(tab).has("Clean") == is_kept
  tab.click("Write Label 1")
  tab.press("n")
  tab.reload()
  expect badges(tab).has("Clean") == is_kept
}

test "a label from before capitals were marked keeps its cells, its sheet and its badge" {
  set_time_limit(120s)
  sugar = "234 136 1245 1 1235"
  tab = open_with_old_badge("Sugar", "english", sugar)
  if each(false, true) {
    var front = Sheet {}
    for index, cell in cells(sugar) { front.lines[0][index] = cell }
    earned = `{"clean_front": ` + json.encode(front) + ", " + old_attempt(sugar)[1..]
    tab.store(:local, "attempts", `{"own-1": ` + earned + "}")
  }

  tab.store(:local, "label-draft", `{"text": "Sugar", "source": "english"}`)
  tab.reload()
  go_to(tab, "Labels")
  tab.click("Add label")
  for _ in 0..2 {
    expect badges(tab) == ["Clean"] and own_labels(tab) == ["sugar", "Sugar"]
    expect prompts(tab, "Label 2") == "⇧Sugar" and prompts(tab, "Label 1") == "sugar"
    tab.reload()
  }

  tab.press("t")
  expect tab.texts(css(".hint")) == ["A reader finds “sugar”. A clean label."]
  expect prompts(tab, "Label 2") == "⇧Sugar"
  punch(tab, "6 {sugar}")
  tab.press("t")
  expect badges(tab) == ["Clean", "Clean"]
}

test "a label is refused, or waits, while its table lacks a sign that it needs" {
  set_time_limit(120s)
  tab = open_nepali_label("a = 1\nb = 12\n[capital] = 6", "Ab")
  enter_table(tab, "a = 1\nb = 12")
  go_to(tab, "Slate")
  expect tab.has_text(css("main"), "can't be written now. The letter table has no capital sign.")
  submit_label(tab, "Ab")
  expect tab.texts(css("form [role=alert]")) == ["The letter table has no capital sign."]
  expect tab.is_disabled("Write Label 1")
  tab.click("Mark capitals")
  expect tab.count(css("form [role=alert]")) == 0
  tab.click("Add label")
  expect prompts(tab, "Label 2") == "ab"
}

test "an old badge that was lost comes back only when the mended sheet is turned over" {
  tab = open_with_old_badge("घर", "teacher", "12 1235")
  expect badges(tab) == ["Started"]
  tab.click("Write Label 1")
  tab.press("6")
  expect badges(tab) == ["Started"]
  tab.click("Write Label 1")
  tab.press("t")
  expect badges(tab) == ["Clean"]
}

test "a lesson keeps its old badge, whatever is on its sheet" {
  tab = open_blank_tab()
  tab.store(:local, "attempts", `{"jars": ` + old_attempt("123456") + "}")
  tab.visit("/")
  tab.press("n")
  expect badges(tab) == ["Clean"] and tab.has_text(css("main"), "1 of 8 written cleanly")
}

// Opening a tab is slow, so this is one long run and not many generated ones.
test "after any work, a label shows Clean just if it was last clean as it's spelled now" {
  set_time_limit(120s)
  tab = open_nepali_label("घ = 1", "घ")
  var rng = random.new(3), spelled = "1", punched = "", earned = ""
  for _ in 0..40 {
    dots = ["1", "12"][rng.below(2)]
    go_to(tab, "Slate")
    match rng.below(7) {
      0 | 1 => {
        tab.click("Fresh sheet")
        punch(tab, dots)
        punched = dots
      }
      2 | 3 => {
        press_keys(tab, "t t")
        if punched == spelled { earned = punched }
      }
      4 | 5 => {
        spelled = if spelled == "1" { "12" } else { "1" }
        enter_table(tab, "घ = {spelled}")
      }
      else => tab.reload()
    }

    expect badges(tab).has("Clean") == (earned == spelled)
  }
}

test "discarding a typed table asks first, and declining keeps it" {
  tab = open_tab("/")
  enter_table(tab, "a = 1\n")
  add_line(tab, "Letters", "x = 1")
  tab.click("Discard changes")
  expect tab.value("Letters") == "a = 1\nx = 1\n"
  tab.click("Cancel")
  expect tab.value("Letters") == "a = 1\nx = 1\n"
  tab.click("Discard changes")
  tab.click("Discard")
  expect tab.value("Letters") == "a = 1\n"
}

test "no one click on the letter table's screen loses what was typed" {
  typed = each("a = 1\nx = 1", "a = 1\nx =")
  tab = open_tab("/")
  enter_table(tab, "a = 1")
  tab.type("Letters", typed)
  for at, button in tab.texts(css("main button:enabled")) {
    enter_table(tab, "b{at} = 12")
    tab.type("Letters", typed)
    tab.click(button)
    if tab.is_visible("Cancel") { tab.click("Cancel") }
    expect tab.value("Letters") == typed
  }
}

test "adding a label again, after storage was full, saves the one that's listed" {
  tab = open_tab("/")
  tab.set_storage_full(true)
  submit_label(tab, "sugar")
  expect own_labels(tab) == ["sugar"] and tab.value("New label") == "sugar"
  tab.set_storage_full(false)
  tab.click("Add label")
  expect own_labels(tab) == ["sugar"] and tab.is_visible("The label was added.")
  tab.reload()
  expect own_labels(tab) == ["sugar"]
}

test "a label that's added again with the other choice of capitals is a new one" {
  tab = open_tab("/")
  tab.set_storage_full(true)
  submit_label(tab, "Ink")
  tab.set_storage_full(false)
  tab.click("Mark capitals")
  tab.click("Add label")
  expect prompts(tab, "Label 1") == "⇧Ink" and prompts(tab, "Label 2") == "ink"
}

type Meanwhile = another_try | another_label | removal | reload | second_tab

test "whatever happens between the tries, adding a label makes one copy of it" {
  set_time_limit(120s)
  events: List<Meanwhile> = each(
    [:another_try],
    [:another_label],
    [:removal],
    [:reload],
    [:second_tab],
    [:removal, :reload],
    [:removal, :second_tab],
  )
  var tab = open_tab("/")
  submit_label(tab, "ink")
  tab.type("New label", "sugar")
  tab.set_storage_full(true)
  tab.click("Add label")
  for event in events {
    tab.set_storage_full(event is :another_try | :another_label)
    match event {
      :another_try => tab.click("Add label")
      :another_label => submit_label(tab, "salt")
      :removal => {
        tab.click("Remove Label 1")
        tab.click("Remove")
      }
      :reload => tab.reload()
      :second_tab => tab = open_tab("/")
    }
  }

  tab.set_storage_full(false)
  submit_label(tab, "sugar")
  expect own_labels(tab).count(text => text == "sugar") == 1
  tab.reload()
  expect own_labels(tab).count(text => text == "sugar") == 1
  expect own_labels(tab).has("salt") == events.has(:another_label)

  // Once it has been added, the same text is a new label, as it always was.
  submit_label(tab, "sugar")
  expect own_labels(tab).count(text => text == "sugar") == 2
}

test "a new label doesn't get the sheet of one that was never stored" {
  set_time_limit(120s)
  tab = open_tab("/")
  tab.set_storage_full(true)
  submit_label(tab, "oil")
  tab.set_storage_full(false)
  tab.click("Write Label 1")
  punch(tab, "135 24 123")
  tab.press("t")
  expect badges(tab) == ["Clean"]
  tab.reload()
  submit_label(tab, "milk")
  expect_fresh_label(tab, "milk")
}

// The ways in which a label's sheet can be saved while the list of labels doesn't have it.
type Loss = closed_tab | other_tab | unstored_in_both_tabs | damaged_list | lost_list

test "however the list of labels loses one, a new label starts with no sheet and no badge" {
  set_time_limit(120s)
  loss = Loss.all[each(0..Loss.all.size)]
  text = each("a", "b")
  first = open_tab("/")
  first.set_storage_full(loss is not :damaged_list | :lost_list)
  submit_label(first, "a")

  // This tab may add its label before the first has any sheet.
  var later = open_tab("/")
  if loss == :unstored_in_both_tabs {
    later.set_storage_full(true)
    submit_label(later, text)
    later.set_storage_full(false)
  }

  first.set_storage_full(false)
  first.click("Write Label 1")
  press_keys(first, "1 t")
  expect badges(first) == ["Clean"]
  match loss {
    :closed_tab => {
      first.close()
      later = open_tab("/")
    }
    :other_tab | :unstored_in_both_tabs => {}
    :damaged_list => later.store(:local, "labels", "[")
    :lost_list => later.store(:local, "labels", `{}`)
  }

  if loss != :unstored_in_both_tabs { submit_label(later, text) }
  expect_fresh_label(later, text)
}

test "a sheet and a badge that an earlier version left behind go to no new label" {
  tab = open_blank_tab()
  tab.store(:local, "attempts", `{"own-1": ` + old_attempt("135 24 123") + "}")
  tab.visit("/")
  submit_label(tab, "milk")
  expect_fresh_label(tab, "milk")
}
