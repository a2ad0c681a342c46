// What's kept when the page is interrupted, or the browser's storage is full or damaged.
import test_tabs { css, open_tab }
import ./page_helpers {
  badges, enter_table, expect_fresh_label, go_to, own_labels, press_keys, prompts, punch,
  submit_label,
}

with test_tabs

type Interruption = other_screen | reload | closed_tab | second_tab

test "whatever is entered in a field is still there after any interruption" {
  interruption = Interruption.all[each(0..Interruption.all.size)]
  entries = [
    ("Letter table", "Letters", "घ = 126\nर ="),
    ("Labels", "New label", "घर"),
    ("Labels", "Spell it with", "teacher"),
  ]
  var tab = open_tab("/")
  for (screen, field, entry) in entries {
    go_to(tab, screen)
    tab.type(field, entry)
  }

  tab.click("Mark capitals")
  match interruption {
    :other_screen => go_to(tab, "Slate")
    :reload => tab.reload()
    :closed_tab => {
      tab.close()
      tab = open_tab("/")
    }
    :second_tab => tab = open_tab("/")
  }

  for (screen, field, entry) in entries {
    go_to(tab, screen)
    expect tab.value(field) == entry

    // A field that's added later has to be tried here too.
    expect tab.count(css("input, select, textarea"))
      == entries.count(it => it.0 == screen) + Int(screen == "Labels")
  }

  expect not tab.is_checked("Mark capitals")
}

test "a form reports success just when its work will outlast a reload" {
  is_full = each(false, true)
  (screen, field, entry, button, success, kept) = each(
    (
      "Letter table",
      "Letters",
      "a = 1",
      "Save table",
      "The table was saved.",
      "Set a label with it",
    ),
    ("Labels", "New label", "ink", "Add label", "The label was added.", "Write Label 1"),
  )
  tab = open_tab("/")
  go_to(tab, screen)
  tab.type(field, entry)
  tab.set_storage_full(is_full)
  tab.click(button)
  expect tab.is_visible(success) == not is_full
  tab.reload()
  go_to(tab, screen)
  expect tab.is_visible(kept) == not is_full
  if is_full { expect tab.value(field) == entry }
}

test "a table that the browser couldn't store isn't called saved, and can be saved again" {
  tab = open_tab("/")
  tab.set_storage_full(true)
  enter_table(tab, "a = 1")
  expect not tab.is_visible("The table was saved.") and tab.is_visible("Not saved yet")
  tab.set_storage_full(false)
  tab.click("Save table")
  expect tab.is_visible("The table was saved.") and not tab.is_visible("Not saved yet")
}

test "adding a label again, after storage was full, saves the one that's listed" {
  tab = open_tab("/")
  tab.set_storage_full(true)
  submit_label(tab, "sugar")
  expect own_labels(tab) == ["sugar"] and tab.value("New label") == "sugar"
  tab.set_storage_full(false)
  tab.click("Add label")
  expect own_labels(tab) == ["sugar"] and tab.is_visible("The label was added.")
  tab.reload()
  expect own_labels(tab) == ["sugar"]
}

test "a label that's added again with the other choice of capitals is a new one" {
  tab = open_tab("/")
  tab.set_storage_full(true)
  submit_label(tab, "Ink")
  tab.set_storage_full(false)
  tab.click("Mark capitals")
  tab.click("Add label")
  expect prompts(tab, "Label 1") == "⇧Ink" and prompts(tab, "Label 2") == "ink"
}

type Meanwhile = another_try | another_label | removal | reload | second_tab

test "whatever happens between the tries, adding a label makes one copy of it" {
  set_time_limit(120s)
  events: List<Meanwhile> = each(
    [:another_try],
    [:another_label],
    [:removal],
    [:reload],
    [:second_tab],
    [:removal, :reload],
    [:removal, :second_tab],
  )
  var tab = open_tab("/")
  submit_label(tab, "ink")
  tab.type("New label", "sugar")
  tab.set_storage_full(true)
  tab.click("Add label")
  for event in events {
    tab.set_storage_full(event is :another_try | :another_label)
    match event {
      :another_try => tab.click("Add label")
      :another_label => submit_label(tab, "salt")
      :removal => {
        tab.click("Remove Label 1")
        tab.click("Remove")
      }
      :reload => tab.reload()
      :second_tab => tab = open_tab("/")
    }
  }

  tab.set_storage_full(false)
  submit_label(tab, "sugar")
  expect own_labels(tab).count(text => text == "sugar") == 1
  tab.reload()
  expect own_labels(tab).count(text => text == "sugar") == 1
  expect own_labels(tab).has("salt") == events.has(:another_label)

  // Once it has been added, the same text is a new label, as it always was.
  submit_label(tab, "sugar")
  expect own_labels(tab).count(text => text == "sugar") == 2
}

test "a new label doesn't get the sheet of one that was never stored" {
  set_time_limit(120s)
  tab = open_tab("/")
  tab.set_storage_full(true)
  submit_label(tab, "oil")
  tab.set_storage_full(false)
  tab.click("Write Label 1")
  punch(tab, "135 24 123")
  tab.press("t")
  expect badges(tab) == ["Clean"]
  tab.reload()
  submit_label(tab, "milk")
  expect_fresh_label(tab, "milk")
}

// The ways in which a label's sheet can be saved while the list of labels doesn't have it.
type Loss = closed_tab | other_tab | unstored_in_both_tabs | damaged_list | lost_list

test "however the list of labels loses one, a new label starts with no sheet and no badge" {
  set_time_limit(120s)
  loss = Loss.all[each(0..Loss.all.size)]
  text = each("a", "b")
  first = open_tab("/")
  first.set_storage_full(loss is not :damaged_list | :lost_list)
  submit_label(first, "a")

  // This tab may add its label before the first has any sheet.
  var later = open_tab("/")
  if loss == :unstored_in_both_tabs {
    later.set_storage_full(true)
    submit_label(later, text)
    later.set_storage_full(false)
  }

  first.set_storage_full(false)
  first.click("Write Label 1")
  press_keys(first, "1 t")
  expect badges(first) == ["Clean"]
  match loss {
    :closed_tab => {
      first.close()
      later = open_tab("/")
    }
    :other_tab | :unstored_in_both_tabs => {}
    :damaged_list => later.store(:local, "labels", "[")
    :lost_list => later.store(:local, "labels", `{}`)
  }

  if loss != :unstored_in_both_tabs { submit_label(later, text) }
  expect_fresh_label(later, text)
}
