// What the teacher has added: a letter table, and labels to write.
import json { Json }
import page
import storage
import ./rules/alphabet { Alphabet }
import ./rules/assignment { Assignment, Misfit }
import ./rules/lessons { Label }
import ./rules/letter_table { english }
import ./rules/typed_text
import ./rules/wording { Source, Wording }

// `last_number` is for titles. `to_retry` has the ids of labels that couldn't be stored when they
// were added. It's saved with them, since any later save stores them, and their text can still be
// in the form after a reload.
data Added { labels: List<Label> = [], last_number: Int = 0, to_retry: List<Text> = [] }
Added is Json

live added = storage.slot("labels", Added {})

pub live labels: List<Label> = @added.value.labels

// What the browser won't store can still be used, until the page is closed.
pub live are_labels_stored = not @added.has_failed

live saved_table = storage.slot<Text>("table", "")

pub live table_text: Text = @saved_table.value
pub live table_letters = letter_table.parse(@table_text).alphabet
pub live is_table_stored = not @saved_table.has_failed

pub fn save_table(text: Text) { @saved_table.set(text) }

fn letters_of(source: Source) -> Alphabet {
  match source {
    :english => english
    :teacher => @table_letters
  }
}

pub fn shown_text(wording: Wording) -> Text {
  typed_text.as_shown(wording.text, letters_of(wording.source), wording.marks_capitals)
}

// A label is spelled afresh each time, so a correction to the table reaches every label.
pub fn assign(wording: Wording) -> Assignment fails Misfit {
  Assignment(wording.text, letters_of(wording.source), wording.marks_capitals)
}

// Why this can't be written, if it can't.
pub fn problem_with(wording: Wording) -> Text? {
  _ = assign(wording) catch misfit { return misfit.explain() }
  none
}

pub fn add_label(wording: Wording) {
  // Sheets are saved apart from this list, and can outlast it. So an id that was counted here could
  // already have one.
  new_id = "own-{page.uuid()}"
  id = @added.change(it => it.add(new_id, wording))
  if @added.has_failed { @added.change(it => it.to_retry.push(copy id)) }
}

// Returns the label's id. If this is another try, the label is already there.
fn Added.add(edit self, id: Str, wording: Wording) -> Text {
  earlier = @labels.first_where(it => @to_retry.has(it.id) and it.wording() == wording)
  if earlier is some(label) {
    @to_retry.retain(it => it != label.id)
    return label.id
  }

  @last_number += 1
  @labels.push(Label(id, "Label {@last_number}", wording))
  id
}

pub fn remove_label(id: Str) {
  @added.change(it => it.labels.retain(label => label.id != id))
}
