// What the teacher has added to the lessons.
import json { Json }
import storage
import ./rules/assignment { Assignment, Misfit }
import ./rules/lessons { Label }
import ./rules/letter_table { english }

// A number is never used again, so a new label can't inherit an old one's sheet.
data Added { labels: List<Label> = [], last_number: Int = 0 }
Added is Json

live added = storage.slot("labels", Added {})

pub live labels: List<Label> = @added.value.labels

pub fn assign(text: Str) -> Assignment fails Misfit { Assignment(text, english) }

// Why this can't be written, if it can't.
pub fn problem_with(text: Str) -> Text? {
  _ = assign(text) catch misfit { return misfit.explain() }
  none
}

pub fn add_label(text: Str) {
  @added.change(it => {
    it.last_number += 1
    it.labels.push(Label { id: "own-{it.last_number}", title: "Label {it.last_number}", text })
  })
}

pub fn remove_label(id: Str) {
  @added.change(it => it.labels.retain(label => label.id != id))
}
