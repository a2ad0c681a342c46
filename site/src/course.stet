// What's to be written, and how much help is given.
import json { Json }
import storage
import ./classroom
import ./rules/assignment { Assignment, Target }
import ./rules/lessons { Label, lessons }
import ./rules/sheet { CellIndex, LineIndex }

pub table Hints | title: Str    | explanation: Str {
  tracing       | "Trace"       | "Rings in the guide show where to press."
  chart         | "Mirror it"   | "These cells are as a reader finds them. The mirroring is up to you."
  memory        | "From memory" | "There's only the print, as there will be on the job."
}

Hints is Json

data Choices { label_id: Text = "", hints: Hints = :tracing }
Choices is Json

live choices = storage.slot("choices", Choices {})

pub live hints = @choices.value.hints

live labels: List<Label> = lessons + classroom.labels
live position = @labels.find_where(it => it.id == @choices.value.label_id) else 0

pub live label: Label = @labels[@position]
pub live next_label: Label? = @labels.get(@position + 1)

pub live assignment: Assignment? = classroom.assign(@label.wording()) catch _ { none }

// What the hints show in a window, if anything.
pub fn traced(line: LineIndex, window: CellIndex) -> Target? {
  if @hints == :tracing { @assignment?.target(line, window) } else { none }
}

pub fn choose_hints(choice: Hints) { @choices.change(it => it.hints = choice) }

pub fn choose_label(id: Str) { @choices.change(it => it.label_id = id) }
