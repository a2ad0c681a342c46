// What's to be written, and how much help is given.
import ./rules/assignment { Assignment, Target }
import ./rules/letter_table { english }
import ./rules/sheet { CellIndex, LineIndex }

pub table Hints | title: Str    | explanation: Str {
  tracing       | "Trace"       | "Rings in the guide show where to press."
  chart         | "Mirror it"   | "These cells are as a reader finds them. The mirroring is up to you."
  memory        | "From memory" | "There's only the print, as there will be on the job."
}

pub var hints = Hints.tracing

pub live assignment: Assignment? = Assignment("tea\nrice\nsalt", english) catch _ { none }

// What the hints show in a window, if anything.
pub fn traced(line: LineIndex, window: CellIndex) -> Target? {
  if @hints == :tracing { @assignment?.target(line, window) } else { none }
}

pub fn choose_hints(choice: Hints) { @hints = choice }
