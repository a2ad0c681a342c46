// What a label says, and how that's to be spelled.
import json { Json }

// Which letters a label is spelled with.
pub table Source | title: Str {
  english        | "English alphabet"
  teacher        | "Teacher's table"
}

pub Source is Json

// The form for a new label saves one of these, and starts with these defaults.
pub data Wording { text: Text = "", source: Source = :english, marks_capitals: Bool = true }
pub Wording is Json
