// Says in words what each move did, so that nothing depends on seeing the picture.
import ./assignment { Target }
import ./cell { Spot }
import ./sheet { opposite }
import ./slate { Move, Refusal, Slate }

table spot_name(column: cell.Column, row: cell.Row) -> Str {
  0 | 0 => "top left"
  0 | 1 => "middle left"
  0 | 2 => "bottom left"
  1 | 0 => "top right"
  1 | 1 => "middle right"
  1 | 2 => "bottom right"
}

// Names a spot on the back by the number that its dot has for a reader.
pub fn dot_name(spot: Spot) -> Text {
  "dot {spot.mirrored().number()}, {spot_name(spot.column, spot.row)}"
}

pub fn guide_lines(slate: Slate) -> Text {
  "lines {slate.top_line() + 1} and {slate.top_line() + 2}"
}

pub fn stylus_place(slate: Slate) -> Text {
  "Line {slate.line() + 1}, cell {opposite(slate.index) + 1}"
}

fn stylus(slate: Slate) -> Text {
  "{stylus_place(slate)} has {slate.cell().mirrored().describe()}."
}

// How things stand, for when no one move led here.
pub fn state(slate: Slate) -> Text {
  if slate.facing == :front { return "The sheet is face up, and reads from left to right." }
  "The sheet is face down, so cells count from the right. {stylus(slate)}"
}

// `slate` is how the move left things.
pub fn made(move: Move, slate: Slate) -> Text {
  match move {
    :press(spot) => "Pressed {dot_name(spot)}. {stylus(slate)}"
    :flatten => "Flattened. {stylus(slate)}"
    :place(_, _) | :step(_) | :new_line => stylus(slate)
    :guide_down | :guide_up => "The guide is now on {guide_lines(slate)}. {stylus(slate)}"
    :turn_over => state(slate)
  }
}

pub table refused(refusal: Refusal) -> Str {
  :face_up               => "The sheet is face up. Turn it back to keep writing."
  :edge_of_guide(:left)  => "That's the last cell of the line."
  :edge_of_guide(:right) => "That's the first cell of the line. Writing goes to the left."
  :edge_of_guide(:up)    => "That's the guide's top row. To go higher, move the guide up."
  :edge_of_guide(:down)  => "That's the guide's bottom row. To go lower, move the guide down."
  :top_of_sheet          => "The guide is already at the top of the sheet."
  :bottom_of_sheet       => "The guide is already at the bottom of the sheet."
}

// Every cell of the stylus's line that has dots.
pub fn line(slate: Slate) -> Text {
  var parts = List<Text>()
  for index, found in slate.front().lines[slate.line()] {
    if found != cell.blank { parts.push("cell {index + 1} has {found.describe()}") }
  }

  number = slate.line() + 1
  if parts.is_empty() { "Line {number} is blank." } else { "On line {number}, {parts.join(", ")}." }
}

// What the rings in a window show.
pub fn hint(target: Target) -> Text {
  if target.from_back == cell.blank { return "Leave it blank for the space." }
  dots = target.from_back.mirrored().describe()
  count = target.caption.cells.size
  if count > 1 {
    return "Part {target.position + 1} of {count} of {target.caption.name()} is {dots}."
  }

  if target.caption.sign is some(sign) { return "The {sign.title} is {dots}." }
  "“{target.caption.print}” is {dots}."
}
