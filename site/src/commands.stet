// Everything that can be done at the slate. The keys, the buttons and the help all go through here.
import browser
import widgets/shortcuts { Command }
import ./course { Hints }
import ./desk
import ./rules/cell { Spot, spots }
import ./rules/narration { dot_name }
import ./rules/slate { Move }

pub type Action = move(Move) | undo | redo | fresh_sheet | describe_line | hints(Hints)

// These keys make a cell's shape on the keyboard, as it looks from the back.
pub table key_for(column: cell.Column, row: cell.Row) -> Str {
  0 | 0 => "q"
  0 | 1 => "a"
  0 | 2 => "z"
  1 | 0 => "w"
  1 | 1 => "s"
  1 | 2 => "x"
}

pub const dots_by_place =
  spots.map(spot => press(spot.mirrored(), key_for(spot.mirrored().column, spot.row)))

const dots_by_number = spots.map(spot => press(spot.mirrored(), "{spot.number()}"))

fn press(spot: Spot, keys: Str) -> Command<Action> {
  Command { id: Action.move(:press(spot)), label: "Press {dot_name(spot)}", keys }
}

// Buttons and tabs need these keys too, so they steer only while no other control has the focus.
pub const steering: List<Command<Action>> = [
  Command { id: :move(:step(:left)), label: "Next cell", keys: "space" },
  Command { id: :move(:new_line), label: "Next line", keys: "enter" },
  Command { id: :move(:step(:left)), label: "Stylus left", keys: "left" },
  Command { id: :move(:step(:right)), label: "Stylus right", keys: "right" },
  Command { id: :move(:step(:up)), label: "Stylus up", keys: "up" },
  Command { id: :move(:step(:down)), label: "Stylus down", keys: "down" },
]

pub const tools: List<Command<Action>> = [
  Command { id: :move(:guide_down), label: "Guide down", keys: "g" },
  Command { id: :move(:guide_up), label: "Guide up", keys: "shift+g" },
  Command { id: :move(:turn_over), label: "Turn the sheet", keys: "t" },
  Command { id: :move(:flatten), label: "Flatten cell", keys: "backspace" },
  Command { id: :undo, label: "Undo", keys: "mod+z" },
  Command { id: :redo, label: "Redo", keys: "mod+shift+z" },
  Command { id: :describe_line, label: "Describe line", keys: "l" },
  Command { id: :fresh_sheet, label: "Fresh sheet", keys: "n" },
]

var listener = shortcuts.Listener()

// While the sheet is face up, these keys are left to scroll the debrief.
pub fn hear_steering(event: KeyEvent) {
  if event.target_is_self and not desk.is_face_up { hear(event, steering) }
}

pub fn hear_key(event: KeyEvent) {
  hear(in_latin(event), dots_by_place + dots_by_number + tools)
}

fn hear(event: KeyEvent, commands: [Command<Action>]) {
  chosen = @listener.press(event, commands) else return

  // A key that's held a little too long mustn't spin the sheet, or send the guide two stops.
  if event.repeat and chosen is :move(:turn_over | :guide_down | :guide_up) { return }
  run(chosen)
  Window.focus("slate")
}

// On a Nepali layout the keys type Devanagari, so those go by where they are on the keyboard.
fn in_latin(event: KeyEvent) -> KeyEvent {
  if event.key.bytes.all(byte => byte < 128) { return event }
  name = event.code.strip_prefix("Key") else event.code.strip_prefix("Digit") else return event
  KeyEvent { ..event, key: name.lower_ascii() }
}

// After a mouse click the slate gets the focus back, or Space would press the button again. The
// page mustn't scroll to it, since the next click would then land on something else.
pub fn click(chosen: Action, event: PointerEvent) {
  run(chosen)
  if event.click_count > 0 and not event.touch {
    document.element("div#slate").focus(prevent_scroll: true)
  }
}

fn run(chosen: Action) {
  match chosen {
    :move(move) => desk.make(move)
    :undo => desk.undo_change()
    :redo => desk.redo_change()
    :fresh_sheet => desk.take_fresh_sheet()
    :describe_line => desk.describe_line()
    :hints(choice) => course.choose_hints(choice)
  }
}
