// The slate that's being written on, and the sheet that's saved for each label.
import storage
import extra/undo
import ./classroom
import ./course
import ./rules/attempt { Attempt }
import ./rules/debrief { Debrief }
import ./rules/lessons { Label }
import ./rules/narration
import ./rules/review { LineReview, review_lines }
import ./rules/slate { Move, Slate }

live attempts = storage.slot("attempts", Map<Text, Attempt>(), on.outside_change: forget_moves())

pub fn attempt_at(label_id: Str) -> Attempt { @attempts.value.get(label_id) else Attempt {} }

pub fn shows_clean(label: Label) -> Bool {
  wording = label.wording()
  assigned = classroom.assign(wording) catch _ { return false }
  attempt_at(label.id).shows_clean(assigned, wording.source)
}

pub live slate = attempt_at(course.label.id).slate

var latest_news: Text? = none
pub live message = @latest_news else narration.state(@slate)

// Only changes to the paper are steps, so Undo isn't spent on moves of the stylus.
var history = undo.History<Slate>.new()

pub live is_face_up = @slate.facing == :front
pub live target = if @is_face_up { none } else { course.traced(@slate.line(), @slate.index) }

// There's a debrief only while the sheet is face up.
pub live outcome: Debrief? = if @is_face_up and course.assignment is some(assigned) {
  Debrief(assigned.wanted(), @slate.front())
} else {
  none
}

pub live reviews: List<LineReview> = if @outcome is some(outcome)
    and course.assignment is some(assigned) {
  review_lines(assigned, @slate.front(), outcome)
} else {
  []
}

// Undo must never put one label's sheet in place of another's.
task follow_label {
  restart on course.label.id

  forget_moves()
}

fn forget_moves() {
  @history.clear()
  @latest_news = none
}

pub fn make(move: Move) {
  var next = copy @slate
  next.make(move) catch refusal { return tell(narration.refused(refusal)) }
  change_to(next)
  tell(narration.made(move, @slate))
}

pub fn take_fresh_sheet() {
  had_writing = not @slate.back.is_blank()
  change_to(Slate {})
  tell(
    if had_writing {
      "Here's a fresh sheet. Undo brings the old one back."
    } else {
      "Here's a fresh sheet."
    }
  )
}

fn change_to(next: Slate) {
  if next.back != @slate.back { @history.record(@slate) }
  keep(next)
}

pub fn undo_change() {
  if @is_face_up { return tell(narration.refused(:face_up)) }
  var earlier = copy @slate
  if not @history.undo(edit earlier) { return tell("There's nothing to undo.") }
  keep(earlier)
  tell("Undone. {narration.state(@slate)}")
}

pub fn redo_change() {
  if @is_face_up { return tell(narration.refused(:face_up)) }
  var later = copy @slate
  if not @history.redo(edit later) { return tell("There's nothing to redo.") }
  keep(later)
  tell("Redone. {narration.state(@slate)}")
}

pub fn discard_sheet(label_id: Str) { @attempts.change(it => it.retain((id, _) => id != label_id)) }

pub fn describe_line() { tell(narration.line(@slate)) }

fn keep(next: Slate) {
  (id, source) = (course.label.id, course.label.wording().source)
  assigned = course.assignment else panic("the slate is shown only for a label that can be written")
  @attempts.change(it => it.get_or_insert(id, Attempt {}).keep(next, assigned, source))
}

fn tell(text: Str) { @latest_news = text }
