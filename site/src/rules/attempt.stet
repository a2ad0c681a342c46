// What's saved for each label: its sheet, and what earned its Clean badge.
import json { Json }
import ./assignment { Assignment }
import ./sheet { Sheet }
import ./sheet_proofs { is_flawless }
import ./slate { Slate }
import ./wording { Source }

// `clean_front` is the last sheet that was turned over with no errors. An old badge, from before
// that was saved, has only `was_clean`.
pub data Attempt { slate: Slate = Slate {}, was_clean: Bool = false, clean_front: Sheet? = none }
pub Attempt is Json

pub fn Attempt.shows_clean(self, assigned: Assignment, source: Source) -> Bool {
  claim result == match @clean_front {
    some(front) => is_flawless(assigned.wanted(), front)
    none => @was_clean and (source == :english or is_flawless(assigned.wanted(), @slate.front()))
  }

  @earned_by(assigned, source) == assigned.front()
}

// Puts this slate in place of the saved one.
pub fn Attempt.keep(edit self, next: Slate, assigned: Assignment, source: Source) {
  claim @slate == next

  // Only a clean sheet that's face up earns the badge, and nothing else changes whose it is.
  claim if next.facing == :front and is_flawless(assigned.wanted(), next.front()) {
    @clean_front == next.front()
  } else {
    @earned_by(assigned, source) == old @earned_by(assigned, source)
  }

  if next.facing == :front and next.front() == assigned.front() {
    (@was_clean, @clean_front) = (true, next.front())
  } else {
    @clean_front = @earned_by(assigned, source)
  }

  @slate = next
}

// English is spelled as it always was. But a teacher's table may have changed, so there an old
// badge belongs to the sheet that was saved with it.
fn Attempt.earned_by(self, assigned: Assignment, source: Source) -> Sheet? {
  if @clean_front is not none or not @was_clean { return @clean_front }
  match source {
    :english => assigned.front()
    :teacher => @slate.front()
  }
}
