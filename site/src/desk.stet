// The slate that's being written on.
import ./rules/narration
import ./rules/slate { Move, Slate }

pub var slate = Slate {}
pub var message = narration.state(Slate {})

pub live is_face_up = @slate.facing == :front

pub fn make(move: Move) {
  @slate.make(move) catch refusal {
    @message = narration.refused(refusal)
    return
  }

  @message = narration.made(move, @slate)
}
