// The sheet on its desk, with its controls and a description of the latest move.
import icons { Icon }
import ../commands
import ../course
import ../desk
import ../rules/assignment { Assignment }
import ../rules/narration
import ./front { Front }
import ./guide { Guide }
import ./paper { Paper, Shading }
import ./tool { Tool }
import ../rules/review

pub view Workbench(assigned: Assignment) {
  <section class="workbench">
    <Shading/>
    <div
      id="slate"
      role="application"
      tabindex="0"
      aria-label="Slate"
      aria-describedby="narration"
      on.keydown={commands.hear_steering(event)}
    >
      <div class="sheet" class.face-up={desk.is_face_up}>
        <div class="back">
          <Paper side={desk.slate.back}></Paper>
          if desk.slate.back.is_blank() and desk.slate.stop == 0 { <Welcome/> }
          <Guide/>
        </div>
        <div class="front"><Front letters={assigned.alphabet}/></div>
      </div>
    </div>
    <p id="narration" role="status">
      <span class="message">{desk.message}</span>
      if desk.target is some(target) { <span class="hint">" {narration.hint(target)}"</span> }
      if desk.outcome is some(outcome) {
        reading = review.announcement(outcome, desk.slate.front(), assigned.alphabet)
        <span class="hint">" {reading}"</span>
      }
    </p>
    <div class="row toolbar">
      if not desk.is_face_up {
        <Tool does={:move(:guide_down)}><Icon name={icons.arrow_down_to_line}/>"Guide down"</Tool>
        <Tool does={:move(:guide_up)}><Icon name={icons.arrow_up_to_line}/>"Guide up"</Tool>
        <Tool does={:undo} class="ghost icon" aria-label="Undo"><Icon name={icons.undo_2}/></Tool>
        <Tool does={:redo} class="ghost icon" aria-label="Redo"><Icon name={icons.redo_2}/></Tool>
        <Tool does={:describe_line} class="ghost">
          <Icon name={icons.message_square_text}/>"Describe line"
        </Tool>
      }
      <Tool does={:fresh_sheet} class="ghost"><Icon name={icons.file_plus}/>"Fresh sheet"</Tool>
      <Tool does={:move(:turn_over)} class="primary end">
        <Icon name={icons.refresh_cw}/>
        if desk.is_face_up { "Turn back" } else { "Turn over" }
      </Tool>
    </div>
  </section>
}

view Welcome() {
  <div class="welcome">
    <p>"This is the back of the sheet."</p>
    <p>"Press dots through the guide, then turn the sheet over to read them."</p>
    <p class="wide-only">{course.label.note}</p>
  </div>
}
