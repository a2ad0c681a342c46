// The sheet on its desk, with its controls and a description of the latest move.
import icons { Icon }
import ../desk
import ./guide { Guide }
import ./paper { Paper, Shading }

pub view Workbench() {
  <section class="workbench">
    <Shading/>
    <div id="slate" role="application" tabindex="0" aria-label="Slate" aria-describedby="narration">
      <div class="sheet" class.face-up={desk.is_face_up}>
        <div class="back">
          <Paper side={desk.slate.back}></Paper>
          <Guide/>
        </div>
        <div class="front"><Paper side={desk.slate.front()}></Paper></div>
      </div>
    </div>
    <p id="narration" role="status">{desk.message}</p>
    <div class="row toolbar">
      <button on.click={desk.make(:guide_down)}><Icon name={icons.arrow_down}/>"Guide down"</button>
      <button on.click={desk.make(:guide_up)}><Icon name={icons.arrow_up}/>"Guide up"</button>
      <button class="primary end" on.click={desk.make(:turn_over)}>
        if desk.is_face_up { "Turn back" } else { "Turn over" }
      </button>
    </div>
  </section>
}
