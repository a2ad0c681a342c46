// The screen where a label is written and then read.
import ../course
import ../desk
import ../rules/assignment { Assignment }
import ./brief { Brief, Chart }
import ./close_up { CloseUp }
import ./results { Results }
import ./workbench { Workbench }

pub view Practice(assigned: Assignment) {
  <div class="practice" class.debriefing={desk.is_face_up}>
    <Workbench assigned={assigned}/>
    if desk.outcome is some(outcome) {
      <Results outcome={outcome}/>
    } else {
      <aside>
        <Brief assigned={assigned}/>
        <CloseUp/>
      </aside>
      if course.hints != :memory { <Chart assigned={assigned}/> }
    }
  </div>
}
