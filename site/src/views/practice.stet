// The screen where a label is written and then read.
import ../classroom
import ../course
import ../desk
import ../rules/assignment { Assignment }
import ./brief { Brief, Chart }
import ./close_up { CloseUp }
import ./results { Results }
import ./workbench { Workbench }

pub view Practice(assigned: Assignment) {
  <div class="practice" class.debriefing={desk.is_face_up}>
    <Workbench assigned={assigned}/>
    if desk.outcome is some(outcome) {
      <Results outcome={outcome}/>
    } else {
      <aside>
        <Brief assigned={assigned}/>
        <CloseUp/>
      </aside>
      if course.hints != :memory { <Chart assigned={assigned}/> }
    }
  </div>
}

// A label can stop fitting when the teacher changes the table.
pub view Unwritable() {
  live label = course.label
  live problem = classroom.problem_with(@label.wording()) else ""

  <p class="empty" role="alert">
    "{@label.title} can't be written now. {@problem} Mend the letter table, or choose another label."
  </p>
}
