// The screen where a label is written and then read.
import ../course
import ../desk
import ../rules/assignment { Assignment }
import ./brief { Brief, Chart }
import ./close_up { CloseUp }
import ./workbench { Workbench }

pub view Practice(assigned: Assignment) {
  <div class="practice">
    <Workbench assigned={assigned}/>
    if not desk.is_face_up {
      <aside>
        <Brief assigned={assigned}/>
        <CloseUp/>
      </aside>
      if course.hints != :memory { <Chart assigned={assigned}/> }
    }
  </div>
}
