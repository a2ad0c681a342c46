// The form for adding a label.
import widgets/toasts
import ../classroom

// This is outside the view, so that a half-typed label survives a visit to another screen.
var draft = ""

pub view LabelForm() {
  var was_refused = false
  live problem = if @was_refused { classroom.problem_with(@draft) } else { none }

  fn submit() {
    @was_refused = classroom.problem_with(@draft) is not none
    if @was_refused { return }
    classroom.add_label(@draft.trim())
    @draft = ""
    toasts.show("The label was added.", kind: :success)
  }

  <form on.submit={submit()}>
    <label>
      "New label"
      <textarea id="new-label" aria-invalid={@problem is not none} value={edit @draft}></textarea>
    </label>
    if @problem is some(problem) { <p class="danger" role="alert">{problem}</p> }
    <div><button class="primary">"Add label"</button></div>
  </form>
}
