// The form for adding a label.
import widgets/toasts
import ../classroom
import ../rules/lessons { Source }

// These are outside the view, so that a half-typed label survives a visit to another screen.
var draft = ""
var source = Source.english

pub fn begin(chosen: Source) {
  @source = chosen
  Window.focus("new-label")
}

pub view LabelForm() {
  var was_refused = false
  live problem = if @was_refused { classroom.problem_with(@draft, @source) } else { none }

  fn submit() {
    @was_refused = classroom.problem_with(@draft, @source) is not none
    if @was_refused { return }
    classroom.add_label(@draft.trim(), @source)
    @draft = ""
    toasts.show("The label was added.", kind: :success)
  }

  <form on.submit={submit()}>
    <label>
      "New label"
      <textarea id="new-label" aria-invalid={@problem is not none} value={edit @draft}></textarea>
    </label>
    <label>
      "Spell it with"
      <select value={edit @source}>
        for choice in Source.all { <option value={choice.name}>{choice.title}</option> }
      </select>
    </label>
    if @problem is some(problem) { <p class="danger" role="alert">{problem}</p> }
    <div><button class="primary">"Add label"</button></div>
  </form>
}
