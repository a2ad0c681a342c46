// The form for adding a label.
import storage
import widgets/toasts
import ../classroom
import ../rules/wording { Source, Wording }

// A label that hasn't been added yet.
live draft = storage.slot("label-draft", Wording {})

fn enter_text(entered: Str) { @draft.change(it => it.text = entered) }

fn choose_source(chosen: Source) { @draft.change(it => it.source = chosen) }

fn mark_capitals(is_ticked: Bool) { @draft.change(it => it.marks_capitals = is_ticked) }

pub fn begin(chosen: Source) {
  choose_source(chosen)
  Window.focus("new-label")
}

pub view LabelForm() {
  var was_refused = false
  live problem = if @was_refused { classroom.problem_with(@draft.value) } else { none }

  fn submit() {
    @was_refused = classroom.problem_with(@draft.value) is not none
    if @was_refused { return }
    classroom.add_label(Wording { ..@draft.value, text: @draft.value.text.trim() })
    if not classroom.are_labels_stored { return }
    enter_text("")
    toasts.show("The label was added.", kind: :success)
  }

  <form on.submit={submit()}>
    <label>
      "New label"
      <textarea
        id="new-label"
        aria-invalid={@problem is not none}
        value={@draft.value.text}
        on.input={enter_text(value)}
      ></textarea>
    </label>
    <label>
      "Spell it with"
      <select value={@draft.value.source} on.change={choose_source(value)}>
        for choice in Source.all { <option value={choice.name}>{choice.title}</option> }
      </select>
    </label>
    <label>
      <input
        type="checkbox"
        checked={@draft.value.marks_capitals}
        on.change={mark_capitals(checked)}
      />
      "Mark capitals"
    </label>
    if @problem is some(problem) { <p class="danger" role="alert">{problem}</p> }
    <div><button class="primary">"Add label"</button></div>
  </form>
}
