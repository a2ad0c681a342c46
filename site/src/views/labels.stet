// The screen where a label is chosen.
import icons { Icon }
import widgets/dialog
import widgets/toasts
import ../classroom
import ../course
import ../desk
import ../rules/assignment { longest_line }
import ../rules/lessons { Label, lessons }
import ../rules/sheet { line_count }
import ../screens
import ./label_form { LabelForm }

action remove(label: Label) {
  skip if running

  question = "Remove {label.title} and its sheet?"
  if not await dialog.confirm(question, accept: "Remove", is_destructive: true) { return }
  classroom.remove_label(label.id)
  desk.discard_sheet(label.id)
  toasts.show("{label.title} was removed.")
}

pub view Labels() {
  <section class="shelf">
    <hgroup>
      <h2>"Lessons"</h2>
      <p>
        "{lessons.count(it => desk.shows_clean(it))} of {lessons.size} written cleanly. Each label keeps its own sheet."
      </p>
    </hgroup>
    <ul class="cards">
      for lesson in lessons { <LabelCard label={lesson}/> }
    </ul>
  </section>
  <section class="shelf">
    <hgroup>
      <h2>"Your own labels"</h2>
      <p>
        "Set any text that fits {line_count} lines of {longest_line} cells. Longer lines wrap between words, and a word that's too long for a line is divided."
      </p>
    </hgroup>
    <ul class="cards own" tabindex="-1">
      <li class="panel"><LabelForm/></li>
      for label in classroom.labels { <LabelCard label={label} is_removable={true}/> }
    </ul>
  </section>
}

view LabelCard(label: Label, is_removable: Bool = false) {
  live attempt = desk.attempt_at(label.id)
  live wording = label.wording()
  live problem = classroom.problem_with(@wording)

  <li class="panel" aria-current={label.id == course.label.id}>
    <h3>{label.title}</h3>
    <p class="swatch">{classroom.shown_text(@wording)}</p>
    if @problem is some(problem) {
      <p class="danger">{problem}</p>
    } else {
      <p class="muted">
        if label.note.is_empty() { {@wording.source.title} } else { {label.note} }
      </p>
    }
    <footer class="row">
      <button
        type="button"
        aria-label="Write {label.title}"
        disabled={@problem is not none}
        on.click={screens.open_label(label.id)}
      >
        "Write"
      </button>
      if desk.shows_clean(label) {
        <span class="badge success"><Icon name={icons.check}/>"Clean"</span>
      } else if not @attempt.slate.back.is_blank() {
        <span class="badge">"Started"</span>
      }
      if is_removable {
        <button
          type="button"
          class="ghost icon end"
          aria-label="Remove {label.title}"
          on.click={remove(label)}
        >
          <Icon name={icons.trash_2}/>
        </button>
      }
    </footer>
  </li>
}
