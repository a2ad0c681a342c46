// The screen where a label is chosen.
import icons { Icon }
import ../course
import ../desk
import ../rules/lessons { Label, lessons }
import ../screens

pub view Labels() {
  <section class="shelf">
    <hgroup>
      <h2>"Lessons"</h2>
      <p>
        "{lessons.count(it => desk.attempt_at(it.id).was_clean)} of {lessons.size} written cleanly. Each label keeps its own sheet."
      </p>
    </hgroup>
    <ul class="cards">
      for lesson in lessons { <LabelCard label={lesson}/> }
    </ul>
  </section>
}

view LabelCard(label: Label) {
  live attempt = desk.attempt_at(label.id)

  <li class="panel" aria-current={label.id == course.label.id}>
    <h3>{label.title}</h3>
    <p class="swatch">{label.text}</p>
    <p class="muted">{label.note}</p>
    <footer class="row">
      <button
        type="button"
        aria-label="Write {label.title}"
        on.click={screens.open_label(label.id)}
      >
        "Write"
      </button>
      if @attempt.was_clean {
        <span class="badge success"><Icon name={icons.check}/>"Clean"</span>
      } else if not @attempt.slate.back.is_blank() {
        <span class="badge">"Started"</span>
      }
    </footer>
  </li>
}
