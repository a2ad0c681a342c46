// The label to write, and the choice of hints.
import ../commands
import ../course { Hints }
import ../desk
import ../rules/assignment { Assignment }
import ./braille { Letters }

pub view Brief(assigned: Assignment) {
  <section class="panel brief" aria-label="Assignment">
    <h2 class="eyebrow">"Write this label: {course.label.title}"</h2>
    <ol class="label-lines">
      for index, line in assigned.lines key index {
        <li aria-current={index == desk.slate.line()}>
          if course.hints == :chart {
            <Letters letters={line.letters} aria-label={line.print()}/>
          } else {
            {line.print()}
          }
        </li>
      }
    </ol>
    <div class="segmented" role="group" aria-label="Hints">
      for choice in Hints.all {
        <button
          type="button"
          aria-pressed={choice == course.hints}
          on.click={commands.click(:hints(choice), event)}
        >
          {choice.title}
        </button>
      }
    </div>
    <p class="muted">"{course.hints.explanation} Start at the right."</p>
  </section>
}

pub view Chart(assigned: Assignment) {
  <section class="panel chart">
    <h2 class="eyebrow">"The letters, as a reader finds them"</h2>
    <Letters letters={assigned.alphabet.entries()} names_signs={true}/>
  </section>
}
