// The debrief: a tally of the errors, and each line set against the assignment.
import ../course
import ../desk
import ../rules/cell { blank }
import ../rules/debrief { Debrief }
import ../rules/review { Comparison, LineReview }
import ../rules/verdict { Verdict }
import ../screens
import ./braille { Braille }

// Color alone mustn't be what tells two errors apart.
pub table sign(kind: Verdict) -> Str {
  :right    => "✓"
  :mirrored => "⇄"
  :slipped  => "⇅"
  :skipped  => "∅"
  :stray    => "+"
  :missing  => "−"
  :wrong    => "✕"
  :backward => "←"
}

pub view Results(outcome: Debrief) {
  <section class="panel results" class.clean={outcome.error_count() == 0} aria-label="Debrief">
    <header>
      <hgroup>
        <p class="eyebrow">"Debrief"</p>
        <h2>{review.summary(outcome)}</h2>
      </hgroup>
      if outcome.error_count() == 0 and course.next_label is some(next) {
        <button type="button" on.click={screens.open_label(next.id)}>"Next: {next.title}"</button>
      }
    </header>
    <dl class="tally">
      for row in review.tally(outcome) {
        <div data-verdict={row.kind.name} class.zero={row.count == 0}>
          <dt><span aria-hidden="true">"{sign(row.kind)} "</span>{row.kind.title}</dt>
          <dd>"{row.count}"</dd>
        </div>
      }
    </dl>
    for line in desk.reviews key line.line { <LineResult line={line}/> }
  </section>
}

view LineResult(line: LineReview) {
  <article>
    <header>
      <h3>{line.title}</h3>
      <p class="reading muted">
        if line.reading.is_empty() {
          "A reader finds nothing"
        } else {
          "A reader finds “{line.reading}”"
        }
      </p>
    </header>
    // The sentences below say the same, and are quicker to listen to.
    <div class="alignment" aria-hidden="true">
      <div class="legend"><b></b><span>"Asked"</span><span>"Found"</span></div>
      for position, comparison in line.comparisons key position {
        <Column comparison={comparison}/>
      }
    </div>
    if not line.findings.is_empty() {
      <ul class="findings">
        for position, finding in line.findings key position {
          <li data-verdict={finding.verdict.name}>
            <b>"{finding.verdict.title}."</b>" {finding.text}"
          </li>
        }
      </ul>
    }
  </article>
}

view Column(comparison: Comparison) {
  live step = comparison.step

  <div data-verdict={comparison.mark.name}>
    <b>{comparison.caption?.print else ""}</b>
    <span class="asked">
      if @step.wanted() is some(wanted) { <Braille shown={wanted}/> }
    </span>
    <span class="found">
      if @step.found() is some(found) {
        <Braille shown={found} wanted={@step.wanted() else blank}/>
      }
    </span>
    <i>{sign(comparison.mark)}</i>
  </div>
}
