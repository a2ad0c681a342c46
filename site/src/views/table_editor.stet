// The screen where a teacher enters a letter table.
import storage
import widgets/dialog
import widgets/toasts
import ../classroom
import ../rules/letter_table
import ../screens
import ./braille { Letters }
import ./label_form

// An edit that isn't saved yet. Every tab shares it, so none can save over another's letters.
live draft = storage.slot<Text?>("table-draft", none)

live text = @draft.value else classroom.table_text
live parsed = letter_table.parse(@text)
live is_edited = @text != classroom.table_text
live is_saved = not @is_edited and classroom.is_table_stored

fn save() {
  if not @parsed.problems.is_empty() { return }
  classroom.save_table(@text)
  if not classroom.is_table_stored { return }
  @draft.set(none)
  toasts.show("The table was saved.", kind: :success)
}

action start_from(sample: Text) {
  skip if running

  if @text.is_blank()
      or await dialog.confirm("Replace the letters in the box?", accept: "Replace") {
    @draft.set(sample)
  }
}

action discard() {
  skip if running

  question = "Discard your changes to the table?"
  if await dialog.confirm(question, accept: "Discard", is_destructive: true) { @draft.set(none) }
}

fn begin_label() {
  screens.show(:labels)
  label_form.begin(:teacher)
}

pub view TableEditor() {
  <section class="shelf">
    <hgroup>
      <h2>"The teacher's letter table"</h2>
      <p>
        "Enter the letters that your printing house uses, in any script. To use them on another computer, copy the text."
      </p>
    </hgroup>
    <div class="table-editor">
      <TableForm/>
      <Preview/>
    </div>
  </section>
}

view TableForm() {
  <form class="panel" on.submit={save()}>
    <label>
      "Letters"
      <textarea
        spellcheck="false"
        autocapitalize="off"
        placeholder="क = 13"
        aria-describedby="table-format"
        aria-invalid={not @parsed.problems.is_empty()}
        value={@text}
        on.input={@draft.set(value)}
      ></textarea>
    </label>
    <p id="table-format" class="muted">
      "Give each line a letter and its dots, as a reader finds them: "<code>"b = 12"</code>". "
      "Put a space between the cells of one letter, or between letters that share their dots. "
      "The signs are called "
      <code>"[number]"</code>", "
      <code>"[letter]"</code>
      " and "
      <code>"[capital]"</code>"."
    </p>
    <ul class="problems danger" aria-live="polite">
      for problem in @parsed.problems {
        <li>"Line {problem.line_number}: {problem.mistake.explain()}"</li>
      }
    </ul>
    <div class="row">
      <button class="primary" disabled={@is_saved or not @parsed.problems.is_empty()}>
        "Save table"
      </button>
      if @is_edited {
        <button type="button" on.click={discard()}>"Discard changes"</button>
      } else if not @parsed.alphabet.letters.is_empty() {
        <button type="button" on.click={begin_label()}>"Set a label with it"</button>
      }
    </div>
  </form>
}

view Preview() {
  live entries = @parsed.alphabet.entries()

  <div class="panel preview">
    <div class="row">
      <h3>{@parsed.alphabet.letters.size.with_noun("letter", "letters")}</h3>
      if not @is_saved { <span class="badge warning">"Not saved yet"</span> }
      <button type="button" class="end" on.click={start_from(letter_table.english_text)}>
        "Start from English"
      </button>
      <button type="button" on.click={start_from(letter_table.devanagari_text)}>
        "Start from Devanagari"
      </button>
    </div>
    <p class="muted">
      "The Devanagari sample is based on Bharati braille. Check it against your own standard before you teach from it."
    </p>
    if @entries.is_empty() {
      <p class="empty">"Each letter's cells will appear here as you type."</p>
    } else {
      <Letters letters={@entries} names_signs={true}/>
    }
  </div>
}
