// Practice at writing braille with a slate and stylus.
import icons { Icon }
import widgets/tooltips
import ./commands
import ./course
import ./views/help { Help }
import ./views/practice { Practice }

var shows_help = false

fn hear(event: KeyEvent) {
  if event.in_text_field { return }
  if event.key == "?" { @shows_help = true }
  commands.hear_steering(event)
  commands.hear_key(event)
}

view Page() {
  <div class="app" on.keydown={hear(event)}>
    <header class="masthead">
      <h1>"Braille Slate Practice"</h1>
      <button type="button" class="ghost" on.click={@shows_help = true}>
        <Icon name={icons.keyboard}/>"Help and keys"
      </button>
    </header>
    <main>
      if course.assignment is some(assigned) { <Practice assigned={assigned}/> }
    </main>
    if @shows_help { <Help on.close={@shows_help = false}/> }
    <tooltips.Tooltips/>
  </div>
}
