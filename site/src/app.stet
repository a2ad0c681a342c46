// Practice at writing braille with a slate and stylus.
import icons { Icon }
import widgets/dialog
import widgets/tabs
import widgets/toasts
import widgets/tooltips
import ./commands
import ./course
import ./screens { Screen }
import ./views/help { Help }
import ./views/labels { Labels }
import ./views/practice { Practice, Unwritable }
import ./views/table_editor { TableEditor }

var shows_help = false

fn hear(event: KeyEvent) {
  if event.in_text_field { return }
  if event.key == "?" { @shows_help = true }
  if screens.current != :slate or course.assignment is none { return }
  commands.hear_steering(event)
  commands.hear_key(event)
}

view Page() {
  <div class="app" on.keydown={hear(event)}>
    <header class="masthead">
      <h1>"Braille Slate Practice"</h1>
      <tabs.Tabs
        id="screens"
        aria-label="Screens"
        items={Screen.all}
        selected={screens.current}
        on.select={screens.show(value)}
      >
        view label(screen) { {screen.title} }
      </tabs.Tabs>
      <button type="button" class="ghost" on.click={@shows_help = true}>
        <Icon name={icons.keyboard}/>"Help and keys"
      </button>
    </header>
    <main>
      <tabs.Panel id="screens">
        match screens.current {
          :slate => if course.assignment is some(assigned) {
            <Practice assigned={assigned}/>
          } else {
            <Unwritable/>
          }
          :labels => <Labels/>
          :letters => <TableEditor/>
        }
      </tabs.Panel>
    </main>
    if @shows_help { <Help on.close={@shows_help = false}/> }
    <dialog.ConfirmDialog/>
    <toasts.ToastList/>
    <tooltips.Tooltips/>
  </div>
}
