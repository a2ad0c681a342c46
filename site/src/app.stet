// Practice at writing braille with a slate and stylus.
import icons { Icon }
import widgets/dialog
import widgets/tabs
import widgets/toasts
import widgets/tooltips
import ./commands
import ./course
import ./screens { Screen }
import ./views/help { Help }
import ./views/labels { Labels }
import ./views/practice { Practice, Unwritable }
import ./views/table_editor { TableEditor }

var shows_help = false
var is_using_mouse = false

live shows_slate = screens.current == :slate and course.assignment is not none

// A tab or a button that was clicked would otherwise keep Space and the arrows for itself.
fn return_to_slate() {
  if @is_using_mouse and @shows_slate { Window.focus("slate") }
}

// The tabs don't pass a click on. So this starts just before one, and waits until it's over.
action leave_tabs() {
  restart if running

  await sleep(0ms)
  return_to_slate()
}

fn close_help() {
  @shows_help = false
  return_to_slate()
}

fn hear(event: KeyEvent) {
  @is_using_mouse = false
  if event.in_text_field { return }
  if event.key == "?" { @shows_help = true }
  if not @shows_slate { return }
  commands.hear_steering(event)
  commands.hear_key(event)
}

view Page() {
  <div class="app" on.keydown={hear(event)} on.pointerdown={@is_using_mouse = not event.touch}>
    <header class="masthead">
      <h1>"Braille Slate Practice"</h1>
      <tabs.Tabs
        id="screens"
        aria-label="Screens"
        items={Screen.all}
        selected={screens.current}
        on.select={screens.show(value)}
        on.pointerup={leave_tabs()}
      >
        view label(screen) { {screen.title} }
      </tabs.Tabs>
      <button type="button" class="ghost" on.click={@shows_help = true}>
        <Icon name={icons.keyboard}/>"Help and keys"
      </button>
    </header>
    <main>
      // A click on any text in the panel gives it the focus.
      <tabs.Panel id="screens" on.keydown={if @shows_slate { commands.hear_steering(event) }}>
        match screens.current {
          :slate => if course.assignment is some(assigned) {
            <Practice assigned={assigned}/>
          } else {
            <Unwritable/>
          }
          :labels => <Labels/>
          :letters => <TableEditor/>
        }
      </tabs.Panel>
    </main>
    if @shows_help { <Help on.close={close_help()}/> }
    <dialog.ConfirmDialog/>
    <toasts.ToastList/>
    <tooltips.Tooltips/>
  </div>
}
