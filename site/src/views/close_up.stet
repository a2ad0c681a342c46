// The window under the stylus, enlarged, with a button for each dot.
import icons { Icon }
import ../commands
import ../desk
import ../rules/cell { spots }
import ../rules/narration
import ./tool { Tool }

pub view CloseUp() {
  <section class="panel close-up" aria-label="Under the stylus">
    <h2 class="eyebrow">"{narration.stylus_place(desk.slate)}, from the back"</h2>
    <div class="big-window">
      for spot in spots key spot.number() {
        <button
          type="button"
          class="plain"
          class.pressed={desk.slate.cell().has(spot)}
          class.traced={desk.target?.from_back.has(spot) else false}
          aria-label="Press {narration.dot_name(spot)}"
          on.click={commands.click(:move(:press(spot)), event)}
        >
          <b>"{spot.mirrored().number()}"</b>
          <kbd>{commands.key_for(spot.column, spot.row).upper_ascii()}</kbd>
        </button>
      }
    </div>
    <div class="steering">
      <Tool does={:move(:step(:left))}><Icon name={icons.arrow_left}/>"Next cell"</Tool>
      <Tool does={:move(:step(:right))}><Icon name={icons.arrow_right}/>"Back a cell"</Tool>
      <Tool does={:move(:new_line)}><Icon name={icons.corner_down_right}/>"Next line"</Tool>
      <Tool does={:move(:flatten)}><Icon name={icons.eraser}/>"Flatten cell"</Tool>
    </div>
    <p class="muted wide-only">
      <kbd>"Space"</kbd>" next cell · "<kbd>"Enter"</kbd>" next line · "<kbd>"G"</kbd>" guide"
    </p>
  </section>
}
