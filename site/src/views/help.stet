// How to write on a slate, and the list of keys.
import widgets/dialog
import widgets/shortcuts
import ../commands

pub view Help(on.close) {
  <dialog.Dialog class="help" aria-labelledby="help-title" on.close={on.close()}>
    <h2 id="help-title" tabindex="-1" autofocus>"How a slate works"</h2>
    <ol>
      <li>"The stylus pushes dots through to the other side, so you write on the back."</li>
      <li>
        "Start each line at the right, and work to the left. Pass over one window for a space."
      </li>
      <li>
        "Mirror each cell too. A reader has dots 1, 2 and 3 on the left, so you press them on the right."
      </li>
      <li>"The guide covers two lines. When they're done, move it down."</li>
      <li>"Turn the sheet over whenever you like, to see what a reader would find."</li>
    </ol>
    <h3>"Keys"</h3>
    <p class="muted">"The keys 1 to 6 also press the dot with that number."</p>
    <div class="key-lists">
      <shortcuts.Sheet commands={commands.dots_by_place}/>
      <shortcuts.Sheet commands={commands.steering}/>
      <shortcuts.Sheet commands={commands.tools}/>
    </div>
    <footer><button type="button" class="primary" on.click={on.close()}>"Close"</button></footer>
  </dialog.Dialog>
}
