// A button for one of the commands, with its key in a tooltip.
import ../commands { Action }

pub view Tool(does: Action, children: view(), ...button) {
  live command = (commands.tools + commands.steering).first_where(it => it.id == does)
  live keys = (@command?.keys else "").replace("mod", "ctrl").upper_ascii()

  <button
    type="button"
    data-tip={@command?.label}
    data-tip-keys={@keys}
    on.click={commands.click(does, event)}
    ...
  >
    children()
  </button>
}
