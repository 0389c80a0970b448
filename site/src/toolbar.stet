// The examples, Undo and Redo, with their keys.
import icons { Icon }
import widgets/menus
import widgets/shortcuts
import ./examples { Example }
import ./plant
import ./pointer
import ./sharing { ShareButton }

type Command = undo | redo

const commands = [
  shortcuts.Command { id: Command.undo, label: "Undo", keys: "mod+z" },
  shortcuts.Command { id: Command.redo, label: "Redo", keys: "mod+shift+z" },
  shortcuts.Command { id: Command.redo, label: "Redo", keys: "mod+y" },
]

var listener = shortcuts.Listener()

pub fn press_key(key: KeyEvent) {
  if @listener.press(key, commands) is some(command) { carry_out(command) }
}

// Either command abandons a drag that's under way.
fn carry_out(command: Command) {
  pointer.cancel_drag()
  match command {
    :undo => plant.undo()
    :redo => plant.redo()
  }
}

pub view Toolbar() {
  <div class="row toolbar">
    <button
      class="ghost icon"
      aria-label="Undo"
      data-tip="Undo"
      disabled={not plant.can_undo}
      on.click={carry_out(:undo)}
    >
      <Icon name={icons.undo_2}/>
    </button>
    <button
      class="ghost icon"
      aria-label="Redo"
      data-tip="Redo"
      disabled={not plant.can_redo}
      on.click={carry_out(:redo)}
    >
      <Icon name={icons.redo_2}/>
    </button>
    <menus.Menu>
      view label() { "Start from" <Icon name={icons.chevron_down}/> }
      for example in Example.all {
        <menus.MenuItem on.click={plant.open(example.recipe(), "Start from this example?")}>
          {example.title}
        </menus.MenuItem>
      }
    </menus.Menu>
    <ShareButton/>
  </div>
}
