// The keyboard shortcuts, and the sheet that lists them.
import icons { Icon }
import widgets/dialog
import widgets/shortcuts { Command }
import ../laptop { Feature }
import ../session
import ../trail { Move }
import ../words

pub live commands = commands_at(session.trail.position)

fn commands_at(position: Int) -> List<Command<Move>> {
  var listed = List<Command<Move>>()
  for i, feature in Feature.all {
    listed.push(Command { id: :ask(:better(feature)), label: words.wish(feature), keys: "{i + 1}" })
  }

  for i, feature in Feature.all {
    listed.push(Command {
      id: :toggle_hold(feature),
      label: "Hold {feature.name}",
      keys: "h {i + 1}",
    })
  }

  listed.push(Command { id: :step_to(position - 1), label: "Back", keys: "b" })
  listed.push(Command { id: :step_to(position + 1), label: "Forward", keys: "f" })
  listed
}

pub view KeysHelp() {
  var is_open = false

  <button class="ghost wide-only" on.click={@is_open = true}>
    <Icon name={icons.keyboard}/>"Keys"
  </button>
  if @is_open {
    <dialog.Dialog aria-label="Keyboard shortcuts" on.close={@is_open = false}>
      <div class="stack">
        <h2>"Keyboard shortcuts"</h2>
        <shortcuts.Sheet commands={@commands}/>
        <button on.click={@is_open = false}>"Close"</button>
      </div>
    </dialog.Dialog>
  }
}
