// The keyboard shortcuts, and the sheet that lists them.
import icons { Icon }
import widgets/dialog
import widgets/shortcuts { Command }
import ../laptop { Feature }
import ../session
import ../trail { Move }
import ../words

type Shortcut = move(Move) | step_by(stops: Int) | wait_for_number

// Whether H has been pressed, so that the next number holds. The listener can follow "h 1" itself,
// but it soon gives up, and doesn't say when it's waiting.
var is_waiting = false
var listener = shortcuts.Listener()

// Whether each number's latest press changed a hold, by the key's code.
var did_hold = Map<Text, Bool>()

const asks = Feature.all.map(feature => Command {
  id: Shortcut.move(:ask(:better(feature))),
  label: words.wish(feature),
  keys: "{number(feature)}",
})

const steps: List<Command<Shortcut>> = [
  Command { id: :step_by(-1), label: "Back", keys: "b" },
  Command { id: :step_by(1), label: "Forward", keys: "f" },
]

const waits: List<Command<Shortcut>> = [
  Command { id: :wait_for_number, label: "Hold", keys: "h" },
  Command { id: :wait_for_number, label: "Hold", keys: "shift+h" },
]

const listed = asks + holds(prefix: "h ") + steps

fn holds(prefix: Str = "") -> List<Command<Shortcut>> {
  Feature.all.map(feature => Command {
    id: Shortcut.move(:toggle_hold(feature)),
    label: "Hold {feature.name}",
    keys: "{prefix}{number(feature)}",
  })
}

fn number(feature: Feature) -> Int { Int(feature) + 1 }

pub fn press(key: KeyEvent) {
  numbers = if @is_waiting { holds() } else { asks }
  shortcut = @listener.press(key, numbers + waits + steps) else return
  match shortcut {
    :move(move) => press_number(key, move)
    :step_by(stops) => session.step_by(stops)
    :wait_for_number => @is_waiting = true
  }
}

// A repeat never changes a hold, and asks only if its press began by asking.
fn press_number(key: KeyEvent, move: Move) {
  is_hold = move is :toggle_hold(_)
  if not key.repeat {
    @did_hold[key.code] = is_hold
  } else if is_hold or @did_hold.get(key.code) == true {
    return
  }

  session.make(move)
}

task end_wait_on_any_change {
  restart on session.trail

  @is_waiting = false
}

// A dialog or a menu would keep Escape from the listener.
task end_wait_on_escape {
  run while @is_waiting

  await Window.wait_for_key("Escape")
  @is_waiting = false
}

pub view HoldPrompt() {
  <div class="prompt" role="status">
    if @is_waiting {
      <div class="waiting">
        <b>"Waiting for a number to hold or let go"</b>
        <ul>
          for feature in Feature.all {
            <li><shortcuts.KeyCaps keys="{number(feature)}"/>" {words.title(feature)}"</li>
          }
          <li><shortcuts.KeyCaps keys="escape"/>" Cancel"</li>
        </ul>
      </div>
    }
  </div>
}

pub view KeysHelp() {
  var is_open = false

  <button class="ghost wide-only" on.click={@is_open = true}>
    <Icon name={icons.keyboard}/>"Keys"
  </button>
  if @is_open {
    <dialog.Dialog aria-label="Keyboard shortcuts" on.close={@is_open = false}>
      <div class="stack">
        <h2>"Keyboard shortcuts"</h2>
        <shortcuts.Sheet commands={listed}/>
        <button on.click={@is_open = false}>"Close"</button>
      </div>
    </dialog.Dialog>
  }
}
