// The keyboard shortcuts, and the sheet that lists them.
import icons { Icon }
import widgets/dialog
import widgets/shortcuts { Command }
import ../laptop { Feature }
import ../session
import ../trail { Move }
import ../words

type Shortcut = number(Feature) | step_by(stops: Int) | wait_for_number

// A number is pressed once, and then repeats for as long as it stays down.
type Stroke = press | repeat_of_request | repeat_of_hold

// Whether H has been pressed, so that the next number holds. The listener can follow "h 1" itself,
// but it soon gives up, and doesn't say when it's waiting.
var is_waiting = false
var listener = shortcuts.Listener()

// What each number's repeats are, by the key's code. That's settled when it's pressed.
var repeats = Map<Text, Stroke>()

const asks = Feature.all.map(feature => Command {
  id: Shortcut.number(feature),
  label: words.wish(feature),
  keys: "{number(feature)}",
})

// These are only for the sheet, since the listener hears H and the number apart.
const holds = Feature.all.map(feature => Command {
  id: Shortcut.number(feature),
  label: "Hold {feature.name}",
  keys: "h {number(feature)}",
})

const steps: List<Command<Shortcut>> = [
  Command { id: :step_by(-1), label: "Back", keys: "b" },
  Command { id: :step_by(1), label: "Forward", keys: "f" },
]

const waits: List<Command<Shortcut>> = [
  Command { id: :wait_for_number, label: "Hold", keys: "h" },
  Command { id: :wait_for_number, label: "Hold", keys: "shift+h" },
]

const listed = asks + holds + steps

fn number(feature: Feature) -> Int { Int(feature) + 1 }

// One press changes one hold or makes requests, and never does both.
table move_for(stroke: Stroke, is_after_h: Bool, feature: Feature) -> Move? {
  :press             | true  | _ => :toggle_hold(feature)
  :press             | false | _ => :ask(:better(feature))
  :repeat_of_request | true  | _ => none
  :repeat_of_request | false | _ => :ask(:better(feature))
  :repeat_of_hold    | _     | _ => none
}

pub fn press(key: KeyEvent) {
  shortcut = @listener.press(key, asks + waits + steps) else return
  match shortcut {
    :number(feature) => {
      stroke = note_stroke(key)
      if move_for(stroke, @is_waiting, feature) is some(move) { session.make(move) }
    }
    :step_by(stops) => session.step_by(stops)
    :wait_for_number => @is_waiting = true
  }
}

fn note_stroke(key: KeyEvent) -> Stroke {
  // A number that went down elsewhere, such as in a field, hasn't changed a hold.
  if key.repeat { return @repeats.get(key.code) else :repeat_of_request }
  @repeats[key.code] = if @is_waiting { :repeat_of_hold } else { :repeat_of_request }
  :press
}

task end_wait_on_any_change {
  restart on session.trail

  @is_waiting = false
}

// A dialog or a menu would keep Escape from the listener.
task end_wait_on_escape {
  run while @is_waiting

  await Window.wait_for_key("Escape")
  @is_waiting = false
}

pub view HoldPrompt() {
  <div class="prompt" role="status">
    if @is_waiting {
      <div class="waiting">
        <b>"Waiting for a number to hold or let go"</b>
        <ul>
          for feature in Feature.all {
            <li><shortcuts.KeyCaps keys="{number(feature)}"/>" {words.title(feature)}"</li>
          }
          <li><shortcuts.KeyCaps keys="escape"/>" Cancel"</li>
        </ul>
      </div>
    }
  </div>
}

pub view KeysHelp() {
  var is_open = false

  <button class="ghost wide-only" on.click={@is_open = true}>
    <Icon name={icons.keyboard}/>"Keys"
  </button>
  if @is_open {
    <dialog.Dialog aria-label="Keyboard shortcuts" on.close={@is_open = false}>
      <div class="stack">
        <h2>"Keyboard shortcuts"</h2>
        <shortcuts.Sheet commands={listed}/>
        <button on.click={@is_open = false}>"Close"</button>
      </div>
    </dialog.Dialog>
  }
}
