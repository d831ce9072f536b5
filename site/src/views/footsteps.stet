// The trail as a strip of stops, any of which can be stepped back to.
import icons { Icon }
import ../catalog
import ../session
import ../trail { Stop }
import ../words
import ./portrait { Thumbnail }

const stop_pixels = 216

pub view Footsteps() {
  live position = session.trail.position

  // `scroll_into_view` would scroll the whole page too, away from the button that was pressed.
  task follow_present_stop {
    restart on @position

    await next_draw()
    Window.scroll("stops", @position * stop_pixels - stop_pixels / 3, 0)
  }

  <nav aria-label="Trail">
    <div class="row">
      <button disabled={@position == 0} on.click={session.step_by(-1)}>
        <Icon name={icons.arrow_left}/>"Back"
      </button>
      <button
        class="icon"
        aria-label="Forward"
        disabled={@position == session.trail.stops.size - 1}
        on.click={session.step_by(1)}
      >
        <Icon name={icons.arrow_right}/>
      </button>
    </div>
    <ol id="stops">
      for i, stop in session.trail.stops key i {
        <li style.width="{stop_pixels}px"><Footstep stop={stop} position={i}/></li>
      }
    </ol>
    <p>
      <b id="remaining">{session.candidates.size}</b>
      " of {catalog.models.size} still in the running"
    </p>
  </nav>
}

view Footstep(stop: Stop, position: Int) {
  <button
    class="stop"
    class.ahead={position > session.trail.position}
    aria-label="Stop {position + 1}: {stop.model.name}"
    aria-current={if position == session.trail.position { "step" }}
    on.click={session.make(:step_to(position))}
  >
    <Thumbnail model={stop.model}/>
    <small>{words.arrival(position, stop.request)}</small>
    <span>{stop.model.name}</span>
  </button>
}
