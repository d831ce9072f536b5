// A map of the candidates by two features, with the trail drawn across it.
import extra/zoomable { Zoomable }
import ../axes { Axis }
import ../catalog
import ../laptop { Feature, Laptop }
import ../session
import ../words
import ./portrait { Thumbnail }
import ./stage { Changes }

// These are outside the view, so that they last while the list is showing.
var across = Feature.price
var up = Feature.weight

pub view Atlas() {
  var picked_id: Int? = none
  live picked = session.candidates.first_where(model => model.id == @picked_id)
  live fitted = session.candidates + session.trail.stops.map(stop => stop.model)

  <div class="atlas">
    <div>
      <div class="row">
        <AxisChoice label="Up" feature={edit @up}/>
        "against"
        <AxisChoice label="Across" feature={edit @across}/>
        <ul class="key end">
          <li class="of-trail">"Your trail"</li>
          <li class="of-candidates">"In the running"</li>
          <li class="of-ruled-out">"Ruled out by a hold or limit"</li>
        </ul>
      </div>
      <Zoomable label="Map of the catalog" most={4.0} class="frame">
        <Plot across={Axis(@across, @fitted)} up={Axis(@up, @fitted)} picked_id={edit @picked_id}/>
      </Zoomable>
    </div>
    <aside aria-label="The model that you picked">
      if @picked is some(model) {
        <SharedDot picked={model} across={@across} up={@up} on.pick={@picked_id = value}/>
        <Thumbnail model={model}/>
        <h3>{model.name}</h3>
        <Changes from={session.current} to={model}/>
        <button class="primary" on.click={session.make_and_show(:ask(:model(model.id)))}>
          "Go to this one"
        </button>
      } else {
        <p class="muted">
          "Each dot is a laptop. Press one that's in the running to see how it compares."
        </p>
      }
    </aside>
  </div>
}

view AxisChoice(label: Str, edit feature: Feature) {
  <select aria-label={label} value={edit @feature}>
    for choice in Feature.all {
      <option value={choice.name}>{words.title(choice)}</option>
    }
  </select>
}

// Models with the same two figures lie exactly on each other, and zooming won't part them.
view SharedDot(picked: Laptop, across: Feature, up: Feature, on.pick: Int) {
  live sharers = session.candidates.filter(
    model => model.amount(across) == picked.amount(across) and model.amount(up) == picked.amount(up)
  )

  if @sharers.size > 1 {
    <label>
      "{@sharers.size} laptops share this dot"
      <select value={picked.id} on.change={on.pick(value)}>
        for model in @sharers {
          <option value={model.id}>{model.name}</option>
        }
      </select>
    </label>
  }
}

// Positions are percentages, so that the dots and the text keep their size on any screen.
fn x_of(axis: Axis, model: Laptop) -> F64 { axis.percent(model.amount(axis.feature)) }

fn y_of(axis: Axis, model: Laptop) -> F64 { 100.0 - x_of(axis, model) }

// Dots overlap, so the one that's meant is the nearest to the pointer, which may not be on top.
fn id_under(pointer: PointerEvent, across: Axis, up: Axis) -> Int? {
  if pointer.target_is_self { return none }
  nearest = session.candidates.min_by(model => {
    x = x_of(across, model) * pointer.width / 100.0
    y = y_of(up, model) * pointer.height / 100.0
    (x - pointer.x).hypot(y - pointer.y)
  })

  nearest?.id
}

view Plot(across: Axis, up: Axis, edit picked_id: Int?) {
  var aimed_id: Int? = none

  <div class="plot">
    // A finger's tap has no move before it, so a press takes aim too.
    <svg
      role="img"
      aria-label="Each candidate's {up.feature.name} against its {across.feature.name}"
      on.pointermove={@aimed_id = id_under(event, across, up)}
      on.pointerdown={@aimed_id = id_under(event, across, up)}
    >
      <Grid across={across} up={up}/>
      for model in catalog.models if not session.here.allows(model) {
        if not across.covers(model) or not up.covers(model) { continue }
        <circle class="ruled-out" cx="{x_of(across, model)}%" cy="{y_of(up, model)}%" r="2.5"/>
      }
      // The dots are for a pointer. The list offers the same models to the keyboard.
      for model in session.candidates {
        <circle
          role="presentation"
          class="candidate"
          class.aimed={model.id == @aimed_id}
          class.picked={model.id == @picked_id}
          id="dot-{model.id}"
          cx="{x_of(across, model)}%"
          cy="{y_of(up, model)}%"
          r="4.5"
          on.click={@picked_id = @aimed_id else model.id}
        />
      }
      <Route across={across} up={up}/>
    </svg>
  </div>
}

view Grid(across: Axis, up: Axis) {
  for tick in across.ticks() {
    x = across.percent(tick)
    <line class="grid" x1="{x}%" x2="{x}%" y1="0" y2="100%"/>
    <text class="tick across" x="{x}%" y="100%" dy="18">{words.measure(across.feature, tick)}</text>
  }
  for tick in up.ticks() {
    y = 100.0 - up.percent(tick)
    <line class="grid" x1="0" x2="100%" y1="{y}%" y2="{y}%"/>
    <text class="tick up" x="-8" y="{y}%" dy="4">{words.measure(up.feature, tick)}</text>
  }
}

view Route(across: Axis, up: Axis) {
  live points = session.trail.walked().map(stop => (x_of(across, stop.model), y_of(up, stop.model)))

  <g class="route">
    for i in 1..@points.size {
      (from, to) = (@points[i - 1], @points[i])
      <line x1="{from.0}%" y1="{from.1}%" x2="{to.0}%" y2="{to.1}%"/>
    }
    for i, point in @points key i {
      <circle cx="{point.0}%" cy="{point.1}%" r={if i == @points.size - 1 { 11 } else { 8 }}/>
      <text x="{point.0}%" y="{point.1}%" dy="3.5">{i + 1}</text>
    }
  </g>
}
