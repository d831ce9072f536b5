// A map of the candidates by two features, with the trail drawn across it.
import extra/zoomable { Zoomable }
import ../axes { Axis }
import ../catalog
import ../laptop { Feature, Laptop }
import ../session
import ../words
import ./portrait { Thumbnail }
import ./stage { Changes }

// These are outside the view, so that they last while the list is showing.
var across_feature = Feature.price
var up_feature = Feature.weight

pub view Atlas() {
  var picked_id: Int? = none
  live picked = session.candidates.first_where(model => model.id == @picked_id)
  live fitted = session.candidates + session.trail.stops.map(stop => stop.model)

  <div class="atlas">
    <div>
      <div class="row">
        <AxisChoice label="Up" feature={edit @up_feature}/>
        "against"
        <AxisChoice label="Across" feature={edit @across_feature}/>
        <ul class="key end">
          <li class="of-trail">"Your trail"</li>
          <li class="of-candidates">"In the running"</li>
          <li class="of-ruled-out">"Ruled out by a hold or limit"</li>
        </ul>
      </div>
      <Zoomable label="Map of the catalog" most={4.0} class="frame">
        <Plot
          across_axis={Axis(@across_feature, @fitted)}
          up_axis={Axis(@up_feature, @fitted)}
          picked_id={edit @picked_id}
        />
      </Zoomable>
    </div>
    <aside aria-label="The model that you picked">
      if @picked is some(model) {
        <SharedDot
          picked={model}
          across_feature={@across_feature}
          up_feature={@up_feature}
          on.pick={@picked_id = value}
        />
        <Thumbnail model={model}/>
        <h3>{model.name}</h3>
        <Changes from={session.current} to={model}/>
        <button class="primary" on.click={session.make_and_show(:ask(:model(model.id)))}>
          "Go to this one"
        </button>
      } else {
        <p class="muted">
          "Each dot is a laptop. Press one that's in the running to see how it compares."
        </p>
      }
    </aside>
  </div>
}

view AxisChoice(label: Str, edit feature: Feature) {
  <select aria-label={label} value={edit @feature}>
    for choice in Feature.all {
      <option value={choice.name}>{words.title(choice)}</option>
    }
  </select>
}

// Models with the same two figures lie exactly on each other, and zooming won't part them.
view SharedDot(picked: Laptop, across_feature: Feature, up_feature: Feature, on.pick: Int) {
  live sharers = session.candidates.filter(
    model => model.amount(across_feature) == picked.amount(across_feature)
      and model.amount(up_feature) == picked.amount(up_feature)
  )

  if @sharers.size > 1 {
    <label>
      "{@sharers.size} laptops share this dot"
      <select value={picked.id} on.change={on.pick(value)}>
        for model in @sharers {
          <option value={model.id}>{model.name}</option>
        }
      </select>
    </label>
  }
}

// Positions are percentages, so that the dots and the text keep their size on any screen.
fn x_of(axis: Axis, model: Laptop) -> F64 { axis.percent(model.amount(axis.feature)) }

fn y_of(axis: Axis, model: Laptop) -> F64 { 100.0 - x_of(axis, model) }

// Dots overlap, so the one that's meant is the nearest to the pointer, which may not be on top.
fn id_under(pointer: PointerEvent, across_axis: Axis, up_axis: Axis) -> Int? {
  if pointer.target_is_self { return none }
  nearest = session.candidates.min_by(model => {
    x = x_of(across_axis, model) * pointer.width / 100.0
    y = y_of(up_axis, model) * pointer.height / 100.0
    (x - pointer.x).hypot(y - pointer.y)
  })

  nearest?.id
}

view Plot(across_axis: Axis, up_axis: Axis, edit picked_id: Int?) {
  var aimed_id: Int? = none

  <div class="plot">
    // A finger's tap has no move before it, so a press takes aim too.
    <svg
      role="img"
      aria-label="Each candidate's {up_axis.feature.name} against its {across_axis.feature.name}"
      on.pointermove={@aimed_id = id_under(event, across_axis, up_axis)}
      on.pointerdown={@aimed_id = id_under(event, across_axis, up_axis)}
    >
      <Grid across_axis={across_axis} up_axis={up_axis}/>
      for model in catalog.models if not session.here.allows(model) {
        if not across_axis.covers(model) or not up_axis.covers(model) { continue }
        <circle
          class="ruled-out"
          cx="{x_of(across_axis, model)}%"
          cy="{y_of(up_axis, model)}%"
          r="2.5"
        />
      }
      // The dots are for a pointer. The list offers the same models to the keyboard.
      for model in session.candidates {
        <circle
          role="presentation"
          class="candidate"
          class.aimed={model.id == @aimed_id}
          class.picked={model.id == @picked_id}
          id="dot-{model.id}"
          cx="{x_of(across_axis, model)}%"
          cy="{y_of(up_axis, model)}%"
          r="4.5"
          on.click={@picked_id = @aimed_id else model.id}
        />
      }
      <Route across_axis={across_axis} up_axis={up_axis}/>
    </svg>
  </div>
}

view Grid(across_axis: Axis, up_axis: Axis) {
  for tick in across_axis.ticks() {
    x = across_axis.percent(tick)
    <line class="grid" x1="{x}%" x2="{x}%" y1="0" y2="100%"/>
    <text class="tick across" x="{x}%" y="100%" dy="18">
      {words.measure(across_axis.feature, tick)}
    </text>
  }
  for tick in up_axis.ticks() {
    y = 100.0 - up_axis.percent(tick)
    <line class="grid" x1="0" x2="100%" y1="{y}%" y2="{y}%"/>
    <text class="tick up" x="-8" y="{y}%" dy="4">{words.measure(up_axis.feature, tick)}</text>
  }
}

view Route(across_axis: Axis, up_axis: Axis) {
  live points =
    session.trail.walked().map(stop => (x_of(across_axis, stop.model), y_of(up_axis, stop.model)))

  <g class="route">
    for i in 1..@points.size {
      (from, to) = (@points[i - 1], @points[i])
      <line x1="{from.0}%" y1="{from.1}%" x2="{to.0}%" y2="{to.1}%"/>
    }
    for i, point in @points key i {
      <circle cx="{point.0}%" cy="{point.1}%" r={if i == @points.size - 1 { 11 } else { 8 }}/>
      <text x="{point.0}%" y="{point.1}%" dy="3.5">{i + 1}</text>
    }
  </g>
}
