// A row for each feature, with the button that asks for it to be better.
import icons { Icon }
import ../catalog
import ../dead_ends
import ../laptop { Feature }
import ../limits { Limit }
import ../requests { Request }
import ../session
import ../words
import ./drawbacks { DrawbackLegend, Drawbacks }
import ./limiter { Limiter }

pub view Wishes() {
  <section aria-label="Requests">
    <div class="headings eyebrow" aria-hidden="true">
      <span>"This one has"</span>
      <span>"Never worse"</span>
      <span class="over-wish"><span>"Like this, but…"</span><span>"The catch"</span></span>
    </div>
    for feature in Feature.all {
      <div class="feature" id="feature-{feature.name}">
        <Figure feature={feature}/>
        <Hold feature={feature}/>
        <Limiter feature={feature}/>
        <Wish feature={feature}/>
      </div>
    }
    <DrawbackLegend/>
  </section>
}

view Figure(feature: Feature) {
  <div class="figure">
    match feature {
      :price => <Icon name={icons.tag}/>
      :weight => <Icon name={icons.feather}/>
      :battery => <Icon name={icons.battery_medium}/>
      :screen => <Icon name={icons.move_diagonal}/>
      :speed => <Icon name={icons.gauge}/>
      :memory => <Icon name={icons.memory_stick}/>
      :storage => <Icon name={icons.hard_drive}/>
    }
    <small>{words.title(feature)}</small>
    <b>{words.figure(session.current, feature)}</b>
    if feature == :speed {
      <span class="use">{words.use_for(session.current.speed_points).title}</span>
    }
  </div>
}

view Hold(feature: Feature) {
  live is_held = session.here.held.has(feature)

  <button
    class="hold small"
    aria-label="Hold {feature.name}"
    aria-pressed={@is_held}
    on.click={session.make(:toggle_hold(feature))}
  >
    if @is_held { <Icon name={icons.lock}/> "Held" } else { <Icon name={icons.lock_open}/> "Hold" }
  </button>
}

view Wish(feature: Feature) {
  live request = Request.better(feature)
  live offer = @request.offer(session.current, session.candidates)

  <div class="request" class.stuck={@offer is none}>
    // A button that was really disabled would lose the focus after the last press that works.
    <button
      class="wish"
      id="wish-{feature.name}"
      aria-label={words.wish(feature)}
      aria-describedby="outcome-{feature.name} dead-end-{feature.name}"
      aria-disabled={@offer is none}
      on.click={session.make(:ask(@request))}
    >
      <strong>{words.wish(feature)}</strong>
      <span class="outcome" id="outcome-{feature.name}">
        if @offer is some(offer) {
          <span class="gain">{words.change(session.current, offer.model, feature)}</span>
          <span class="catch"><Drawbacks offer={offer}/></span>
          <Icon name={icons.arrow_right}/>
        } else {
          <span class="none">"There is none"</span>
        }
      </span>
    </button>
    <div class="dead-end" id="dead-end-{feature.name}">
      if @offer is none { <NoAnswer feature={feature}/> }
    </div>
  </div>
}

// Why a request has no answer, and its ways out.
view NoAnswer(feature: Feature) {
  live dead_end = dead_ends.explain(session.trail, feature, catalog.models)
  live ways = dead_ends.ways_out(session.trail, feature, catalog.models)

  // The way out goes once it's taken, so the focus moves to the request that it has opened.
  fn go(way: Limit) {
    session.make(:take_way_out(way))
    Window.focus("wish-{feature.name}")
  }

  if @dead_end is some(dead_end) { <span class="catch">{words.why_none(dead_end)}</span> }
  if @dead_end is some(:held_back(_, _)) and @ways.is_empty() {
    <span class="no-way">"More than one thing would have to give."</span>
  }
  for way in @ways {
    <button class="way small" on.click={go(way)}>{words.way_out(way)}</button>
  }
}
