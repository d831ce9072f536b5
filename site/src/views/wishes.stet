// A row for each feature, with the button that asks for it to be better.
import icons { Icon }
import ../catalog
import ../dead_ends
import ../laptop { Feature }
import ../requests { Request }
import ../session
import ../words
import ./costs { CostLegend, Costs }
import ./limiter { Limiter }

pub view Wishes() {
  <section aria-label="Requests">
    <div class="headings eyebrow" aria-hidden="true">
      <span>"This one has"</span>
      <span>"Never worse"</span>
      <span class="over-wish"><span>"Like this, but…"</span><span>"The catch"</span></span>
    </div>
    for feature in Feature.all {
      <div class="feature" id="feature-{feature.name}">
        <Figure feature={feature}/>
        <Hold feature={feature}/>
        <Limiter feature={feature}/>
        <Wish feature={feature}/>
      </div>
    }
    <CostLegend/>
  </section>
}

view Figure(feature: Feature) {
  <div class="figure">
    match feature {
      :price => <Icon name={icons.tag}/>
      :weight => <Icon name={icons.feather}/>
      :battery => <Icon name={icons.battery_medium}/>
      :screen => <Icon name={icons.move_diagonal}/>
      :speed => <Icon name={icons.gauge}/>
      :memory => <Icon name={icons.memory_stick}/>
      :storage => <Icon name={icons.hard_drive}/>
    }
    <small>{words.title(feature)}</small>
    <b>{words.figure(session.current, feature)}</b>
  </div>
}

view Hold(feature: Feature) {
  live is_held = session.here.held.has(feature)

  <button
    class="hold small"
    aria-label="Hold {feature.name}"
    aria-pressed={@is_held}
    on.click={session.make(:toggle_hold(feature))}
  >
    if @is_held { <Icon name={icons.lock}/> "Held" } else { <Icon name={icons.lock_open}/> "Hold" }
  </button>
}

view Wish(feature: Feature) {
  live request = Request.better(feature)
  live offer = @request.offer(session.current, session.candidates)

  // A button that was really disabled would lose the focus after the last press that works.
  <button
    class="wish"
    aria-label={words.wish(feature)}
    aria-describedby="outcome-{feature.name}"
    aria-disabled={@offer is none}
    on.click={session.make(:ask(@request))}
  >
    <strong>{words.wish(feature)}</strong>
    <span class="outcome" id="outcome-{feature.name}">
      if @offer is some(offer) {
        <span class="gain">{words.change(session.current, offer.model, feature)}</span>
        <span class="catch"><Costs offer={offer}/></span>
        <Icon name={icons.arrow_right}/>
      } else if dead_ends.explain(session.trail, feature, catalog.models) is some(dead_end) {
        <span class="none">"There is none"</span>
        <span class="catch">{words.why_none(dead_end)}</span>
      }
    </span>
  </button>
}
