// Reads the whole page back, and compares it with the plain trail. The wording comes from
// words.stet and the ticks from axes.stet, which have their own tests.
import test_tabs { BrowserTab, css }
import ./axes { Axis }
import ./catalog
import ./converting { as_stop }
import ./dead_ends { Blame, DeadEnd }
import ./laptop { Feature, Laptop }
import ./limits { Bound }
import ./links
import ./plain { PlainTrail, Snapshot }
import ./reading { limits_shown, running, shown_model }
import ./words

const rows_on_a_page = 25

pub fn read_page(tab: BrowserTab, trail: PlainTrail) {
  read_stage(tab, trail)
  for feature in Feature.all { read_wish(tab, trail.now, feature) }
  read_limits(tab, trail.now)
  read_cards(tab, trail.now)
  read_footsteps(tab, trail)
  read_comparison(tab, trail)
  if tab.count(css(".atlas")) == 1 { read_map(tab, trail) } else { read_list(tab, trail.now) }
  read_address(tab, trail)
}

fn changes(from: Snapshot, to: Laptop, features: [Feature]) -> List<Text> {
  features.map(feature => words.change(from.model, to, feature))
}

fn read_drawbacks(tab: BrowserTab, within: Str, now: Snapshot, gains: [Feature], answer: Laptop) {
  gainers = now.candidates().filter(it => gains.all(gain => now.rise(it, gain) > 0))
  drawbacks = Feature.all.filter(feature => now.rise(answer, feature) < 0)
  unavoidable = drawbacks.filter(feature => gainers.all(it => now.rise(it, feature) < 0))
  expect tab.texts(css("{within} .drawback:not(.free)")) == changes(now, answer, drawbacks)
  expect tab.texts(css("{within} .unavoidable")) == changes(now, answer, unavoidable)
  expect tab.is_visible(css("{within} .free")) == drawbacks.is_empty()

  // A screen reader is given only the words.
  spoken = drawbacks.map(feature => {
    mark = if unavoidable.has(feature) { " (unavoidable)" } else { "" }
    "{words.change(now.model, answer, feature)}{mark}"
  })

  if not drawbacks.is_empty() {
    expect tab.texts(css("{within} .drawbacks")) == [spoken.join(" ")]
  }
}

fn read_wish(tab: BrowserTab, now: Snapshot, feature: Feature) {
  row = "#feature-{feature.name}"
  answer = now.answer(:better(feature))
  expect tab.texts(css("{row} .figure b")) == [words.figure(now.model, feature)]
  expect tab.attribute(css("{row} .hold"), "aria-pressed") == "{now.held.has(feature)}"
  expect tab.has_text(css("{row} .hold"), "Held") == now.held.has(feature)
  expect tab.attribute(css("{row} .wish"), "aria-disabled") == "{answer is none}"
  expect tab.is_visible(css("{row} .none")) == (answer is none)
  expect tab.texts(css("{row} .way")) == now.ways_out(feature).map(words.way_out)
  if answer is some(model) {
    expect tab.texts(css("{row} .gain")) == [words.change(now.model, model, feature)]
    read_drawbacks(tab, row, now, [feature], model)
  } else {
    unseen = now.unseen.filter(other => now.rise(other, feature) > 0)
    var blame = Blame.both
    if not unseen.any(other => now.breaks_hold(other)) { blame = :limits }
    if not unseen.any(other => now.breaks_limit(other)) { blame = :holds }
    is_beaten = catalog.models.any(other => now.rise(other, feature) > 0)
    reason: DeadEnd = if unseen.size > 0 {
      :held_back(unseen.size, blame)
    } else if is_beaten {
      :already_seen
    } else {
      :unbeaten
    }

    expect tab.texts(css("{row} .catch")) == [words.why_none(reason)]
    expect tab.is_visible(css("{row} .no-way"))
      == (unseen.size > 0 and now.ways_out(feature).is_empty())
  }
}

pub fn read_limits(tab: BrowserTab, now: Snapshot) {
  set = as_stop(now).limits
  expect limits_shown(tab) == Feature.all.filter_map(feature => words.limits_on(feature, set))
}

fn read_cards(tab: BrowserTab, now: Snapshot) {
  cards = now.cards()
  expect tab.texts(css(".trade-card strong"))
    == cards.map(card => words.asked(:trade(card.tradeoff)))
  for i, card in cards {
    model = now.answer(:trade(card.tradeoff)) else panic("two candidates make it")
    gains = changes(now, model, card.tradeoff.gains)
    expect tab.texts(css("#card-{i} .share")) == [words.share(card)]
    same = match cards[..i].first_where(other => now.answer(:trade(other.tradeoff)) == model) {
      some(first) => " Leads to the same model as “{words.asked(:trade(first.tradeoff))}”"
      none => ""
    }

    expect tab.texts(css("#card-{i} .closest")) == ["{model.name} {gains.join(", ")}{same}"]
    read_drawbacks(tab, "#card-{i}", now, card.tradeoff.gains, model)
  }
}

fn read_footsteps(tab: BrowserTab, trail: PlainTrail) {
  expect tab.texts(css(".stop span")) == trail.stops().map(stop => stop.model.name)
  expect tab.texts(css(".stop small")) == arrivals(trail.stops())
  expect tab.texts(css(".stop[aria-current] span")) == [trail.now.model.name]
  expect tab.count(css(".stop.ahead")) == trail.ahead.size
  expect tab.is_disabled("Back") == trail.behind.is_empty()
  expect tab.is_disabled("Forward") == trail.ahead.is_empty()
  expect running(tab) == "{trail.now.candidates().size}"
}

fn arrivals(stops: [Snapshot]) -> List<Text> {
  List.filled_by(stops.size, i => words.arrival(i, stops[i].request))
}

fn read_stage(tab: BrowserTab, trail: PlainTrail) {
  model = trail.now.model
  expect shown_model(tab) == model.name
  left = trail.behind.last() else trail.now
  gains = Feature.all.filter(feature => left.rise(model, feature) > 0)
  losses = Feature.all.filter(feature => left.rise(model, feature) < 0)
  expect tab.texts(css(".caption .gain")) == changes(left, model, gains)
  expect tab.texts(css(".caption .loss")) == changes(left, model, losses)
}

fn read_comparison(tab: BrowserTab, trail: PlainTrail) {
  (now, stops) = (trail.now, trail.stops())
  if stops.size == 1 { return }
  expect tab.texts(css(".heading b")) == stops.map(stop => stop.model.name)
  expect tab.texts(css(".heading small")) == arrivals(stops)
  expect tab.texts(css(".heading.present b")) == [now.model.name]

  var figures = List<Text>(), held = List<Text>(), gains = List<Text>(), losses = List<Text>()
  for feature in Feature.all {
    for stop in stops {
      figure = words.figure(stop.model, feature)
      change = words.change(now.model, stop.model, feature)
      figures.push(figure)
      if stop.held.has(feature) { held.push(figure) }
      if now.rise(stop.model, feature) > 0 { gains.push(change) }
      if now.rise(stop.model, feature) < 0 { losses.push(change) }
    }
  }

  expect tab.texts(css(".entry b")) == figures
  expect tab.texts(css(".entry b:has([aria-label=held])")) == held
  expect tab.texts(css(".entry .gain")) == gains
  expect tab.texts(css(".entry .loss")) == losses
}

fn read_map(tab: BrowserTab, trail: PlainTrail) {
  now = trail.now
  var ruled_out = catalog.models.filter(other => now.breaks_hold(other) or now.breaks_limit(other))
  fitted = now.candidates() + trail.stops().map(stop => stop.model)
  for (side, feature) in [("across", Feature.price), ("up", Feature.weight)] {
    ticks = Axis(feature, fitted).ticks()
    expect tab.texts(css(".tick.{side}")) == ticks.map(tick => words.measure(feature, tick))
    ruled_out.retain(other => ticks[0] <= other.amount(feature) <= ticks[ticks.size - 1])
  }

  expect tab.count(css(".candidate")) == now.candidates().size
  expect tab.count(css(".ruled-out")) == ruled_out.size
  expect tab.count(css(".route circle")) == trail.behind.size + 1
}

fn read_list(tab: BrowserTab, now: Snapshot) {
  var names = now.nearest_first().map(model => model.name)
  names.truncate(rows_on_a_page)
  expect tab.texts(css("tbody .link")) == names
}

fn read_address(tab: BrowserTab, trail: PlainTrail) {
  linked = links.read(tab.address().replace("/?trail=", ""), catalog.models)
    else panic("the address has no trail")
  expect linked.position == trail.behind.size
  expect linked.stops.map(stop => (stop.model.id, stop.held))
    == trail.stops().map(stop => (stop.model.id, stop.holds()))
  for i, stop in trail.stops() {
    expect Bound.all.all(bound => linked.stops[i].limits.figure(bound) == stop.limits.get(bound))
  }
}
