// Makes the same presses on the page and on the plain trail, and reads the page back after each.
// The wording comes from words.stet and the ticks from axes.stet, which have their own tests.
import random { Rng }
import test_tabs { BrowserTab, css, open_tab, role, wait }
import ./axes { Axis }
import ./catalog
import ./converting { as_stop }
import ./dead_ends { Blame, DeadEnd }
import ./driving { click_each, press_newest_undo, set_limit, take_way }
import ./laptop { Feature, Kind, Laptop }
import ./limits { Bound, Limit }
import ./links
import ./lost { Lost }
import ./plain { PlainTrail, Snapshot }
import ./presses { ModelId }
import ./reading { limits_shown, notices, refusal, running, shown_model, undos }
import ./requests { Request }
import ./trail { Move }
import ./typing
import ./words

with test_tabs

const rows_on_a_page = 25

// A number chooses among the controls that are there, and wraps around.
type Control =
  | wish(Feature)
  | wish_key(Feature)
  | hold(Feature)
  | hold_key(Feature)
  | limit(bound: Bound, like: Int)
  | unlimit(Int)
  | way_out(Int)
  | card(Int)
  | dot(Int)
  | row(Int)
  | back
  | back_key
  | forward
  | forward_key
  | stop(Int)
  | heading(Int)
  | reload

// Returns the move that this should have made.
fn use(tab: BrowserTab, trail: PlainTrail, control: Control) -> Move? {
  (position, size) = (trail.behind.size, trail.stops().size)
  match control {
    :wish(feature) => {
      tab.click(words.wish(feature))
      :ask(:better(feature))
    }
    :wish_key(feature) => {
      tab.press("{Int(feature) + 1}")
      :ask(:better(feature))
    }
    :hold(feature) => {
      tab.click("Hold {feature.name}")
      :toggle_hold(feature)
    }
    :hold_key(feature) => {
      tab.press("h")
      tab.press("{Int(feature) + 1}")
      :toggle_hold(feature)
    }
    :limit(bound, like) => {
      figure = Int(catalog.models[like].amount(bound.feature))
      set_limit(tab, bound, typing.write(bound.feature, figure))
      read_refusal(tab, trail.now, bound, figure)
      :set_limit(bound, figure)
    }
    :unlimit(n) => {
      bound = try choose(trail.now.limits.keys(), n)
      set_limit(tab, bound, "")
      :set_limit(bound, none)
    }
    :way_out(n) => {
      feature = try choose(Feature.all.filter(it => not trail.now.ways_out(it).is_empty()), n)
      way = try choose(trail.now.ways_out(feature), n)
      take_way(tab, feature, words.allow(way))
      :allow(way)
    }
    :card(n) => {
      request = Request.trade((try choose(trail.now.cards(), n)).tradeoff)
      tab.click(words.asked(request))
      :ask(request)
    }
    :dot(n) => {
      model = try choose(trail.now.candidates(), n)
      tab.click("Map")

      // A pointer would miss a dot that lies under another.
      tab.fire_event(css("#dot-{model.id}"), "click")
      tab.click("Go to this one")
      :ask(:model(model.id))
    }
    :row(n) => {
      model = try choose(nearest_first(trail.now), n % 10)
      click_each(tab, ["List", role(:button, model.name)])
      :ask(:model(model.id))
    }
    :back => {
      if position > 0 { tab.click("Back") }
      :step_to(position - 1)
    }
    :back_key => {
      tab.press("b")
      :step_to(position - 1)
    }
    :forward => {
      if position < size - 1 { tab.click("Forward") }
      :step_to(position + 1)
    }
    :forward_key => {
      tab.press("f")
      :step_to(position + 1)
    }
    :stop(n) => {
      tab.click("Stop {n % size + 1}: {trail.stops()[n % size].model.name}")
      :step_to(n % size)
    }
    :heading(n) => {
      if size > 1 { tab.click("Return to {trail.stops()[n % size].model.name}") }
      :step_to(n % size)
    }
    :reload => {
      tab.reload()
      none
    }
  }
}

fn read_refusal(tab: BrowserTab, now: Snapshot, bound: Bound, figure: Int) {
  reachable = [now.model] + now.candidates()
  best = reachable.max_by(other => plain.room(other, bound, figure)) else panic("it has a model")
  if plain.room(best, bound, figure) < 0 {
    expect refusal(tab) == words.too_tight(Limit { bound, figure: best.amount(bound.feature) })
    tab.press("escape")
  }

  expect tab.count(css("form")) == 0
}

fn choose<T: Copy + Owned>(choices: [T], n: Int) -> T? {
  if choices.is_empty() { none } else { choices[n % choices.size] }
}

fn nearest_first(now: Snapshot) -> List<Laptop> {
  now.candidates().sorted_by(other => plain.unlikeness(now.model, other))
}

fn changes(from: Snapshot, to: Laptop, features: [Feature]) -> List<Text> {
  features.map(feature => words.change(from.model, to, feature))
}

fn read_costs(tab: BrowserTab, within: Str, now: Snapshot, gains: [Feature], answer: Laptop) {
  gainers = now.candidates().filter(it => gains.all(gain => now.rise(it, gain) > 0))
  costs = Feature.all.filter(feature => now.rise(answer, feature) < 0)
  unavoidable = costs.filter(feature => gainers.all(it => now.rise(it, feature) < 0))
  expect tab.texts(css("{within} .cost:not(.free)")) == changes(now, answer, costs)
  expect tab.texts(css("{within} .unavoidable")) == changes(now, answer, unavoidable)
  expect tab.is_visible(css("{within} .free")) == costs.is_empty()

  // A screen reader is given only the words.
  spoken = costs.map(feature => {
    mark = if unavoidable.has(feature) { " (unavoidable)" } else { "" }
    "{words.change(now.model, answer, feature)}{mark}"
  })

  if not costs.is_empty() {
    expect tab.texts(css("{within} .costs")) == [spoken.join(" ")]
  }
}

fn read_wish(tab: BrowserTab, now: Snapshot, feature: Feature) {
  row = "#feature-{feature.name}"
  answer = now.answer(:better(feature))
  expect tab.texts(css("{row} .figure b")) == [words.figure(now.model, feature)]
  expect tab.attribute(css("{row} .hold"), "aria-pressed") == "{now.held.has(feature)}"
  expect tab.has_text(css("{row} .hold"), "Held") == now.held.has(feature)
  expect tab.attribute(css("{row} .wish"), "aria-disabled") == "{answer is none}"
  expect tab.is_visible(css("{row} .none")) == (answer is none)
  expect tab.texts(css("{row} .way")) == now.ways_out(feature).map(words.allow)
  if answer is some(model) {
    expect tab.texts(css("{row} .gain")) == [words.change(now.model, model, feature)]
    read_costs(tab, row, now, [feature], model)
  } else {
    unseen = now.unseen.filter(other => now.rise(other, feature) > 0)
    var blame = Blame.both
    if not unseen.any(other => now.breaks_hold(other)) { blame = :limits }
    if not unseen.any(other => now.breaks_limit(other)) { blame = :holds }
    is_beaten = catalog.models.any(other => now.rise(other, feature) > 0)
    reason: DeadEnd = if unseen.size > 0 {
      :held_back(unseen.size, blame)
    } else if is_beaten {
      :already_seen
    } else {
      :unbeaten
    }

    expect tab.texts(css("{row} .catch")) == [words.why_none(reason)]
    expect tab.is_visible(css("{row} .no-way"))
      == (unseen.size > 0 and now.ways_out(feature).is_empty())
  }
}

fn read_limits(tab: BrowserTab, now: Snapshot) {
  set = as_stop(now).limits
  expect limits_shown(tab) == Feature.all.filter_map(feature => words.limits_on(feature, set))
}

fn read_cards(tab: BrowserTab, now: Snapshot) {
  cards = now.cards()
  expect tab.texts(css(".deal strong")) == cards.map(card => words.asked(:trade(card.tradeoff)))
  for i, card in cards {
    model = now.answer(:trade(card.tradeoff)) else panic("two candidates make it")
    gains = changes(now, model, card.tradeoff.gains)
    expect tab.texts(css("#deal-{i} .share")) == [words.share(card)]
    same = match cards[..i].first_where(other => now.answer(:trade(other.tradeoff)) == model) {
      some(first) => " Leads to the same model as “{words.asked(:trade(first.tradeoff))}”"
      none => ""
    }

    expect tab.texts(css("#deal-{i} .closest")) == ["{model.name} {gains.join(", ")}{same}"]
    read_costs(tab, "#deal-{i}", now, card.tradeoff.gains, model)
  }
}

fn read_footsteps(tab: BrowserTab, trail: PlainTrail) {
  expect tab.texts(css(".stop span")) == trail.stops().map(stop => stop.model.name)
  expect tab.texts(css(".stop small")) == arrivals(trail.stops())
  expect tab.texts(css(".stop[aria-current] span")) == [trail.now.model.name]
  expect tab.count(css(".stop.ahead")) == trail.ahead.size
  expect tab.is_disabled("Back") == trail.behind.is_empty()
  expect tab.is_disabled("Forward") == trail.ahead.is_empty()
  expect running(tab) == "{trail.now.candidates().size}"
}

fn arrivals(stops: [Snapshot]) -> List<Text> {
  List.filled_by(stops.size, i => words.arrival(i, stops[i].request))
}

fn read_stage(tab: BrowserTab, trail: PlainTrail) {
  model = trail.now.model
  expect shown_model(tab) == model.name
  left = trail.behind.last() else trail.now
  gains = Feature.all.filter(feature => left.rise(model, feature) > 0)
  losses = Feature.all.filter(feature => left.rise(model, feature) < 0)
  expect tab.texts(css(".caption .gain")) == changes(left, model, gains)
  expect tab.texts(css(".caption .loss")) == changes(left, model, losses)
}

fn read_comparison(tab: BrowserTab, trail: PlainTrail) {
  (now, stops) = (trail.now, trail.stops())
  if stops.size == 1 { return }
  expect tab.texts(css(".heading b")) == stops.map(stop => stop.model.name)
  expect tab.texts(css(".heading small")) == arrivals(stops)
  expect tab.texts(css(".heading.present b")) == [now.model.name]

  var figures = List<Text>(), held = List<Text>(), gains = List<Text>(), losses = List<Text>()
  for feature in Feature.all {
    for stop in stops {
      figure = words.figure(stop.model, feature)
      change = words.change(now.model, stop.model, feature)
      figures.push(figure)
      if stop.held.has(feature) { held.push(figure) }
      if now.rise(stop.model, feature) > 0 { gains.push(change) }
      if now.rise(stop.model, feature) < 0 { losses.push(change) }
    }
  }

  expect tab.texts(css(".entry b")) == figures
  expect tab.texts(css(".entry b:has([aria-label=held])")) == held
  expect tab.texts(css(".entry .gain")) == gains
  expect tab.texts(css(".entry .loss")) == losses
}

fn read_map(tab: BrowserTab, trail: PlainTrail) {
  now = trail.now
  var ruled_out = catalog.models.filter(other => now.breaks_hold(other) or now.breaks_limit(other))
  fitted = now.candidates() + trail.stops().map(stop => stop.model)
  for (side, feature) in [("across", Feature.price), ("up", Feature.weight)] {
    ticks = Axis(feature, fitted).ticks()
    expect tab.texts(css(".tick.{side}")) == ticks.map(tick => words.measure(feature, tick))
    ruled_out.retain(other => ticks[0] <= other.amount(feature) <= ticks[ticks.size - 1])
  }

  expect tab.count(css(".candidate")) == now.candidates().size
  expect tab.count(css(".ruled-out")) == ruled_out.size
  expect tab.count(css(".route circle")) == trail.behind.size + 1
}

fn read_list(tab: BrowserTab, now: Snapshot) {
  var names = nearest_first(now).map(model => model.name)
  names.truncate(rows_on_a_page)
  expect tab.texts(css("tbody .link")) == names
}

fn read_address(tab: BrowserTab, trail: PlainTrail) {
  linked = links.read(tab.address().replace("/?trail=", ""), catalog.models)
    else panic("the address has no trail")
  expect linked.position == trail.behind.size
  expect linked.stops.map(stop => (stop.model.id, stop.held))
    == trail.stops().map(stop => (stop.model.id, stop.holds()))
  for i, stop in trail.stops() {
    expect Bound.all.all(bound => linked.stops[i].limits.figure(bound) == stop.limits.get(bound))
  }
}

fn read_page(tab: BrowserTab, trail: PlainTrail) {
  read_stage(tab, trail)
  for feature in Feature.all { read_wish(tab, trail.now, feature) }
  read_limits(tab, trail.now)
  read_cards(tab, trail.now)
  read_footsteps(tab, trail)
  read_comparison(tab, trail)
  if tab.count(css(".atlas")) == 1 { read_map(tab, trail) } else { read_list(tab, trail.now) }
  read_address(tab, trail)
}

fn walk(start: ModelId, controls: [Control]) {
  tab = open_tab("/?trail={start}")
  var trail = PlainTrail(catalog.models[start], catalog.models)
  for control in controls {
    (earlier, earlier_undos) = (copy trail, undos(tab))
    if use(tab, trail, control) is some(move) {
      _ = trail.make(move)
      is_cut = earlier.ahead.any(stop => not trail.stops().has(stop))
      expect undos(tab) == earlier_undos + if is_cut { 1 } else { 0 }
    }

    read_page(tab, trail)
  }
}

test "the page agrees with the plain trail after each kind of control" {
  set_time_limit(120s)

  walk(each(43, 299), [
    :wish(:weight), :card(0), :hold_key(:battery), :row(2), :wish_key(:price), :hold(:screen),
    :dot(280), :stop(1), :forward, :forward_key, :back_key, :reload, :heading(0), :heading(3),
    :back, :hold(:battery), :card(1), :hold(:price), :hold(:speed), :hold(:weight), :card(0),
    :wish(:storage),
  ])
}

test "the page agrees with the plain trail as limits come and go" {
  set_time_limit(120s)

  walk(each(43, 299), [
    :limit(:most_price, 43), :limit(:most_screen, 56), :limit(:least_screen, 43), :hold(:speed),
    :way_out(1), :unlimit(1), :card(0), :back, :limit(:least_memory, 56), :row(1),
    :limit(:least_battery, 56), :way_out(0), :stop(0), :unlimit(0),
  ])
}

test "a dot that lies under another leads to its own model" { walk(24, [:dot(9)]) }

test "each control that drops stops offers an Undo that brings back the very same page" {
  set_time_limit(120s)
  control: Control = each(
    :wish(:weight),
    :wish_key(:battery),
    :card(0),
    :dot(9),
    :row(1),
    :hold(:price),
    :hold_key(:speed),
    :limit(:most_price, 43),
    :limit(:most_weight, 56),
  )

  // With one stop ahead, a request leaves the trail as long as it was.
  address = each("/?trail=43.weight.price.speed.at-0", "/?trail=43.weight.hold-speed.at-0")
  tab = open_tab(address)
  before = tab.texts(css("#stops, #remaining, .counter, .deals, .comparison"))
  _ = use(tab, PlainTrail(catalog.models[43], catalog.models), control)
  expect tab.address() != address
  tab.click("Undo")
  expect tab.address() == address
  expect tab.texts(css("#stops, #remaining, .counter, .deals, .comparison")) == before
}

// Returns the trail that this should have left, or none if it should have changed nothing.
fn start_over(tab: BrowserTab, trail: PlainTrail, item: Str) -> PlainTrail? {
  click_each(tab, ["Start over", item])
  if item == "Clear everything" { return PlainTrail(catalog.models[43], catalog.models) }
  typical = catalog.typical_of_each_kind.first_where(it => words.kind_title(it.kind) == item)
  first = match typical {
    some(model) => try trail.now.start_like(model, catalog.models)
    none => trail.now.surprises(catalog.models).first_where(it => it.name == shown_model(tab))
      else panic("it isn't another model that meets the limits")
  }

  trail.restarted_at(first, catalog.models)
}

test "each way to start over agrees with the plain trail, and Undo brings back every stop" {
  set_time_limit(120s)
  tab = open_tab("/")
  var trail = PlainTrail(catalog.most_typical, catalog.models)

  // This ends at the second of three stops, each with its own holds and limits.
  controls: List<Control> = [
    :limit(:least_memory, 43), :hold(:battery), :wish(:speed), :limit(:most_price, 281),
    :hold(:screen), :unlimit(0), :hold(:battery), :limit(:most_weight, 121), :wish(:price),
    :stop(1),
  ]
  for control in controls {
    if use(tab, trail, control) is some(move) { _ = trail.make(move) }
  }

  expect trail.behind.size == 1 and trail.ahead.size == 1
  kinds = Kind.all.map(kind => "{words.kind_title(kind)}")
  for item in kinds + ["Surprise me", "Clear everything"] {
    // Earlier notices go first.
    wait(1m)
    fresh = start_over(tab, trail, item)
    expect undos(tab) == if fresh is none { 0 } else { 1 }
    if fresh is some(started) {
      read_page(tab, started)
      tab.click("Undo")
    }

    read_page(tab, trail)
  }
}

test "however a step is made, a notice names just the holds that it lets go" {
  set_time_limit(120s)
  var rng = random.new(each(0..3)), trail = PlainTrail(catalog.most_typical, catalog.models)
  tab = open_tab("/")
  for turn in 0..15 {
    feature = Feature.all[rng.below(Feature.all.size)]
    control: Control = if turn % 3 == 0 { :wish(feature) } else { :hold(feature) }
    if use(tab, trail, control) is some(move) { _ = trail.make(move) }
    expect notices(tab).is_empty()
  }

  for _ in 0..15 {
    (were_held, n) = (trail.now.holds(), rng.below(300))
    steps: List<Control> = [:back, :back_key, :forward, :forward_key, :stop(n), :heading(n)]
    if use(tab, trail, steps[rng.below(steps.size)]) is some(move) { _ = trail.make(move) }
    released = were_held.filter(feature => not trail.now.held.has(feature))
    shown = notices(tab)
    expect shown.size == min(released.size, 1)
    expect Feature.all.filter(feature => shown.join("").contains(feature.name)) == released
    wait(1m)
  }
}

// Each of two or three stops gets some holds and limits, and it may end with one of them ahead.
fn wander(tab: BrowserTab, edit trail: PlainTrail, edit rng: Rng) {
  var controls = List<Control>()
  for stop in 0..rng.between(2, 3) {
    if stop > 0 {
      controls.push(:wish_key(Feature.all[rng.below(Feature.all.size)]))
    }

    controls.push(:hold_key(Feature.all[rng.below(Feature.all.size)]))
    controls.push(:limit(Bound.all[rng.below(Bound.all.size)], rng.below(300)))

    // A budget comes up often, so that it's loosened as well as removed.
    controls.push(:limit(:most_price, rng.below(300)))
  }

  if rng.below(2) == 0 { controls.push(:back_key) }
  for control in controls {
    if use(tab, trail, control) is some(move) { _ = trail.make(move) }
  }
}

// Presses the newest Undo, whose own notice should have a step's words for all that's lost.
fn undo(tab: BrowserTab, left: Snapshot, reached: Snapshot) {
  released = left.holds().filter(feature => not reached.held.has(feature))
  eased = Bound.all.filter(bound => {
    from = left.limits.get(bound) else return false
    to = reached.limits.get(bound) else return true
    plain.room(left.model, bound, to) > plain.room(left.model, bound, from)
  })

  lost = Lost { holds: released, limits: eased, limits_now: as_stop(reached).limits }
  var step_notices = List<Text>(), expected = "Your other trail is back."
  if not released.is_empty() { step_notices.push(words.holds_lost(0, lost)) }
  if not eased.is_empty() { step_notices.push(words.limits_lost(0, lost)) }
  for notice in step_notices {
    sentence = notice.replace("Stop 1: ", "").replace(" at this stop", "")
    expected += " {sentence[..1].upper_ascii()}{sentence[1..]}"
  }

  press_newest_undo(tab)
  expect shown_model(tab) == reached.model.name and notices(tab)[0] == expected
  read_limits(tab, reached)
}

test "whatever an Undo was offered for, its notice names just the holds and limits that are lost" {
  set_time_limit(240s)
  cause = each("Surprise me", "Clear everything", "Hold price")
  var rng = random.new(cause.size + each(0, 100))
  var trail = PlainTrail(catalog.most_typical, catalog.models)
  tab = open_tab("/")
  wander(tab, edit trail, edit rng)
  if cause == "Hold price" and use(tab, trail, :stop(0)) is some(move) { _ = trail.make(move) }
  earlier = copy trail
  if cause == "Hold price" {
    if use(tab, trail, :hold(:price)) is some(move) { _ = trail.make(move) }
  } else {
    trail = start_over(tab, trail, cause) else panic("another model meets the limits")
  }

  wander(tab, edit trail, edit rng)
  expect undos(tab) == 1
  undo(tab, trail.now, earlier.now)
  undo(tab, earlier.now, trail.now)
}

fn random_control(edit rng: Rng) -> Control {
  (feature, n) = (Feature.all[rng.below(Feature.all.size)], rng.below(300))
  controls: List<Control> = [
    :wish(feature),
    :wish_key(feature),
    :hold(feature),
    :hold_key(feature),
    :limit(Bound.all[n % Bound.all.size], n),
    :unlimit(n),
    :way_out(n),
    :card(n),
    :dot(n),
    :row(n),
    :back,
    :back_key,
    :forward,
    :forward_key,
    :stop(n),
    :heading(n),
    :reload,
  ]
  controls[rng.below(controls.size)]
}

// Reading the page is slow, so this takes a few long walks, and not hundreds of short ones.
test "the page agrees with the plain trail after random presses" {
  set_time_limit(120s)
  var rng = random.new(each(0..6))
  start = rng.below(300)
  walk(start, List.filled_by(20, _ => random_control(edit rng)))
}
