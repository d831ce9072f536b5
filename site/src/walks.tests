// Makes the same presses on the page and on the plain trail, and reads the page back after each.
import random { Rng }
import test_tabs { BrowserTab, css, open_tab, wait }
import ./catalog
import ./controls { Control, start_over, use }
import ./converting { as_stop }
import ./driving { press_newest_undo }
import ./laptop { Feature, Kind }
import ./limits { Bound }
import ./lost { Lost }
import ./plain { PlainTrail, Snapshot }
import ./presses { ModelId }
import ./reading { notices, shown_model, undos }
import ./whole_page { read_limits, read_page }
import ./words

with test_tabs

fn walk(start: ModelId, controls: [Control]) {
  tab = open_tab("/?trail={start}")
  var trail = PlainTrail(catalog.models[start], catalog.models)
  for control in controls {
    (earlier, earlier_undos) = (copy trail, undos(tab))
    use(tab, edit trail, control)
    if control != :reload {
      is_cut = earlier.ahead.any(stop => not trail.stops().has(stop))
      expect undos(tab) == earlier_undos + if is_cut { 1 } else { 0 }
    }

    read_page(tab, trail)
  }
}

test "the page agrees with the plain trail after each kind of control" {
  set_time_limit(120s)

  walk(each(43, 299), [
    :wish(:weight), :card(0), :hold_key(:battery), :row(2), :wish_key(:price), :hold(:screen),
    :dot(280), :stop(1), :forward, :forward_key, :back_key, :reload, :heading(0), :heading(3),
    :back, :hold(:battery), :card(1), :hold(:price), :hold(:speed), :hold(:weight), :card(0),
    :wish(:storage),
  ])
}

test "the page agrees with the plain trail as limits come and go" {
  set_time_limit(120s)

  walk(each(43, 299), [
    :limit(:most_price, 43), :limit(:most_screen, 56), :limit(:least_screen, 43), :hold(:speed),
    :way_out(1), :unlimit(1), :card(0), :back, :limit(:least_memory, 56), :row(1),
    :limit(:least_battery, 56), :way_out(0), :stop(0), :unlimit(0),
  ])
}

test "a dot that lies under another leads to its own model" { walk(24, [:dot(9)]) }

test "each control that drops stops offers an Undo that brings back the very same page" {
  set_time_limit(120s)
  control: Control = each(
    :wish(:weight),
    :wish_key(:battery),
    :card(0),
    :dot(9),
    :row(1),
    :hold(:price),
    :hold_key(:speed),
    :limit(:most_price, 43),
    :limit(:most_weight, 56),
  )

  // With one stop ahead, a request leaves the trail as long as it was.
  address = each("/?trail=43.weight.price.speed.at-0", "/?trail=43.weight.hold-speed.at-0")
  tab = open_tab(address)
  before = tab.texts(css("#stops, #remaining, .counter, .deals, .comparison"))
  var trail = PlainTrail(catalog.models[43], catalog.models)
  use(tab, edit trail, control)
  expect tab.address() != address
  tab.click("Undo")
  expect tab.address() == address
  expect tab.texts(css("#stops, #remaining, .counter, .deals, .comparison")) == before
}

test "each way to start over agrees with the plain trail, and Undo brings back every stop" {
  set_time_limit(120s)
  tab = open_tab("/")
  var trail = PlainTrail(catalog.most_typical, catalog.models)

  // This ends at the second of three stops, each with its own holds and limits.
  controls: List<Control> = [
    :limit(:least_memory, 43), :hold(:battery), :wish(:speed), :limit(:most_price, 281),
    :hold(:screen), :unlimit(0), :hold(:battery), :limit(:most_weight, 121), :wish(:price),
    :stop(1),
  ]
  for control in controls { use(tab, edit trail, control) }

  expect trail.behind.size == 1 and trail.ahead.size == 1
  kinds = Kind.all.map(kind => "{words.kind_title(kind)}")
  for item in kinds + ["Surprise me", "Clear everything"] {
    // Earlier notices go first.
    wait(1m)
    fresh = start_over(tab, trail, item)
    expect undos(tab) == if fresh is none { 0 } else { 1 }
    if fresh is some(started) {
      read_page(tab, started)
      tab.click("Undo")
    }

    read_page(tab, trail)
  }
}

// Each of two or three stops gets some holds and limits, and it may end with one of them ahead.
fn wander(tab: BrowserTab, edit trail: PlainTrail, edit rng: Rng) {
  var controls = List<Control>()
  for stop in 0..rng.between(2, 3) {
    if stop > 0 {
      controls.push(:wish_key(Feature.all[rng.below(Feature.all.size)]))
    }

    controls.push(:hold_key(Feature.all[rng.below(Feature.all.size)]))
    controls.push(:limit(Bound.all[rng.below(Bound.all.size)], rng.below(300)))

    // A budget comes up often, so that it's loosened as well as removed.
    controls.push(:limit(:most_price, rng.below(300)))
  }

  if rng.below(2) == 0 { controls.push(:back_key) }
  for control in controls { use(tab, edit trail, control) }
}

// Presses the newest Undo, whose own notice should have a step's words for all that's lost.
fn undo(tab: BrowserTab, left: Snapshot, reached: Snapshot) {
  released = left.holds().filter(feature => not reached.held.has(feature))
  eased = Bound.all.filter(bound => {
    from = left.limits.get(bound) else return false
    to = reached.limits.get(bound) else return true
    plain.room(left.model, bound, to) > plain.room(left.model, bound, from)
  })

  lost = Lost { holds: released, limits: eased, limits_now: as_stop(reached).limits }
  var step_notices = List<Text>(), expected = "Your other trail is back."
  if not released.is_empty() { step_notices.push(words.holds_lost(0, lost)) }
  if not eased.is_empty() { step_notices.push(words.limits_lost(0, lost)) }
  for notice in step_notices {
    sentence = notice.replace("Stop 1: ", "").replace(" at this stop", "")
    expected += " {sentence[..1].upper_ascii()}{sentence[1..]}"
  }

  press_newest_undo(tab)
  expect shown_model(tab) == reached.model.name and notices(tab)[0] == expected
  read_limits(tab, reached)
}

test "whatever an Undo was offered for, its notice names just the holds and limits that are lost" {
  set_time_limit(240s)
  cause = each("Surprise me", "Clear everything", "Hold price")
  var rng = random.new(cause.size + each(0, 100))
  var trail = PlainTrail(catalog.most_typical, catalog.models)
  tab = open_tab("/")
  wander(tab, edit trail, edit rng)
  if cause == "Hold price" { use(tab, edit trail, :stop(0)) }
  earlier = copy trail
  if cause == "Hold price" {
    use(tab, edit trail, :hold(:price))
  } else {
    trail = start_over(tab, trail, cause) else panic("another model meets the limits")
  }

  wander(tab, edit trail, edit rng)
  expect undos(tab) == 1
  undo(tab, trail.now, earlier.now)
  undo(tab, earlier.now, trail.now)
}

fn random_control(edit rng: Rng) -> Control {
  (feature, n) = (Feature.all[rng.below(Feature.all.size)], rng.below(300))
  controls: List<Control> = [
    :wish(feature),
    :wish_key(feature),
    :hold(feature),
    :hold_key(feature),
    :limit(Bound.all[n % Bound.all.size], n),
    :unlimit(n),
    :way_out(n),
    :card(n),
    :dot(n),
    :row(n),
    :back,
    :back_key,
    :forward,
    :forward_key,
    :stop(n),
    :heading(n),
    :reload,
  ]
  controls[rng.below(controls.size)]
}

// Reading the page is slow, so this takes a few long walks, and not hundreds of short ones.
test "the page agrees with the plain trail after random presses" {
  set_time_limit(120s)
  var rng = random.new(each(0..6))
  start = rng.below(300)
  walk(start, List.filled_by(20, _ => random_control(edit rng)))
}
