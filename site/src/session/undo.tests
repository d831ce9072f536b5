// When Undo is offered, what it brings back, and what its notice names. The notice's wording is
// tested in words.tests. Other files press Undo only to see what it does to their own part.
import random { Rng }
import test_tabs { BrowserTab, css, open_tab, wait }
import ../addresses { longest_address, three_holds, through_first }
import ../catalog
import ../controls { Control, start_over, use }
import ../converting { as_stop }
import ../driving { click_each, press_newest_undo, set_limit, take_way }
import ../laptop { Feature }
import ../plain { PlainTrail, Snapshot }
import ../reading {
  first_model, held, limits_shown, notices, running, shown_model, stop_count, undos,
}
import ../whole_page { read_limits }

with test_tabs

// After a move that drops the stops ahead.

test "the stops ahead that a change of hold dropped can be got back" {
  tab = open_tab("/?trail=43.weight.price.speed.at-0")
  tab.click("Hold price")
  expect tab.address() == "/?trail=43.hold-price"
  tab.click("Undo")
  expect tab.address() == "/?trail=43.weight.price.speed.at-0"
}

test "the stops ahead that a request dropped can be got back" {
  tab = open_tab("/?trail=43.weight.price.speed.at-0")
  tab.click("Longer battery life")
  expect shown_model(tab) == "Marlow Porch 14 Mk 4" and stop_count(tab) == 2
  tab.click("Undo")
  expect tab.address() == "/?trail=43.weight.price.speed.at-0"
  expect shown_model(tab) == first_model and stop_count(tab) == 4
  expect running(tab) == "299"
}

test "the stops that a limit drops can be got back" {
  address = "/?trail=43.weight.price.speed.at-0"
  tab = open_tab(address)
  set_limit(tab, :least_storage, "1000")
  expect shown_model(tab) == "Halden Loaf 14 Mk 7"
  expect stop_count(tab) == 2 and running(tab) == "123"
  tab.click("Undo")
  expect tab.address() == address and stop_count(tab) == 4 and limits_shown(tab).is_empty()
}

test "one Undo brings back the hold, the limit and the stops that a way out took" {
  address = "{three_holds}.battery.at-2"
  tab = open_tab(address)
  take_way(tab, :weight, "Allow $1,149")
  expect notices(tab) == ["The stops ahead were cleared."]
  tab.click("Undo")
  expect tab.address() == address
}

test "a request that drops nothing offers no Undo" {
  // Nothing is lighter, nothing is ahead, or the one stop ahead is made again.
  tab = open_tab(each("/?trail=56.20.at-0", "/", "/?trail=43.weight.at-0"))
  if each(true, false) { tab.press("2") } else { tab.click("Lighter") }
  expect stop_count(tab) == 2
  expect not tab.is_visible("Undo")
}

test "each control that drops stops offers an Undo that brings back the very same page" {
  set_time_limit(120s)
  control: Control = each(
    :wish(:weight),
    :wish_key(:battery),
    :card(0),
    :dot(9),
    :row(1),
    :hold(:price),
    :hold_key(:speed),
    :limit(:most_price, 43),
    :limit(:most_weight, 56),
  )

  // With one stop ahead, a request leaves the trail as long as it was.
  address = each("/?trail=43.weight.price.speed.at-0", "/?trail=43.weight.hold-speed.at-0")
  tab = open_tab(address)
  before = tab.texts(css("#stops, #remaining, .counter, .trade-cards, .comparison"))
  var trail = PlainTrail(catalog.models[43], catalog.models)
  use(tab, edit trail, control)
  expect tab.address() != address
  tab.click("Undo")
  expect tab.address() == address
  expect tab.texts(css("#stops, #remaining, .counter, .trade-cards, .comparison")) == before
}

// After starting over or Clear everything.

test "starting over clears the trail and the holds, and can be undone" {
  tab = open_tab("/?trail=43.hold-price.weight")
  click_each(tab, ["Start over", "Gaming laptop"])
  expect tab.texts(css(".caption .eyebrow")) == ["Gaming laptop"]
  expect stop_count(tab) == 1 and running(tab) == "299"
  expect not tab.address().contains("hold")
  tab.click("Undo")
  expect shown_model(tab) == "Marlow Porch 14 Mk 4"
  expect tab.address() == "/?trail=43.hold-price.weight"
}

test "holds that were set before any request can be got back after starting over" {
  tab = open_tab("/")
  click_each(tab, ["Hold price", "Hold weight", "Start over", "Gaming laptop", "Undo"])
  expect tab.address() == "/?trail=43.hold-price.hold-weight"
}

test "Undo brings back the stops ahead, even from the first stop" {
  tab = open_tab("/?trail=43.weight.at-0")
  click_each(tab, ["Start over", "Gaming laptop", "Undo"])
  expect tab.address() == "/?trail=43.weight.at-0"
}

test "Clear everything offers Undo unless it replaces a lone model with no holds or limits" {
  moves = each("", ".hold-price", ".price-max-9000", ".weight.at-0")
  tab = open_tab("/?trail=7{moves}")
  click_each(tab, ["Start over", "Clear everything"])
  expect shown_model(tab) == first_model and tab.is_visible("Undo") == (moves != "")
}

test "a trail stays cleared if Undo isn't pressed" {
  tab = open_tab("/?trail=43.weight")
  click_each(tab, ["Start over", "Gaming laptop", "Cheaper"])
  expect tab.is_visible("Undo")
  wait(1m)
  expect not tab.is_visible("Undo")
  expect tab.texts(css(".stop small")) == ["1. Start", "2. Cheaper"]
}

// Several offers at once, and undoing an Undo.

test "when two Undos are on offer at once, each keeps its own trail" {
  tab = open_tab("/?trail=43.weight")
  click_each(tab, ["Start over", "Gaming laptop", "Cheaper"])
  second = tab.address()
  click_each(tab, ["Start over", "Budget laptop"])

  for address in [second, "/?trail=43.weight"] {
    press_newest_undo(tab)
    expect tab.address() == address
  }
}

test "a trail that Undo replaced can be got back" {
  tab = open_tab("/?trail=43.weight")
  click_each(tab, ["Start over", "Gaming laptop", "Cheaper", "Lighter", "Undo"])
  expect tab.address() == "/?trail=43.weight"
  wait(1s)
  tab.click("Undo")
  expect tab.address() == "/?trail=209.price.weight"
}

type Turn = ask | hold | back | start_over | undo

test "whatever takes away stops or holds offers an Undo that brings them all back" {
  set_time_limit(120s)
  var rng = random.new(each(0..8)), lost = List<Text>()
  tab = open_tab("/?trail={rng.below(300)}")
  for _ in 0..25 {
    turn = Turn.all[rng.below(Turn.all.size)]
    (address, stops) = (tab.address(), stop_count(tab))
    had_work = stops > 1 or not held(tab).is_empty()
    match turn {
      :ask => tab.press("{rng.between(1, 7)}")
      :hold => for key in ["h", "{rng.between(1, 7)}"] { tab.press(key) }
      :back => tab.press("b")
      :start_over => click_each(tab, ["Start over", ["Gaming laptop", "Surprise me"][rng.below(2)]])
      :undo => {
        latest = lost.pop() else continue
        press_newest_undo(tab)
        expect tab.address() == latest
      }
    }

    is_replaced = turn is :start_over | :undo

    // A request that keeps every stop leaves their part of the address as it was.
    is_cut = stop_count(tab) < stops
      or (turn == :ask and not "{tab.address()}.".starts_with("{address.cut_text(".at-").0}."))
    if had_work and (is_replaced or is_cut) { lost.push(address) }
    expect undos(tab) == lost.size
  }
}

// Undo's own notice.

test "Undo names the hold and the budget that it takes away, and undoing that takes nothing" {
  tab = open_tab("/?trail=43.weight")
  click_each(tab, ["Start over", "Everyday laptop", "Hold weight"])
  set_limit(tab, :most_price, "$1,000")
  expect shown_model(tab) == "Halden Loaf 14 Mk 4" and running(tab) == "66"
  tab.click("Undo")
  wait(1s)
  expect shown_model(tab) == "Halden Loaf 14 Mk 7" and running(tab) == "298"
  expect limits_shown(tab).is_empty() and held(tab).is_empty()
  expect notices(tab) == ["Your other trail is back. Weight isn't held. The price limit is off."]
  tab.click("Undo")
  wait(1s)
  expect shown_model(tab) == "Halden Loaf 14 Mk 4" and running(tab) == "66"
  expect limits_shown(tab) == ["At most $1,000"]
  expect held(tab) == ["Weight"]
  expect notices(tab) == ["Your other trail is back."]
}

test "Undo names a limit that it loosens" {
  tab = open_tab("/?trail=43.price-max-1500.weight")
  click_each(tab, ["Start over", "Everyday laptop"])
  set_limit(tab, :most_price, "$1,000")
  expect running(tab) == "99"
  tab.click("Undo")
  wait(1s)
  expect shown_model(tab) == "Halden Loaf 14 Mk 7" and running(tab) == "186"
  expect notices(tab) == ["Your other trail is back. The price limit is loosened to $1,500."]
}

test "undoing a hold that cleared the stops ahead names that hold" {
  tab = open_tab("/?trail=43.weight.price.at-0")
  tab.click("Hold price")
  expect stop_count(tab) == 1 and running(tab) == "103"
  expect notices(tab) == ["The stops ahead were cleared."]
  tab.click("Undo")
  wait(1s)
  expect stop_count(tab) == 3 and running(tab) == "299"
  expect notices(tab) == ["Your other trail is back. Price isn't held."]
}

test "undoing an Undo names the holds that it takes, and not the limits that both trails have" {
  tab = open_tab("/?trail=43.hold-battery.hold-memory.screen-min-13_3.screen-max-16.speed")
  click_each(tab, ["Start over", "Ultralight"])
  expect shown_model(tab) == "Quill Wisp 13 Mk 5" and running(tab) == "223"
  tab.click("Undo")
  wait(1s)
  expect shown_model(tab) == "Marlow Porch 14 Mk 4" and running(tab) == "112"
  expect notices(tab) == ["Your other trail is back."]
  tab.click("Undo")
  wait(1s)
  expect shown_model(tab) == "Quill Wisp 13 Mk 5"
  expect limits_shown(tab) == ["13.3\u{2033} to 16\u{2033}"]
  expect notices(tab) == ["Your other trail is back. Battery and memory aren't held."]
}

// Each of two or three stops gets some holds and limits, and it may end with one of them ahead.
fn wander(tab: BrowserTab, edit trail: PlainTrail, edit rng: Rng) {
  var controls = List<Control>()
  for stop in 0..rng.between(2, 3) {
    if stop > 0 {
      controls.push(:wish_key(Feature.all[rng.below(Feature.all.size)]))
    }

    controls.push(:hold_key(Feature.all[rng.below(Feature.all.size)]))
    controls.push(:limit(Bound.all[rng.below(Bound.all.size)], rng.below(300)))

    // A budget comes up often, so that it's loosened as well as removed.
    controls.push(:limit(:most_price, rng.below(300)))
  }

  if rng.below(2) == 0 { controls.push(:back_key) }
  for control in controls { use(tab, edit trail, control) }
}

// This goes by the plain version, and not by `Lost.between`.
fn plainly_lost(left: Snapshot, reached: Snapshot) -> Lost {
  Lost {
    holds: left.holds().filter(feature => not reached.held.has(feature)),
    limits: Bound.all.filter(bound => {
      from = left.limits.get(bound) else return false
      to = reached.limits.get(bound) else return true
      plain.room(left.model, bound, to) > plain.room(left.model, bound, from)
    }),
    limits_now: as_stop(reached).limits,
  }
}

// Presses the one Undo that's on offer, and then the one in its notice.
fn undo_twice(tab: BrowserTab, later: Snapshot, earlier: Snapshot) {
  expect undos(tab) == 1
  for (left, reached) in [(later, earlier), (earlier, later)] {
    press_newest_undo(tab)
    expect shown_model(tab) == reached.model.name
    expect notices(tab)[0] == words.undone(plainly_lost(left, reached))
    read_limits(tab, reached)
  }
}

test "after starting over, Undo's notice names just the holds and limits that are lost" {
  set_time_limit(240s)
  item = each("Surprise me", "Clear everything")
  var rng = random.new(item.size + each(0, 100))
  var trail = PlainTrail(catalog.most_typical, catalog.models)
  tab = open_tab("/")
  wander(tab, edit trail, edit rng)
  earlier = copy trail.now
  trail = start_over(tab, trail, item) else panic("another model meets the limits")
  wander(tab, edit trail, edit rng)
  undo_twice(tab, trail.now, earlier)
}

test "after a hold drops stops, Undo's notice names just the holds and limits that are lost" {
  set_time_limit(240s)
  var rng = random.new(each(10, 110))
  var trail = PlainTrail(catalog.most_typical, catalog.models)
  tab = open_tab("/")
  wander(tab, edit trail, edit rng)
  use(tab, edit trail, :stop(0))
  earlier = copy trail.now
  use(tab, edit trail, :hold(:price))
  wander(tab, edit trail, edit rng)
  undo_twice(tab, trail.now, earlier)
}

// The longest trails.

test "Undo brings back a trail through the whole catalog" {
  set_time_limit(480s)
  address = "{through_first(300)}.at-0"
  tab = open_tab(address)
  labels: List<Str> = each(["Faster"], ["Start over", "Gaming laptop"])
  click_each(tab, labels)
  expect stop_count(tab) <= 2
  tab.click("Undo")
  expect tab.address() == address and stop_count(tab) == 300
}

test "a trail through the whole catalog keeps limits that all change at every stop" {
  set_time_limit(120s)
  address = longest_address()
  tab = open_tab(address)
  expect limits_shown(tab) == [
    "At most $9,701", "At most 9701.99 kg", "At least 0.1 h", "1\u{2033} to 9701.9\u{2033}",
    "At least 1 pts", "At least 1 GB", "At least 1 GB",
  ]
  tab.click("Hold price")
  expect stop_count(tab) == 299
  tab.click("Undo")
  expect tab.address() == address
}

test "starting over from that trail keeps all eight limits, and Undo brings it back" {
  set_time_limit(480s)
  tab = open_tab(longest_address())
  click_each(tab, ["Start over", "Gaming laptop"])
  expect tab.address()
    == "/?trail=209.price-max-9701.weight-max-9701_99.battery-min-0_1.screen-min-1"
      + ".screen-max-9701_9.speed-min-1.memory-min-1.storage-min-1"
  tab.click("Undo")
  expect tab.address() == longest_address()
}
