import random
import test_tabs { css, open_tab, wait }
import ../controls { Control, use }
import ../driving { click_each }
import ../laptop { Feature }
import ../plain { PlainTrail }
import ../reading { first_model, held, notices, running, shown_model }

with test_tabs

test "the trail lists each request, and the count of candidates follows it" {
  tab = open_tab("/")
  expect tab.is_disabled("Back") and tab.is_disabled("Forward")
  expect running(tab) == "299"
  tab.click("Hold price")
  expect running(tab) == "103"
  click_each(tab, ["Lighter", "Lighter"])
  expect running(tab) == "92"
  expect tab.texts(css(".stop small")) == ["1. Start", "2. Lighter", "3. Lighter"]
  expect tab.texts(css(".stop span"))
    == [first_model, "Marlow Porch 14 Mk 4", "Halden Loaf 14 Mk 6"]
}

test "stepping back restores the holds, the count and every offer" {
  tab = open_tab("/")
  tab.click("Hold price")
  offers = tab.texts(css(".feature"))
  click_each(tab, ["Lighter", "Hold price", "Hold battery", "Faster", "Stop 1: {first_model}"])
  expect tab.texts(css(".feature")) == offers
  expect running(tab) == "103"
}

test "Forward undoes Back, until something new is asked for" {
  tab = open_tab("/")
  click_each(tab, ["Lighter", "Cheaper", "Back", "Back"])
  expect tab.count(css(".stop.ahead")) == 2
  tab.click("Forward")
  expect shown_model(tab) == "Halden Loaf 14 Mk 7"
  click_each(tab, ["Back", "Faster"])
  expect tab.texts(css(".stop small")) == ["1. Start", "2. Faster"]
  expect tab.is_disabled("Forward")
}

test "Back says that it has let go of a hold, and Forward brings it back with no new notice" {
  notice = "Stop 2: weight isn't held at this stop."
  tab = open_tab("/?trail=43.weight.weight.hold-weight")
  tab.click("Back")
  expect shown_model(tab) == "Halden Loaf 14 Mk 7" and running(tab) == "298"
  expect held(tab).is_empty()
  expect notices(tab) == [notice]
  tab.click("Forward")
  expect held(tab) == ["Weight"]
  expect notices(tab) == [notice]
}

test "a step in either direction names just the limits that it removes or loosens" {
  first = "price-max-1500.screen-min-14.screen-max-16.memory-min-8"
  second = "hold-speed.price-max-1100.battery-min-5.screen-min-13.screen-max-none"
  tab = open_tab("/?trail=43.{first}.weight.{second}")
  tab.click("Back")

  // The newest comes first.
  expect notices(tab) == [
    "Stop 1: the price limit is loosened to $1,500 and the battery limit is off at this stop.",
    "Stop 1: speed isn't held at this stop.",
  ]
  tab.reload()
  tab.click("Forward")
  expect notices(tab) == [
    "Stop 2: the screen's “at least” limit is loosened to 13\u{2033} and the screen's “at most” limit is off at this stop.",
  ]
}

test "a step that only adds or tightens limits has no notice" {
  tab = open_tab("/?trail=43.price-max-1200.price-max-800.memory-min-4.at-0")
  tab.click("Forward")
  expect notices(tab).is_empty()
}

test "however a step is made, a notice names just the holds that it lets go" {
  set_time_limit(120s)
  var rng = random.new(each(0..3)), trail = PlainTrail(catalog.most_typical, catalog.models)
  tab = open_tab("/")
  for turn in 0..15 {
    feature = Feature.all[rng.below(Feature.all.size)]
    control: Control = if turn % 3 == 0 { :wish(feature) } else { :hold(feature) }
    use(tab, edit trail, control)
    expect notices(tab).is_empty()
  }

  for _ in 0..15 {
    (were_held, n) = (trail.now.holds(), rng.below(300))
    steps: List<Control> = [:back, :back_key, :forward, :forward_key, :stop(n), :heading(n)]
    use(tab, edit trail, steps[rng.below(steps.size)])
    lost = were_held.filter(feature => not trail.now.held.has(feature))
    shown = notices(tab)
    expect shown.size == min(lost.size, 1)
    expect Feature.all.filter(feature => shown.join("").contains(feature.name)) == lost
    wait(1m)
  }
}
