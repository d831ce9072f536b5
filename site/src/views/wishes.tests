import test_tabs { BrowserTab, css, open_tab }
import ../addresses { three_holds }
import ../driving { click_each, set_limit, take_way }
import ../reading { held, limits_shown, notices, refusal, running, shown_model, stop_count }

with test_tabs

test "a button says what it gains and costs, and then does just that" {
  tab = open_tab("/")
  expect tab.texts(css("#feature-weight .gain")) == ["50 g lighter"]
  expect tab.texts(css("#feature-weight .drawback"))
    == ["$50 more", "30 min less battery", "5 pts slower"]
  expect tab.texts(css("#feature-speed .drawback")) == ["Nothing to give up"]
  tab.click("Lighter")
  expect shown_model(tab) == "Halden Loaf 14 Mk 7"
  expect tab.texts(css(".figure b")).join(" | ")
    == "$1,099 | 1.45 kg | 8 h | 14.5\u{2033} | 95 pts | 16 GB | 1 TB"
}

test "each press of Lighter is lighter, until there's none" {
  tab = open_tab("/")
  for weight in [
    "1.45 kg", "1.4 kg", "1.35 kg", "1.2 kg", "1.1 kg", "1 kg", "900 g", "850 g", "850 g",
  ] {
    tab.click("Lighter")
    expect tab.texts(css("#feature-weight .figure b")) == [weight]
  }

  expect tab.texts(css("#feature-weight .none")) == ["There is none"]
  expect tab.texts(css("#feature-weight .catch")) == ["Nothing in the catalog beats it."]
}

test "a drawback is marked once no match avoids it" {
  tab = open_tab("/")
  expect tab.count(css("#feature-weight .unavoidable")) == 0
  for _ in 0..6 { tab.click("Lighter") }
  expect tab.texts(css("#feature-weight .drawback")) == ["$500 more", "512 GB less storage"]
  expect tab.count(css("#feature-weight .unavoidable")) == 0
  tab.click("Lighter")
  expect tab.texts(css("#feature-weight .unavoidable"))
    == ["1.7\u{2033} smaller", "256 GB less storage"]
}

test "a button tells a screen reader which of its drawbacks can't be avoided" {
  tab = open_tab("/?trail=43.hold-weight.price-max-2000.speed.battery")
  expect tab.attribute("More memory", "aria-describedby") == "outcome-memory dead-end-memory"
  expect tab.texts(css("#outcome-memory"))
    == ["16 GB more memory $550 more (unavoidable) 2 h less battery 256 GB less storage"]
}

test "with the price held, no press of Lighter costs more" {
  tab = open_tab("/")
  tab.click("Hold price")
  expect tab.texts(css("#feature-weight .gain")) == ["100 g lighter"]
  for price in ["$1,049", "$949", "$849", "$499", "$449", "$449"] {
    tab.click("Lighter")
    expect tab.texts(css("#feature-price .figure b")) == [price]
  }

  expect held(tab) == ["Price"]
}

test "a hold that's pressed twice is let go" {
  tab = open_tab("/")
  click_each(tab, ["Hold price", "Hold price", "Lighter"])
  expect shown_model(tab) == "Halden Loaf 14 Mk 7"
}

test "a dead end says why, and opens again when the holds are let go" {
  tab = open_tab("/")
  click_each(tab, ["Hold price", "Hold screen", "Hold speed", "Lighter", "Longer battery life"])
  expect tab.count(css(".none")) == 7
  expect tab.texts(css("#feature-screen .catch")) == ["What you're holding rules out 136 models."]
  tab.click("Bigger screen")
  expect shown_model(tab) == "Tuppence Plus 14"
  click_each(tab, ["Hold price", "Hold screen", "Hold speed"])
  expect tab.count(css(".none")) == 0
}

fn dead_end(tab: BrowserTab, feature: Feature) -> List<Text> {
  tab.texts(css("#dead-end-{feature.name} > *"))
}

test "a button that limits leave with no answer counts the models, and offers ways out" {
  tab = open_tab("/?trail=43.weight-max-1_2.price-max-800")
  expect dead_end(tab, :speed) == ["Your limits rule out 229 models.", "Allow $949", "Allow 1.3 kg"]
}

test "a way out turns a hold into a limit, and leaves the request to be made" {
  tab = open_tab(three_holds)
  expect dead_end(tab, :weight)
    == ["What you're holding rules out 72 models.", "Allow $1,149", "Allow 105 pts of speed"]
  take_way(tab, :weight, "Allow $1,149")
  expect shown_model(tab) == "Halden Loaf 14 Mk 6" and held(tab) == ["Battery", "Speed"]
  expect limits_shown(tab) == ["At most $1,149"] and running(tab) == "9"
  expect notices(tab).is_empty() and tab.is_focused("Lighter")
  tab.click("Lighter")
  expect shown_model(tab) == "Sorrel Kite 13 Mk 2"
}

test "a way out keeps a limit that already allows its figure" {
  tab = open_tab(three_holds)
  set_limit(tab, :most_price, "1500")
  expect dead_end(tab, :weight)[0] == "Your holds and limits rule out 72 models."
  take_way(tab, :weight, "Allow $1,149")
  expect limits_shown(tab) == ["At most $1,500"] and running(tab) == "28"
}

test "steps away from a way out and back to it name what each one loses" {
  tab = open_tab(three_holds)
  take_way(tab, :weight, "Allow $1,149")
  tab.click("Back")
  expect shown_model(tab) == "Marlow Porch 14 Mk 4" and running(tab) == "102"
  earlier: List<Text> = [
    "Stop 2: the price limit is off at this stop.",
    "Stop 2: battery and speed aren't held at this stop.",
  ]
  expect notices(tab) == earlier
  tab.click("Forward")
  expect shown_model(tab) == "Halden Loaf 14 Mk 6" and running(tab) == "9"
  expect limits_shown(tab) == ["At most $1,149"]
  expect notices(tab) == ["Stop 3: price isn't held at this stop."] + earlier
}

test "a dead end with no way out says that more than one thing would have to give" {
  tab = open_tab("/?trail=15.hold-price.hold-weight")
  expect dead_end(tab, :storage)
    == ["What you're holding rules out 20 models.", "More than one thing would have to give."]
  tab.visit("/?trail=56.hold-price")
  expect dead_end(tab, :weight) == ["Nothing in the catalog beats it."]
}

test "the screen's upper limit gives way without its hold" {
  tab = open_tab("/")
  set_limit(tab, :most_screen, "13.3")
  expect shown_model(tab) == "Sorrel Kite 13 Mk 2" and running(tab) == "76"
  set_limit(tab, :least_screen, "15")
  expect refusal(tab).ends_with(" 13.3\u{2033}.") and running(tab) == "76"
  tab.press("escape")
  tab.click("Hold screen")
  expect dead_end(tab, :screen)[1..] == ["Allow 14\u{2033} screens"]
  take_way(tab, :screen, "Allow 14\u{2033} screens")
  expect held(tab) == ["Screen"] and limits_shown(tab) == ["At most 14\u{2033}"]
  expect running(tab) == "108"
  tab.click("Bigger screen")
  expect shown_model(tab) == "Halden Loaf 14 Mk 6"
}

test "ways out and an open field fit a phone" {
  tab = open_tab("/?trail=43.storage-min-1000.price-max-1100.hold-battery.hold-screen.hold-memory")
  tab.resize(340, 740)
  set_limit(tab, :least_storage, "9999")
  expect tab.count(css(".way")) > 0 and not tab.overflows_horizontally(css("html"))
  box = tab.bounding_box(css(".fields"))
  expect box.x >= 0.0 and box.x + box.width <= 340.0
  expect box.y >= 0.0 and box.y + box.height <= 740.0
}

test "the speed says what it's good for, and its field has the scale" {
  tab = open_tab("/")
  expect tab.texts(css("#feature-speed .use")) == ["Office work"] and tab.count(css(".use")) == 1
  tab.click("Limit speed")
  expect tab.texts(css(".scale > *")).join(" | ")
    == "Browsing | Below 70 pts | Office work | 70 to 149 pts | Editing and games | 150 pts and up"
  set_limit(tab, :least_speed, "150")
  expect tab.texts(css(".use")) == ["Editing and games"]
}

test "a double click doesn't land on the way out or the request that has just appeared" {
  (stuck, way) = (
    "/?trail=43.weight-max-1_2.price-max-800.price-max-949.speed",
    css("#feature-speed .way:first-of-type"),
  )
  tab = open_tab(stuck)
  box = tab.bounding_box(way)
  tab.double_click(way)
  expect stop_count(tab) == 4 and tab.count(way) == 0

  tab.visit("/?trail=43.weight-max-1_2.price-max-800.price-max-949")
  button = tab.bounding_box("Faster")
  tab.point_at("Faster", box.x + box.width / 2.0 - button.x, box.y + box.height / 2.0 - button.y)
  tab.double_click("Faster")
  expect tab.address() == stuck
}
