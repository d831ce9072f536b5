import test_tabs { css, open_tab, wait }
import ../driving { click_each, set_limit, take_way }
import ../limits { Limits }
import ../plain
import ../reading {
  first_model, held, limits_shown, notices, refusal, running, shown_model, stop_count,
}

with test_tabs

test "a budget doesn't tighten as the price falls" {
  tab = open_tab("/")
  set_limit(tab, :most_price, "$1,200")
  expect shown_model(tab) == first_model and stop_count(tab) == 1 and running(tab) == "136"
  click_each(tab, ["Cheaper", "Cheaper"])
  expect tab.texts(css("#current, #feature-price .figure b")) == ["Oddy Daybook 13 Mk 2", "$849"]
  click_each(tab, ["Faster", "Faster"])
  expect tab.texts(css("#current, #feature-price .figure b")) == ["Marlow Porch 14 Mk 3", "$999"]
  expect limits_shown(tab) == ["At most $1,200"] and running(tab) == "132"
}

test "a limit that the model breaks makes a stop, and each stop keeps its own limits" {
  tab = open_tab("/")
  set_limit(tab, :most_weight, "1.2")
  expect shown_model(tab) == "Sorrel Kite 13 Mk 2" and running(tab) == "54"
  set_limit(tab, :most_price, "800")
  expect shown_model(tab) == "Oddy Pebble 11 Mk 2" and running(tab) == "11"
  expect tab.texts(css(".stop small")) == ["1. Start", "2. Weight ≤ 1.2 kg", "3. Price ≤ $800"]
  expect tab.address() == "/?trail=43.weight-max-1_2.price-max-800"
  before = tab.screen()
  tab.reload()
  expect tab.screen() == before and limits_shown(tab) == ["At most $800", "At most 1.2 kg"]
  tab.click("Back")
  expect running(tab) == "54" and limits_shown(tab) == ["At most 1.2 kg"]
  expect notices(tab) == ["Stop 2: the price limit is off at this stop."]
  tab.click("Back")
  expect running(tab) == "299" and limits_shown(tab).is_empty()
}

test "a limit that nothing in the running meets is refused, with the tightest figure" {
  tab = open_tab("/")
  set_limit(tab, :most_price, "200")
  expect refusal(tab) == "Nothing in the running meets that. The tightest you can set is $299."
  expect tab.address() == "/" and running(tab) == "299"
  tab.press("escape")
  tab.click("Hold speed")
  set_limit(tab, :most_price, "500")
  expect refusal(tab).ends_with(" $699.") and tab.address() == "/?trail=43.hold-speed"
  set_limit(tab, :most_price, "699")
  expect shown_model(tab) == "Tuppence Plus 13 Mk 3" and running(tab) == "0"
  expect held(tab) == ["Speed"]
}

test "a figure that every laptop meets is set, with a notice that it rules nothing out" {
  tab = open_tab("/?trail=43")
  set_limit(tab, :least_storage, "1")
  expect limits_shown(tab) == ["At least 1 GB"] and running(tab) == "299"
  expect notices(tab) == ["Every laptop meets “At least 1 GB”, so it rules nothing out."]
  wait(1m)
  set_limit(tab, :least_storage, "128")
  expect notices(tab) == ["Every laptop meets “At least 128 GB”, so it rules nothing out."]
  expect running(tab) == "299"
  wait(1m)
  set_limit(tab, :least_storage, "129")
  expect notices(tab).is_empty() and running(tab) == "287"
  set_limit(tab, :most_weight, "900")
  expect notices(tab) == ["Every laptop meets “At most 900 kg”, so it rules nothing out."]
}

test "each field gives that notice just when the whole catalog meets its figure" {
  set_time_limit(240s)
  bound = Bound.all[each(0..8)]
  worst = catalog.models.min_by(model => plain.room(model, bound, 0)) else panic("it has models")
  (edge, step) = (Int(worst.amount(bound.feature)), typing.precision(bound.feature).step)

  // The hold has already ruled out the worst models, which count all the same.
  tab = open_tab("/?trail=43.hold-{bound.feature.name}")
  for figure in [edge - step, edge + step, edge, edge] {
    set_limit(tab, bound, typing.write(bound.feature, figure))
    shown = words.limits_on(bound.feature, Limits().changed(bound, figure)) else panic("it's set")
    expect limits_shown(tab) == [shown]
    if catalog.models.all(model => plain.room(model, bound, figure) >= 0) {
      expect notices(tab) == ["Every laptop meets “{shown}”, so it rules nothing out."]
    } else {
      expect notices(tab).is_empty()
    }

    wait(10s)
  }

  set_limit(tab, bound, "")
  expect notices(tab).is_empty()
}

test "that notice names only the screen's field that was confirmed" {
  tab = open_tab("/?trail=43.screen-min-14")
  set_limit(tab, :most_screen, "38")
  expect notices(tab) == ["Every laptop meets “At most 38\u{2033}”, so it rules nothing out."]
}

test "a link, a step, starting over, Undo and a way out bring such a limit without that notice" {
  tab = open_tab("/?trail=43.weight-max-1200.storage-min-1")
  expect limits_shown(tab) == ["At most 1200 kg", "At least 1 GB"] and running(tab) == "299"
  click_each(tab, ["Lighter", "Back"])
  expect notices(tab).is_empty()
  click_each(tab, ["Start over", "Gaming laptop"])
  expect notices(tab) == ["Your trail was cleared. Your limits are kept."]
  tab.click("Undo")
  wait(1s)
  expect notices(tab) == ["Your other trail is back."]

  tab.visit("/?trail=54.hold-memory")
  take_way(tab, :price, "Allow 4 GB of memory")
  expect limits_shown(tab) == ["At least 4 GB"] and notices(tab).is_empty()
}

test "what isn't a figure is refused beside its field, and changes nothing" {
  set_time_limit(120s)
  address = each("/?trail=43", "/?trail=43.price-max-9999.weight-max-9")
  tab = open_tab(address)
  for text in ["1,5", "1.234"] {
    set_limit(tab, :most_weight, text)
    expect refusal(tab) == "Type a number above 0 and below 10,000, with two decimals at most."
    expect stop_count(tab) == 1 and running(tab) == "299" and tab.address() == address
  }

  tab.press("escape")
  for text in ["0", "-5", "999.50", "10000", "cheap"] {
    set_limit(tab, :most_price, text)
    expect refusal(tab) == "Type a number above 0 and below 10,000, with no decimals."
    expect stop_count(tab) == 1 and running(tab) == "299" and tab.address() == address
  }
}

test "Clear everything clears a lone model's limit with an Undo, and an empty field removes it" {
  tab = open_tab("/")
  set_limit(tab, :least_battery, "8.5")
  expect shown_model(tab) == first_model and running(tab) == "218"
  click_each(tab, ["Start over", "Clear everything"])
  expect limits_shown(tab).is_empty() and running(tab) == "299"
  tab.click("Undo")
  expect limits_shown(tab) == ["At least 8.5 h"] and running(tab) == "218"
  tab.click("Limit battery")
  expect tab.value("Battery at least, in hours") == "8.5"
  set_limit(tab, :least_battery, "")
  expect limits_shown(tab).is_empty() and running(tab) == "299"
  click_each(tab, ["Start over", "Gaming laptop"])
  expect not tab.is_visible("Undo")
}

test "confirming what's already so keeps the stops ahead" {
  address = "/?trail=43.weight-max-1_5.price.at-0"
  tab = open_tab(address)
  set_limit(tab, :most_weight, "1.50")
  set_limit(tab, :most_price, "")
  expect tab.address() == address and not tab.is_visible("Undo") and tab.count(css("form")) == 0
}

test "a figure that rules nothing out drops the stops ahead only if it's a new one" {
  address = "/?trail=43.storage-min-1.weight.at-0"
  tab = open_tab(address)
  set_limit(tab, :least_storage, "1")
  expect stop_count(tab) == 2 and not tab.is_visible("Undo")
  expect notices(tab) == ["Every laptop meets “At least 1 GB”, so it rules nothing out."]
  wait(1m)
  set_limit(tab, :least_storage, "2")
  expect stop_count(tab) == 1
  expect notices(tab) == [
    "The stops ahead were cleared.",
    "Every laptop meets “At least 2 GB”, so it rules nothing out.",
  ]
  tab.click("Undo")
  wait(1s)
  expect tab.address() == address
  expect notices(tab)[0] == "Your other trail is back. The storage limit is loosened to 1 GB."
}

test "a limit that's refused keeps the stops ahead, with no notice" {
  address = "/?trail=43.weight.price.at-1"
  tab = open_tab(address)
  set_limit(tab, :most_weight, ".8")
  expect refusal(tab) == "Nothing in the running meets that. The tightest you can set is 0.85 kg."
  expect stop_count(tab) == 3 and tab.address() == address
  expect running(tab) == "298" and notices(tab).is_empty()
}

test "typing is no shortcut, and nothing applies until it's confirmed" {
  (address, field) = ("/?trail=43.weight.price.at-1", "Price at most, in dollars")
  tab = open_tab(address)
  is_waiting = each(false, true)
  if is_waiting { tab.press("h") }
  tab.click("Limit price")
  expect tab.is_focused(field)
  for key in ["b", "f", "h", "1", "2"] { tab.press(key) }
  tab.type(field, "1500")
  for key in ["tab", "escape"] { tab.press(key) }

  // After H, the first Escape only ends the wait.
  if is_waiting { tab.press("escape") }
  expect tab.address() == address
  tab.click("Limit price")
  expect tab.value(field) == ""
  tab.type(field, "1500")
  tab.click(css("form button"))
  expect tab.address() == "/?trail=43.weight.price-max-1500" and tab.is_focused("Limit price")
}

test "confirming one of the screen's fields keeps what's typed in the other" {
  tab = open_tab("/")
  tab.click("Limit screen")
  tab.type("Screen at least, in inches", "13.3")
  set_limit(tab, :most_screen, "14")
  expect limits_shown(tab) == ["At most 14\u{2033}"]
  tab.press_in("Screen at least, in inches", "enter")
  expect limits_shown(tab) == ["13.3\u{2033} to 14\u{2033}"] and tab.count(css("form")) == 0
}

test "an open field follows a step to another stop" {
  tab = open_tab("/?trail=43.price-max-1200.price-max-800")
  set_limit(tab, :most_price, "200")
  tab.press_in(css("form button"), "b")
  expect tab.value("Price at most, in dollars") == "1200" and refusal(tab) == ""
}
