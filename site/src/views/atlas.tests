import random
import test_tabs { BrowserTab, css, open_tab, wait }
import ../plain { score }
import ../reading { shown_model }

with test_tabs

fn percents(tab: BrowserTab, selector: Str, names: [Str]) -> List<F64?> {
  names.map(
    name => (tab.attribute(css(selector), name) else "").replace("%", "").to_float()?.round()
  )
}

test "a dot sits at its model's figures on the chosen axes" {
  tab = open_tab("/")
  expect tab.texts(css(".tick.across")).join(" ")
    == "$0 $500 $1,000 $1,500 $2,000 $2,500 $3,000 $3,500"
  expect tab.texts(css(".tick.up")).join(" ") == "500 g 1 kg 1.5 kg 2 kg 2.5 kg 3 kg 3.5 kg"
  expect percents(tab, ".tick.up:last-of-type", ["y"]) == [0.0]
  expect percents(tab, ".tick.across:first-of-type", ["x"]) == [0.0]

  // This model costs $2,299, weighs 2.8 kg and has 260 points of speed.
  expect percents(tab, "#dot-23", ["cx", "cy"]) == [66.0, 23.0]
  tab.type("Across", "speed")
  expect tab.texts(css(".tick.across")).last() == "300 pts"
  expect percents(tab, "#dot-23", ["cx", "cy"]) == [87.0, 23.0]
}

test "the route joins the stops that have been walked" {
  tab = open_tab("/")
  tab.click(css("#dot-23"))
  expect tab.texts(css("aside .loss")) == ["$1,250 more", "1.3 kg heavier", "2.5 h less battery"]
  tab.click("Go to this one")
  expect shown_model(tab) == "Tuppence Riot 16"
  expect percents(tab, ".route line", ["x1", "y1", "x2", "y2"]) == [30.0, 67.0, 66.0, 23.0]
  expect percents(tab, ".route circle:last-of-type", ["cx", "cy"]) == [66.0, 23.0]
  expect tab.texts(css(".route text")) == ["1", "2"]
  tab.click("Back")
  expect tab.count(css(".route line")) == 0
}

test "each leg of the route starts at the stop before, and a number sits on its stop" {
  tab = open_tab("/?trail=0.43.23")
  expect percents(tab, ".route line:last-of-type", ["x1", "y1", "x2", "y2"])
    == [30.0, 67.0, 66.0, 23.0]
  expect percents(tab, ".route text:last-of-type", ["x", "y"]) == [66.0, 23.0]
}

test "a dot that's ruled out sits at its figures on the fitted axes" {
  tab = open_tab("/")

  // The Halden Loaf 14 Mk 7 costs $1,099 and weighs 1.45 kg.
  dot = css(".ruled-out[cx='84.9%'][cy='65%']")
  expect tab.count(dot) == 0
  tab.click("Hold price")
  expect ends(tab, ".tick.across") == "$250 to $1,250"
    and ends(tab, ".tick.up") == "750 g to 2.75 kg"
  expect tab.count(dot) == 1
}

fn ends(tab: BrowserTab, selector: Str) -> Text {
  ticks = tab.texts(css(selector))
  "{ticks[0]} to {ticks[ticks.size - 1]}"
}

test "the axes spread out a few candidates that are much alike" {
  tab = open_tab("/?trail=120.hold-price.weight.battery-for-speed.hold-screen")
  expect tab.texts(css(".tick.across")).join(" ") == "$340 $350 $360 $370 $380 $390 $400"
  expect ends(tab, ".tick.up") == "1 kg to 2.5 kg"

  // Four cost $349, and the rest and the stops cost $399.
  expect tab.count(css(".candidate[cx='15%']")) == 4
  expect tab.count(css(".candidate[cx^='98.3']")) == 11
  expect tab.count(css(".route circle[cx^='98.3']")) == 3
}

test "the axes take in a stop that's ruled out, whether it's behind or ahead" {
  // Model 23 costs $2,299, and no candidate costs more than $1,049.
  tab = open_tab(each("/?trail=23.43.hold-price", "/?trail=43.hold-price.price.hold-price.23.at-0"))
  expect ends(tab, ".tick.across") == "$0 to $2,500"
}

test "a hold grays out the dots that it rules out, even one that was picked" {
  tab = open_tab("/")
  tab.click(css("#dot-23"))
  expect tab.is_visible("Go to this one")
  tab.click("Hold price")
  expect not tab.is_visible("Go to this one")
  expect tab.count(css(".candidate")) == 103

  // The price axis ends at $1,250.
  expect tab.count(css(".ruled-out")) == catalog.models.count(model => 1049 < model.dollars <= 1250)
}

test "a dot can be picked while the map is zoomed in" {
  tab = open_tab("/")
  width = tab.bounding_box(css("#dot-10")).width
  tab.click("Zoom in")
  wait(1s)
  expect tab.bounding_box(css("#dot-10")).width > width
  tab.click(css("#dot-10"))
  expect tab.texts(css("aside h3")) == ["Oddy Fresco 17"]
}

// Points are in pixels from the corner of the map's frame, since a press may scroll the page.
fn middles(tab: BrowserTab, selector: Str) -> List<(F64, F64)> {
  frame = tab.bounding_box(css(".frame"))
  tab.bounding_boxes(css(selector))
    .map(box => (box.x + box.width / 2.0 - frame.x, box.y + box.height / 2.0 - frame.y))
}

// Presses a point, whichever dot is on top there.
fn press_at(tab: BrowserTab, point: (F64, F64), by_finger: Bool = false) {
  if by_finger {
    tab.finger_down(css(".frame"), point.0, point.1)
    tab.finger_up()
  } else {
    tab.point_at(css(".frame"), point.0, point.1)
    tab.pointer_down()
    tab.pointer_up()
  }
}

test "pressing the middle of a dot picks it, and not its neighbor" {
  tab = open_tab("/")
  press_at(tab, middles(tab, "#dot-6")[0])
  expect tab.texts(css("aside h3")) == [catalog.models[6].name]
}

fn pixels_between(a: (F64, F64), b: (F64, F64)) -> F64 { (a.0 - b.0).hypot(a.1 - b.1) }

test "a press on any dot picks the nearest, whatever the axes, the screen and the zoom" {
  set_time_limit(120s)
  (width, zooms) = (each(1280, 390), each(0, 1))
  var rng = random.new(width + zooms), features = Feature.all.map(it => it)
  tab = open_tab("/")
  tab.resize(width, 800)
  for _ in 0..zooms { tab.click("Zoom in") }
  for turn in 0..8 {
    // Two quick presses would zoom the map.
    wait(1s)
    (center, dots) = (middles(tab, ".frame")[0], middles(tab, ".candidate"))
    in_sight = dots.filter(dot => pixels_between(dot, center) < 150.0)
    aim = in_sight[rng.below(in_sight.size)]
    point = (aim.0 + F64(rng.between(-3, 3)), aim.1 + F64(rng.between(-3, 3)))
    press_at(tab, point, by_finger: turn % 2 == 1)

    // Of two dots that are as near to within half a pixel, either will do.
    miss = pixels_between(point, middles(tab, ".picked")[0])
    expect dots.all(dot => miss < pixels_between(point, dot) + 0.5)

    rng.shuffle(edit features)
    tab.type("Across", features[0].name)
    tab.type("Up", features[1].name)
  }
}

test "a dot that two models share names them both" {
  tab = open_tab("/")

  // Each costs $999 and weighs 1.8 kg.
  press_at(tab, middles(tab, "#dot-9")[0])
  expect tab.has_text(css("aside"), "Marlow Envoy 16")
  expect tab.count(css("aside option", text: "Tuppence Plus 16")) == 1
}

test "a dot offers just the candidates that are at its place, on every pair of axes" {
  set_time_limit(120s)
  bottom = Feature.all[each(0..7)]
  var rng = random.new(Int(bottom))
  first = catalog.most_typical
  candidates = catalog.models.filter(model => model != first and model.dollars <= first.dollars)
  tab = open_tab("/")
  tab.click("Hold price")
  tab.type("Across", bottom.name)
  for side in Feature.all {
    tab.type("Up", side.name)
    pressed = candidates[rng.below(candidates.size)]
    there = candidates.filter(
      model => [bottom, side].all(feature => score(model, feature) == score(pressed, feature))
    )
    tab.fire_event(css("#dot-{pressed.id}"), "click")
    wanted = there[rng.below(there.size)]
    expect tab.count(css("aside option")) == if there.size == 1 { 0 } else { there.size }
    if there.size > 1 { tab.type("{there.size} laptops share this dot", wanted.name) }
    expect tab.texts(css("aside h3")) == [wanted.name]
    tab.click("Go to this one")
    expect shown_model(tab) == wanted.name
    tab.click("Back")
  }
}
