import random
import test_tabs { BrowserTab, css, open_tab, wait }
import ../addresses { three_holds }
import ../catalog
import ../driving { click_each, way_button }
import ../plain { PlainTrail }
import ../reading { first_model, held, notices, running, shown_model }

with test_tabs

test "keys hold, ask, and step back and forward" {
  tab = open_tab("/")
  for key in ["b", "h", "1", "2", "2", "b", "b", "f"] { tab.press(key) }
  expect tab.address() == "/?trail=43.hold-price.weight.weight.at-1"
}

test "the sheet lists every shortcut" {
  tab = open_tab("/")
  tab.click("Keys")
  expect tab.count(css("dl.shortcuts dt")) == 16
  tab.click("Close")
  expect tab.count(css("dl.shortcuts")) == 0
}

test "keys that are typed into the search box aren't shortcuts" {
  tab = open_tab("/?trail=43.weight")
  tab.click("List")
  for key in ["b", "1"] { tab.press_in(css("input[type=search]"), key) }
  expect tab.address() == "/?trail=43.weight"
}

test "a letter that finds an item in the menu isn't a shortcut" {
  tab = open_tab("/?trail=43.weight")
  tab.click("Start over")
  tab.press("b")
  expect tab.address() == "/?trail=43.weight"
}

test "a letter that finds an option in a select isn't a shortcut" {
  tab = open_tab("/?trail=43.weight")
  tab.press_in("Up", "b")
  expect tab.address() == "/?trail=43.weight"
}

test "H waits for its number for as long as it takes, with or without Shift" {
  tab = open_tab("/")
  tab.press(each("shift+h", "h"))
  wait(each(0s, 1m))
  was_waiting = tab.is_visible(css(".waiting"))
  tab.press("1")
  expect tab.address() == "/?trail=43.hold-price"
  expect shown_model(tab) == first_model and running(tab) == "103"
  expect was_waiting and not tab.is_visible(css(".waiting"))
}

test "after H and Escape, a number asks again" {
  tab = open_tab("/")
  for key in ["h", "escape", "1"] { tab.press(key) }
  expect shown_model(tab) == "Halden Loaf 14 Mk 6"
  expect tab.address() == "/?trail=43.price"
}

fn keep_down(tab: BrowserTab, key: Str, repeats: Int) {
  tab.key_down(key)
  for _ in 0..repeats { tab.key_repeat(key) }
  tab.key_up(key)
}

test "a number that's kept down after H holds once, and asks only when it's pressed again" {
  tab = open_tab("/?trail=43")
  tab.press("h")
  keep_down(tab, "2", 3)
  expect tab.texts(css(".stop span")) == [first_model] and running(tab) == "125"
  expect held(tab) == ["Weight"]
  tab.press("2")
  expect shown_model(tab) == "Halden Loaf 14 Mk 7" and running(tab) == "111"
}

test "a number that's kept down without H asks each time that it repeats" {
  tab = open_tab("/?trail=43")
  keep_down(tab, "2", 3)
  expect tab.address() == "/?trail=43.weight.weight.weight.weight"
}

test "a number that went down in a field asks when it repeats outside it" {
  tab = open_tab("/?trail=43")
  tab.click("Limit price")
  tab.key_down("2")
  tab.press("escape")
  expect tab.address() == "/?trail=43"
  tab.key_repeat("2")
  expect tab.address() == "/?trail=43.weight"
}

test "a number that was down before H does nothing until it's pressed again" {
  tab = open_tab("/?trail=43")
  tab.key_down("2")
  expect shown_model(tab) == "Halden Loaf 14 Mk 7" and running(tab) == "298"
  tab.press("h")
  for _ in 0..2 { tab.key_repeat("2") }
  expect tab.address() == "/?trail=43.weight" and tab.is_visible(css(".waiting"))
  tab.key_up("2")
  tab.press("2")
  expect not tab.is_visible(css(".waiting"))
  expect tab.address() == "/?trail=43.weight.hold-weight" and running(tab) == "111"
}

test "a number that's kept down after H lets go of a hold once, with no notice" {
  tab = open_tab("/?trail=43.hold-weight")
  tab.press("h")
  keep_down(tab, "2", 3)
  expect tab.address() == "/?trail=43" and running(tab) == "299" and notices(tab).is_empty()
}

type Input = h | shift_h | number | escape | other_key | pause | back | forward | wish | hold

test "a number holds just while the page shows that it's waiting, whatever came between" {
  set_time_limit(120s)
  var rng = random.new(each(0..4)), is_due = false
  var trail = PlainTrail(catalog.most_typical, catalog.models)
  tab = open_tab("/")
  for _ in 0..40 {
    feature = Feature.all[rng.below(Feature.all.size)]
    input = Input.all[rng.below(Input.all.size)]
    match input {
      :h => tab.press("h")
      :shift_h => tab.press("shift+h")
      :number => tab.press("{Int(feature) + 1}")
      :escape => tab.press("escape")
      :other_key => tab.press(["x", "8", "0"][rng.below(3)])
      :pause => wait(1h)
      :back => tab.press("b")
      :forward => tab.press("f")
      :wish => tab.click(words.wish(feature))
      :hold => tab.click("Hold {feature.name}")
    }

    move: Move? = match input {
      :number if is_due => :toggle_hold(feature)
      :number | :wish => :ask(:better(feature))
      :hold => :toggle_hold(feature)
      :back => :step_to(trail.behind.size - 1)
      :forward => :step_to(trail.behind.size + 1)
      else => none
    }

    if input is :h | :shift_h { is_due = true }
    if input == :escape or (move is some(made) and trail.make(made)) { is_due = false }
    read_back(tab, trail, is_due)
  }
}

fn read_back(tab: BrowserTab, trail: PlainTrail, is_due: Bool) {
  expect tab.is_visible(css(".waiting")) == is_due
  expect shown_model(tab) == trail.now.model.name
  expect held(tab) == trail.now.holds().map(feature => "{words.title(feature)}")
}

test "a press either changes one hold or makes requests, however the keys repeat and overlap" {
  set_time_limit(240s)
  var rng = random.new(each(0..4)), is_due = false
  var trail = PlainTrail(catalog.most_typical, catalog.models)

  // Each number that's down has whether it was pressed after H. With only three, they often recur.
  var down = Map<Feature, Bool>(), features = Feature.all.map(it => it)
  rng.shuffle(edit features)
  tab = open_tab("/")
  for _ in 0..40 {
    feature = features[rng.below(3)]
    key = "{Int(feature) + 1}"
    var move: Move? = none
    if rng.below(5) == 0 {
      keep_down(tab, "h", rng.below(2))
      is_due = true
    } else if not down.has(feature) {
      tab.key_down(key)
      down[feature] = is_due
      move = if is_due { :toggle_hold(feature) } else { :ask(:better(feature)) }
    } else if rng.below(3) == 0 {
      tab.key_up(key)
      _ = down.swap_remove(feature)
    } else {
      tab.key_repeat(key)
      if down.get(feature) == false and not is_due { move = :ask(:better(feature)) }
    }

    if move is some(made) and trail.make(made) { is_due = false }
    read_back(tab, trail, is_due)
  }
}

test "Enter that's kept down on a way out lets go of the hold, and doesn't make the request" {
  tab = open_tab(three_holds)
  tab.focus(way_button(:weight, "Allow $1,149"))
  keep_down(tab, "enter", 3)
  expect held(tab) == ["Battery", "Speed"] and tab.is_focused("Lighter")
  expect shown_model(tab) == "Halden Loaf 14 Mk 6"
}

test "starting over ends the wait, and so does Undo" {
  tab = open_tab("/?trail=43.weight")
  tab.press("h")
  click_each(tab, ["Start over", "Gaming laptop"])
  expect not tab.is_visible(css(".waiting"))
  tab.press("h")
  expect tab.is_visible(css(".waiting"))
  tab.click("Undo")
  expect not tab.is_visible(css(".waiting"))
}

test "Escape ends the wait even from a dialog, a menu or the search box" {
  tab = open_tab("/")
  tab.press("h")
  click_each(tab, ["List", each("Keys", "Start over", css("input[type=search]"))])
  expect tab.count(css(".waiting")) == 1
  tab.press("escape")
  expect tab.count(css(".waiting")) == 0
}

test "the wait shows wherever the page is scrolled to" {
  width = each(1280, 360)
  tab = open_tab("/")
  tab.resize(width, 700)
  tab.click(each("Hold price", "List"))
  tab.press("h")
  box = tab.bounding_box(css(".waiting"))
  expect box.y >= 0.0 and box.y + box.height <= 700.0
  expect box.x >= 0.0 and box.x + box.width <= F64(width)
}
