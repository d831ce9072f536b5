import test_tabs { css, open_tab, wait }
import ./addresses { through_first }
import ./driving { click_each, set_limit }
import ./reading { first_model, held, limits_shown, running, shown_model }

with test_tabs

test "the page opens on a typical model, with its figures" {
  tab = open_tab("/")
  expect shown_model(tab) == first_model
  expect tab.texts(css(".figure b")).join(" | ")
    == "$1,049 | 1.5 kg | 8.5 h | 14.5\u{2033} | 100 pts | 16 GB | 512 GB"
}

test "README.md's example runs as it's shown" {
  tab = open_tab("/")
  figures = css("#feature-price .figure b, #feature-weight .figure b, #feature-battery .figure b")
  expect shown_model(tab) == "Halden Loaf 14 Mk 2" and running(tab) == "299"
  expect tab.texts(figures) == ["$1,049", "1.5 kg", "8.5 h"]
  set_limit(tab, :most_price, "1200")
  expect shown_model(tab) == "Halden Loaf 14 Mk 2" and running(tab) == "136"
  tab.click("Hold battery")
  expect running(tab) == "105"
  tab.click("Lighter")
  expect shown_model(tab) == "Marlow Porch 14 Mk 4" and running(tab) == "79"
  expect tab.texts(figures) == ["$1,049", "1.4 kg", "10 h"]
  tab.click("Back")
  expect shown_model(tab) == "Halden Loaf 14 Mk 2" and running(tab) == "105"
  expect limits_shown(tab) == ["At most $1,200"] and held(tab) == ["Battery"]
}

test "the address keeps the trail through a reload, and for a friend" {
  tab = open_tab("/")
  click_each(tab, ["Hold price", "Lighter", "Lighter", "Back"])
  expect tab.address() == "/?trail=43.hold-price.weight.weight.at-1"
  before = tab.screen()
  tab.reload()
  expect tab.screen() == before
  expect open_tab(tab.address(), browser: "phone").screen() == before
}

test "a damaged link says so, and starts afresh" {
  tab = open_tab("/?trail=56.weight")
  expect tab.is_visible("That link's trail couldn't be followed, so here's a fresh start.")
  expect shown_model(tab) == first_model
}

test "a long trail fits a phone, and the strip follows it" {
  tab = open_tab("/?trail=43.weight.weight.speed.memory.screen")
  tab.resize(360, 740)
  tab.click("Faster")
  wait(1s)
  expect not tab.overflows_horizontally(css("html"))
  box = tab.bounding_box(css(".stop[aria-current]"))
  expect box.x >= 0.0 and box.x + box.width <= 360.0
  tab.click("List")
  expect not tab.overflows_horizontally(css("html"))
}

test "pressing things at random never breaks the page" {
  set_time_limit(120s)
  tab = open_tab("/")
  for _ in 0..150 {
    tab.run_random_steps(1)

    // If a reload leaves the page shorter, it's held at the bottom until the person does something.
    // Their scrolling counts, but a test's doesn't, so this presses a key that does nothing else.
    tab.key_down("shift")
    tab.key_up("shift")
  }
}

test "a trail through the whole catalog ends with nothing left, and steps back" {
  set_time_limit(120s)
  tab = open_tab(through_first(300))
  expect running(tab) == "0"
  expect tab.texts(css("#feature-weight .catch"))
    == ["Only an earlier stop on your trail beats it."]
  tab.click("Back")
  expect running(tab) == "1"
}

test "a hold can be changed on a trail of a hundred stops" {
  set_time_limit(120s)
  address = through_first(100)
  tab = open_tab(address)
  tab.click("Hold price")
  expect shown_model(tab) == "Quill Docket 13 Mk 2"
  expect held(tab) == ["Price"]
  expect running(tab) == "140"
  expect tab.address() == "{address}.hold-price"
}
