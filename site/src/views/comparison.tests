import test_tabs { css, open_tab }
import ../driving { click_each }
import ../reading { first_model, shown_model }

with test_tabs

test "each stop is measured against the present one" {
  tab = open_tab("/")
  expect tab.is_visible("Ask for something, and the models will line up here.")
  click_each(tab, ["Lighter", "Cheaper"])
  expect tab.texts(css(".heading b"))
    == [first_model, "Halden Loaf 14 Mk 7", "Marlow Porch 14 Mk 4"]
  expect tab.texts(css(".entry")).chunks(3).map(line => line.join(" | ")) == [
    "$1,049 the same | $1,099 $50 more | $1,049",
    "1.5 kg 100 g heavier | 1.45 kg 50 g heavier | 1.4 kg",
    "8.5 h 1.5 h less battery | 8 h 2 h less battery | 10 h",
    "14.5\u{2033} the same | 14.5\u{2033} the same | 14.5\u{2033}",
    "100 pts 5 pts slower | 95 pts 10 pts slower | 105 pts",
    "16 GB the same | 16 GB the same | 16 GB",
    "512 GB 512 GB less storage | 1 TB the same | 1 TB",
  ]
  expect tab.count(css(".entry .loss")) == 8 and tab.count(css(".entry .gain")) == 0
}

test "a heading returns to its stop, and the later ones stay to be compared" {
  tab = open_tab("/")
  click_each(tab, ["Lighter", "Return to {first_model}"])
  expect shown_model(tab) == first_model
  expect tab.texts(css(".entry .gain")) == ["50 g lighter", "512 GB more storage"]
}

test "a figure is marked at the stops where it was held" {
  tab = open_tab("/")
  click_each(tab, ["Lighter", "Hold weight"])
  expect tab.texts(css(".entry b:has([aria-label=held])")) == ["1.45 kg"]
}

test "on a long trail, the present stop's column is in sight" {
  tab = open_tab("/?trail=43.weight.weight.weight.weight.weight.weight.weight")
  tab.resize(800, 800)
  tab.click("Lighter")
  box = tab.bounding_box(css(".heading.present"))
  expect box.x >= 0.0 and box.x + box.width <= 800.0
}
