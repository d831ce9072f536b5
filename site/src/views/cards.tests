import test_tabs { css, open_tab }
import ../driving { click_each }
import ../reading { shown_model }

with test_tabs

test "each card says how common its tradeoff is, and leads to the model that it shows" {
  tab = open_tab("/")
  expect tab.texts(css(".trade-card strong")) == [
    "Faster, but pricier",
    "Bigger screen, but heavier",
    "Lighter, but with a smaller screen",
    "Cheaper, but slower",
  ]
  expect tab.texts(css(".share")) == [
    "152 of the 166 that are faster are also pricier",
    "127 of the 136 that have a bigger screen are also heavier",
    "94 of the 112 that are lighter also have a smaller screen",
    "83 of the 100 that are cheaper are also slower",
  ]
  expect tab.texts(css("#card-3 .closest")) == ["Marlow Porch 14 Mk 5 $100 less"]
  expect tab.texts(css("#card-3 .drawback")) == ["15 pts slower", "256 GB less storage"]
  expect tab.attribute(css("#card-3 .bar span"), "style") == "width: 83%;"
  tab.click("Cheaper, but slower")
  expect shown_model(tab) == "Marlow Porch 14 Mk 5"
  expect tab.is_focused(css("#current"))
}

test "the tradeoffs count only the candidates, and never give up what's held" {
  tab = open_tab("/")
  tab.click("Hold price")
  expect tab.texts(css(".share"))[..2].map(text => "{text.cut_text(" that ").0}")
    == ["39 of the 40", "34 of the 39"]
  expect not tab.has_text(css(".trade-cards"), "pricier")
}

test "with no candidates, a sentence stands in for the cards" {
  tab = open_tab("/")
  click_each(tab, ["Hold price", "Hold screen", "Hold speed", "Lighter", "Longer battery life"])
  expect tab.count(css(".trade-card")) == 0
  expect tab.is_visible("The models that are left have no tradeoff in common.")
}

test "a card's drawback isn't solid if its gains can be had without it" {
  tab = open_tab("/")
  expect tab.texts(css("#feature-speed .drawback")) == ["Nothing to give up"]
  expect tab.texts(css("#card-0 .drawback")).has("$50 more")
  expect tab.texts(css(".trade-card .unavoidable")) == []
}

test "a card's drawback is solid if every candidate with its gains has it" {
  tab = open_tab("/?trail=120.hold-price.weight.battery-for-speed.hold-screen")
  titles = tab.texts(css(".trade-card strong"))
  expect titles[1] == "Bigger screen, but heavier"
  expect tab.texts(css("#card-1 .unavoidable")) == ["384 GB less storage"]
  expect tab.texts(css("#card-1 .drawback:not(.unavoidable)"))
    == ["100 g heavier", "1 h less battery"]
  expect titles[3] == "Cheaper and bigger screen, but with less storage"
  expect tab.count(css("#card-3 .drawback")) == 4 and tab.count(css("#card-3 .unavoidable")) == 4
}

test "a card tells a screen reader which of its drawbacks can't be avoided" {
  tab = open_tab("/?trail=0")
  id = tab.attribute("Faster and more memory, but pricier", "aria-describedby") else panic("no id")
  expect tab.texts(css("#{id} .drawbacks"))
    == ["$250 more (unavoidable) 150 g heavier 0.7\u{2033} smaller"]
}

test "a card that leads to the same model as an earlier one says so" {
  tab = open_tab("/")
  expect tab.texts(css(".closest b"))[..2] == ["Halden Loaf 15", "Halden Loaf 15"]
  expect tab.texts(css("#card-1 .same")) == ["Leads to the same model as “Faster, but pricier”"]
  expect tab.count(css(".same")) == 1
}
