import test_tabs { css, open_tab }
import ../reading { click_each, shown_model }

with test_tabs

test "a button says what it gains and costs, and then does just that" {
  tab = open_tab("/")
  expect tab.texts(css("#feature-weight .gain")) == ["50 g lighter"]
  expect tab.texts(css("#feature-weight .cost"))
    == ["$50 more", "30 min less battery", "5 pts slower"]
  expect tab.texts(css("#feature-speed .cost")) == ["Nothing to give up"]
  tab.click("Lighter")
  expect shown_model(tab) == "Halden Loaf 14 Mk 7"
  expect tab.texts(css(".figure b")).join(" | ")
    == "$1,099 | 1.45 kg | 8 h | 14.5\u{2033} | 95 pts | 16 GB | 1 TB"
}

test "each press of Lighter is lighter, until there's none" {
  tab = open_tab("/")
  for weight in [
    "1.45 kg", "1.4 kg", "1.35 kg", "1.2 kg", "1.1 kg", "1 kg", "900 g", "850 g", "850 g",
  ] {
    tab.click("Lighter")
    expect tab.texts(css("#feature-weight .figure b")) == [weight]
  }

  expect tab.texts(css("#feature-weight .none")) == ["There is none"]
  expect tab.texts(css("#feature-weight .catch")) == ["Nothing in the catalog beats it."]
}

test "a cost is marked once no match avoids it" {
  tab = open_tab("/")
  expect tab.count(css("#feature-weight .unavoidable")) == 0
  for _ in 0..6 { tab.click("Lighter") }
  expect tab.texts(css("#feature-weight .cost")) == ["$500 more", "512 GB less storage"]
  expect tab.count(css("#feature-weight .unavoidable")) == 0
  tab.click("Lighter")
  expect tab.texts(css("#feature-weight .unavoidable"))
    == ["1.7\u{2033} smaller", "256 GB less storage"]
}

test "with the price held, no press of Lighter costs more" {
  tab = open_tab("/")
  tab.click("Hold price")
  expect tab.texts(css("#feature-weight .gain")) == ["100 g lighter"]
  for price in ["$1,049", "$949", "$849", "$499", "$449", "$449"] {
    tab.click("Lighter")
    expect tab.texts(css("#feature-price .figure b")) == [price]
  }

  expect tab.attribute("Hold price", "aria-pressed") == "true"
}

test "a hold that's pressed twice is let go" {
  tab = open_tab("/")
  click_each(tab, ["Hold price", "Hold price", "Lighter"])
  expect shown_model(tab) == "Halden Loaf 14 Mk 7"
}

test "a dead end says why, and opens again when the holds are let go" {
  tab = open_tab("/")
  click_each(tab, ["Hold price", "Hold screen", "Hold speed", "Lighter", "Longer battery life"])
  expect tab.count(css(".none")) == 7
  expect tab.texts(css("#feature-screen .catch")) == ["What you're holding rules out 136 models."]
  tab.click("Bigger screen")
  expect shown_model(tab) == "Tuppence Plus 14"
  click_each(tab, ["Hold price", "Hold screen", "Hold speed"])
  expect tab.count(css(".none")) == 0
}
