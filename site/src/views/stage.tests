import test_tabs { css, open_tab }

with test_tabs

test "the tag, the scale and the drawing follow the model" {
  tab = open_tab("/")
  expect tab.texts(css(".scene text")) == ["$1,049", "1.5 kg"]
  tab.click("Bigger screen")
  expect tab.texts(css(".scene text")) == ["$1,099", "1.6 kg"]
  expect tab.attribute(css(".scene .portrait"), "style") == "scale: 1.56;"
  expect tab.attribute(css(".needle"), "style") == "rotate: 72deg;"
}

test "the caption lists what the last step gained and lost" {
  tab = open_tab("/")
  expect tab.count(css(".changes")) == 0
  tab.click("Lighter")
  tab.click("Cheaper")
  tab.click("Longer battery life")
  tab.click("Faster")
  tab.click("Back")
  expect tab.is_visible("Compared with the Marlow Porch 14 Mk 4:")
  expect tab.texts(css(".changes .gain")) == ["$50 less", "50 g lighter", "2 h more battery"]
  expect tab.texts(css(".changes .loss"))
    == ["0.5\u{2033} smaller", "5 pts slower", "512 GB less storage"]
}

test "the strong and weak points are measured against the whole catalog" {
  tab = open_tab("/?trail=43.hold-price")
  expect tab.texts(css(".points dd"))
    == ["Price beats 65% of models", "Battery trails 67% of models"]
}

test "the strong and weak points are those of the present stop" {
  tab = open_tab("/?trail=23.43.0.at-1")
  expect tab.texts(css(".points dd"))
    == ["Price beats 65% of models", "Battery trails 67% of models"]
}

test "the hint at the first stop speaks of limits too" {
  tab = open_tab("/")
  expect tab.texts(css(".caption .muted")).join("").ends_with(" Set a limit, such as a budget.")
}
