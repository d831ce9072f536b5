import test_tabs { BrowserTab, css, open_tab, role, wait }
import ../driving { click_each, set_limit }
import ../reading { held, limits_shown, page_shown, shown_model }

with test_tabs

test "a model can be found by name, and gone to" {
  tab = open_tab("/")
  tab.click("List")
  tab.type(css("input[type=search]"), "Wisp 11 Mk 2")
  wait(1s)
  expect tab.texts(css("[role=tabpanel] tbody td")).join(" | ")
    == "Quill Wisp 11 Mk 2 | $1,699 | 850 g | 19.5 h | 11.6\u{2033} | 105 pts | 16 GB | 256 GB"
  expect tab.texts(css("[role=tabpanel] .gain")) == ["850 g", "19.5 h", "105 pts"]
  expect tab.texts(css("[role=tabpanel] .loss")) == ["$1,699", "11.6\u{2033}", "256 GB"]
  tab.click("Quill Wisp 11 Mk 2")
  expect shown_model(tab) == "Quill Wisp 11 Mk 2"
}

test "stepping back lists exactly the earlier candidates, in the same order" {
  tab = open_tab("/")
  click_each(tab, ["List", "Hold price", "Hold screen", "Hold speed"])
  names = tab.texts(css("tbody .link"))
  expect names.size == 14
  expect names[..3] == ["Marlow Porch 14 Mk 4", "Halden Loaf 14 Mk 8", "Oddy Daybook 15"]
  click_each(tab, ["Lighter", "Longer battery life"])
  expect tab.is_visible("Nothing is left. Let go of a hold, or step back.")
  click_each(tab, ["Hold price", "Back", "Back"])
  expect tab.texts(css("tbody .link")) == names
}

test "each column sorts by the feature that it shows" {
  model = catalog.most_typical
  for field in fields.values(row_for(model)) {
    if Feature.from_name(field.name) is some(feature) {
      expect field.value == :int(model.amount(feature))
    }
  }
}

test "a request takes the list back to its first page" {
  tab = open_tab("/")
  click_each(tab, ["List", "Page 2", "Lighter"])
  expect page_shown(tab) == "1"
  expect tab.texts(css("tbody .link"))[..3]
    == ["Marlow Porch 14 Mk 4", "Halden Loaf 14 Mk 6", "Halden Loaf 14 Mk 8"]
}

fn model_holds_and_limits(tab: BrowserTab) -> List<Text> {
  [shown_model(tab)] + held(tab) + limits_shown(tab)
}

fn expect_rest_kept(tab: BrowserTab) {
  expect tab.value(css("input[type=search]")) == "Mk"
  expect tab.texts(css("tbody .link")).all(name => name.contains("Mk"))
  expect tab.texts(css("[aria-sort=ascending]")) == ["Speed"]
}

test "the list goes to its first page just when the model, the holds or the limits change" {
  set_time_limit(120s)
  tab = open_tab("/?trail=56.20.at-0")
  tab.click("List")
  tab.type(css("input[type=search]"), "Mk")
  wait(1s)
  tab.click(role(:button, "Speed"))

  // Nothing is lighter than the first stop, so the first two change nothing.
  turns: List<List<Text>> = [
    ["Lighter"],
    [css(".stop[aria-current]")],
    ["Forward"],
    ["Back"],
    ["Cheaper"],
    ["Hold screen"],
    ["Hold screen"],
    [css(".trade-card:first-child")],
    [css("tbody tr:first-child .link")],
    ["Copy link"],
    [css("th:nth-child(2) .heading")],
    ["Start over", "Gaming laptop"],
    ["Undo"],
  ]
  for labels in turns {
    tab.click("Page 2")
    before = model_holds_and_limits(tab)

    // Earlier offers of Undo go first.
    if labels != ["Undo"] { wait(1m) }
    click_each(tab, labels)
    expect page_shown(tab) == if model_holds_and_limits(tab) == before { "2" } else { "1" }
    expect_rest_kept(tab)
  }

  tab.click("Page 2")
  set_limit(tab, :most_price, "2000")
  expect page_shown(tab) == "1"
  expect_rest_kept(tab)
}

test "a change of limit takes the list to its first page, and the same figure doesn't" {
  set_time_limit(120s)
  tab = open_tab("/")
  tab.click("List")
  for (text, page) in [("2000", "1"), ("$2,000", "2"), ("", "1")] {
    tab.click("Page 2")
    set_limit(tab, :most_price, text)
    expect page_shown(tab) == page
  }
}

test "an empty list mentions limits when there are any" {
  tab = open_tab("/?trail=56.weight-max-0_85.battery-min-19.hold-price")
  tab.click("List")
  expect tab.is_visible("Nothing is left. Let go of a hold, loosen a limit, or step back.")
  tab.click("Hold price")
  expect tab.is_visible("Nothing is left. Loosen a limit, or step back.")
}
