import random
import test_tabs { BrowserTab, css, open_tab, role }
import ../driving { click_each, set_limit }
import ../laptop { Feature }
import ../reading { page_shown }
import ../words

with test_tabs

const search = "input[type=search]"

test "the map keeps its axes, and the list its search and its sorting" {
  tab = open_tab("/?trail=43")
  tab.type("Up", "battery")
  tab.click("List")
  tab.type(css(search), "Wisp")
  click_each(tab, [role(:button, "Price"), "Map"])
  expect tab.value("Up") == "battery"
  tab.click("List")
  expect tab.value(css(search)) == "Wisp" and tab.count(css("tbody .link")) == 20
  expect tab.texts(css("tbody tr:first-child td"))[..2] == ["Quill Wisp 13", "$1,099"]
}

test "the list keeps its page, until a request is made while the map is showing" {
  tab = open_tab("/?trail=43")
  click_each(tab, ["List", "Page 2", "Page 3", "Map", "List"])
  expect page_shown(tab) == "3"
  click_each(tab, ["Map", "Lighter", "List"])
  expect page_shown(tab) == "1"
}

type Setting = search | sorting | column | rows_per_page | page

fn change_setting(tab: BrowserTab, setting: Setting, feature: Feature) {
  heading = role(:button, words.title(feature))
  match setting {
    :search => tab.type(css(search), ["Mk", "o", "1"][Int(feature) % 3])
    :sorting => if tab.is_visible(heading) { tab.click(heading) }
    :column => {
      click_each(tab, ["Columns", role(:checkbox, words.title(feature))])
      tab.press("escape")
    }
    :rows_per_page => tab.type("Rows per page", ["10", "50"][Int(feature) % 2])
    :page => if tab.is_visible("Page 2") { tab.click("Page 2") }
  }
}

type TrailChange = nothing | ask | ask_and_step_back | hold | limit | start_over

fn change_trail(tab: BrowserTab, change: TrailChange, feature: Feature) {
  match change {
    :nothing => return
    :ask => tab.click(words.wish(feature))
    :ask_and_step_back => click_each(tab, ["Cheaper", "Back"])
    :hold => tab.click("Hold {feature.name}")
    :limit => set_limit(tab, :most_price, "{2500 + Int(feature)}")
    :start_over => click_each(tab, ["Start over", "Clear everything"])
  }
}

test "after any look at the map, the list is just like one that was never left" {
  set_time_limit(240s)
  var rng = random.new(each(0..2)), axes = (Feature.price, Feature.weight)
  var settings = Setting.all.map(it => it), changes = TrailChange.all.map(it => it)
  rng.shuffle(edit settings)
  rng.shuffle(edit changes)
  (staying, switching) = (open_tab("/?trail=43"), open_tab("/?trail=43"))
  for tab in [staying, switching] { tab.click("List") }
  for turn, change in changes {
    feature = Feature.all[rng.below(Feature.all.size)]
    for tab in [staying, switching] {
      change_setting(tab, settings[turn % settings.size], feature)
      change_setting(tab, :page, feature)
    }

    switching.click("Map")
    for tab in [staying, switching] { change_trail(tab, change, feature) }
    expect switching.value("Across") == axes.0.name and switching.value("Up") == axes.1.name
    axes = (feature, Feature.all[rng.below(Feature.all.size)])
    switching.type("Across", axes.0.name)
    switching.type("Up", axes.1.name)
    switching.click("List")
    expect switching.screen() == staying.screen()
  }
}

test "a reload gives the map and the list their first settings" {
  tab = open_tab("/?trail=43")
  tab.type("Up", "battery")
  tab.click("List")
  first = tab.screen()
  for setting in Setting.all { change_setting(tab, setting, :weight) }
  tab.reload()
  expect tab.value("Up") == "weight"
  tab.click("List")
  expect tab.screen() == first
}
