import test_tabs { css, open_tab, wait }
import ../reading { click_each, first_model, limits_shown, notices, running, shown_model }

with test_tabs

test "starting over clears the trail and the holds, and can be undone" {
  tab = open_tab("/?trail=43.hold-price.weight")
  click_each(tab, ["Start over", "Gaming laptop"])
  expect tab.texts(css(".caption .eyebrow")) == ["Gaming laptop"]
  expect tab.count(css(".stop")) == 1 and tab.texts(css("#remaining")) == ["299"]
  expect not tab.address().contains("hold")
  tab.click("Undo")
  expect shown_model(tab) == "Marlow Porch 14 Mk 4"
  expect tab.address() == "/?trail=43.hold-price.weight"
}

test "Undo brings back the stops ahead, even from the first stop" {
  tab = open_tab("/?trail=43.weight.at-0")
  click_each(tab, ["Start over", "Gaming laptop", "Undo"])
  expect tab.address() == "/?trail=43.weight.at-0"
}

test "a trail stays cleared if Undo isn't pressed" {
  tab = open_tab("/?trail=43.weight")
  click_each(tab, ["Start over", "Gaming laptop", "Cheaper"])
  expect tab.is_visible("Undo")
  wait(1m)
  expect not tab.is_visible("Undo")
  expect tab.texts(css(".stop small")) == ["1. Start", "2. Cheaper"]
}

test "when two Undos are on offer at once, each keeps its own trail" {
  tab = open_tab("/?trail=43.weight")
  click_each(tab, ["Start over", "Gaming laptop", "Cheaper"])
  second = tab.address()
  click_each(tab, ["Start over", "Budget laptop"])

  // F8 goes to the newest one.
  for address in [second, "/?trail=43.weight"] {
    tab.press("f8")
    tab.press("enter")
    wait(1s)
    expect tab.address() == address
  }
}

test "a surprise is another model" {
  tab = open_tab("/")
  click_each(tab, ["Start over", "Surprise me"])
  expect shown_model(tab) != first_model
  expect not tab.is_visible("Undo")
}

test "Clear everything gives what a first visit shows, and can be undone" {
  address = "/?trail=43.hold-weight.price-max-2000.speed"
  tab = open_tab(address)
  before = tab.screen()
  tab.click("Start over")
  expect tab.texts(css("[role=menuitem]")).last() == "Clear everything"
  tab.click("Clear everything")
  expect tab.texts(css(".stop span")) == [first_model] and running(tab) == "299"
  expect limits_shown(tab).is_empty() and tab.count(css(".hold[aria-pressed=true]")) == 0
  expect notices(tab) == ["Your trail was cleared."] and tab.address() == "/?trail=43"
  if each(true, false) {
    tab.click("Undo")
    wait(1m)
    expect tab.address() == address and tab.screen() == before
  } else {
    // The notice goes first. A screen's first line is its address.
    wait(1m)
    expect tab.screen().lines()[1..] == open_tab("/", browser: "new").screen().lines()[1..]
  }
}

test "Clear everything offers Undo unless it replaces a lone model with no holds or limits" {
  moves = each("", ".hold-price", ".price-max-9000", ".weight.at-0")
  tab = open_tab("/?trail=7{moves}")
  click_each(tab, ["Start over", "Clear everything"])
  expect shown_model(tab) == first_model and tab.is_visible("Undo") == (moves != "")
}

test "Copy link copies the whole address" {
  tab = open_tab("/")
  click_each(tab, ["Lighter", "Copy link"])
  link = tab.copied() else panic("nothing was copied")
  expect link.starts_with("http") and link.ends_with("/?trail=43.weight")
  expect tab.is_visible("Copied a link to this trail.")
}

test "Copy link doesn't pass on a damaged link" {
  tab = open_tab("/?trail=43.color")
  tab.click("Copy link")
  expect (tab.copied() else "").ends_with("/?trail=43")
}

test "a friend who opens the copied link sees the same page, however it was reached" {
  tab = open_tab(
    each("/", "/?trail=", "/?trail=56.weight", "/?trail=7.price.", "/?from=ad&trail=7")
  )
  for key in each("", "b", "1", "h 2", "1 2 b").words() { tab.press(key) }
  tab.click("Copy link")
  (_, some(address)) = (tab.copied() else "").cut_text("page.test") else panic("it isn't a link")

  // The notices go first.
  wait(1m)
  expect open_tab(address, browser: "friend").screen() == tab.screen()
}
