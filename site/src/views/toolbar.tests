import test_tabs { BrowserTab, css, open_tab, wait }
import ../addresses { three_holds }
import ../controls { Control, start_over, use }
import ../driving { click_each, take_way }
import ../laptop { Kind }
import ../plain { PlainTrail }
import ../reading {
  first_model, held, limits_shown, notices, running, shown_model, stop_count, undos,
}
import ../whole_page { read_page }

with test_tabs

test "a surprise is another model" {
  tab = open_tab("/")
  click_each(tab, ["Start over", "Surprise me"])
  expect shown_model(tab) != first_model
  expect not tab.is_visible("Undo")
}

const limits_kept = "Your trail was cleared. Your limits are kept."

fn expect_start(tab: BrowserTab, model: Str, limits: [Text], count: Str) {
  expect shown_model(tab) == model and tab.texts(css(".stop small")) == ["1. Start"]
  expect held(tab).is_empty()
  expect limits_shown(tab) == limits and running(tab) == count
}

test "starting over keeps a budget, and so does the address" {
  tab = open_tab("/?trail=43.price-max-1200.price.price")
  click_each(tab, ["Start over", "Everyday laptop"])
  expect_start(tab, "Halden Loaf 14 Mk 4", ["At most $1,200"], "136")
  expect notices(tab) == [limits_kept] and tab.address() == "/?trail=121.price-max-1200"
  tab.reload()
  expect_start(tab, "Halden Loaf 14 Mk 4", ["At most $1,200"], "136")
  tab.click("Faster")
  expect shown_model(tab) == "Halden Loaf 14 Mk 5" and running(tab) == "135"
}

test "starting over keeps a limit but not a hold, and Undo brings back both" {
  address = "/?trail=43.hold-weight.price-max-2000.speed"
  tab = open_tab(address)
  click_each(tab, ["Start over", "Gaming laptop"])
  expect_start(tab, "Brack Wyvern 16 Mk 4", ["At most $2,000"], "246")
  tab.click("Undo")
  expect tab.address() == address and stop_count(tab) == 2
  expect shown_model(tab) == "Marlow Porch 14 Mk 4" and running(tab) == "90"
  expect held(tab) == ["Weight"]
}

test "only the present stop's limits are kept" {
  address = "/?trail=43.price-max-1500.weight.memory-min-16.at-0"
  tab = open_tab(address)
  click_each(tab, ["Start over", "Ultralight"])
  expect_start(tab, "Quill Wisp 13 Mk 5", ["At most $1,500"], "187")
  tab.visit(address)
  click_each(tab, ["Forward", "Start over", "Ultralight"])
  expect_start(tab, "Quill Wisp 13 Mk 5", ["At most $1,500", "At least 16 GB"], "115")
}

test "another stop's limit neither comes along nor is said to be kept" {
  tab = open_tab(
    each("/?trail=43.weight.price-max-1500.at-0", "/?trail=43.price-max-1500.7.price-max-none")
  )
  click_each(tab, ["Start over", "Gaming laptop"])
  expect_start(tab, "Brack Wyvern 16 Mk 4", [], "299")
  expect notices(tab) == ["Your trail was cleared."]
}

test "several limits are kept through starting over twice" {
  limits: List<Text> = ["At most $1,199", "14\u{2033} to 14.5\u{2033}"]
  tab = open_tab("/?trail=43.price-max-1199.screen-min-14.screen-max-14_5")
  click_each(tab, ["Start over", "Business laptop"])
  expect_start(tab, "Quill Docket 14 Mk 3", limits, "36")
  click_each(tab, ["Start over", "Budget laptop"])
  expect_start(tab, "Marlow Sprout 14", limits, "36")
  expect notices(tab) == [limits_kept, limits_kept]
}

test "a limit that a way out set is kept" {
  tab = open_tab(three_holds)
  take_way(tab, :weight, "Allow $1,149")
  click_each(tab, ["Start over", "Everyday laptop"])
  expect_start(tab, "Halden Loaf 14 Mk 4", ["At most $1,149"], "128")
}

test "on a first visit, a kind starts with no limits and no Undo" {
  tab = open_tab("/")
  click_each(tab, ["Start over", "Studio laptop"])
  expect_start(tab, "Vesper Atelier 15 Mk 2", [], "299")
  expect notices(tab).is_empty() and not tab.is_visible("Undo")
}

test "a kind whose typical model is over the budget starts at the most similar one that isn't" {
  tab = open_tab("/?trail=43.price-max-1200")
  click_each(tab, ["Start over", "Gaming laptop"])
  expect_start(tab, "Tuppence Riot 17", ["At most $1,200"], "136")
  expect notices(tab) == [limits_kept] and tab.address() == "/?trail=281.price-max-1200"
}

test "a surprise meets the limits, though it's held back or already on the trail" {
  // Only these two cost $299, and the second is faster.
  tab = open_tab("/?trail=174.price-max-299.228.hold-speed")
  for model in ["Tuppence Go 11", "Quill Primer 11 Mk 2", "Tuppence Go 11"] {
    click_each(tab, ["Start over", "Surprise me"])
    expect_start(tab, model, ["At most $299"], "1")
  }
}

test "if nothing that was asked for meets the limits, a notice says so and nothing changes" {
  address = "/?trail=43.56.weight-max-0_85.battery-min-19.hold-price"
  (item, wanted) = each(("Studio laptop", "studio laptop"), ("Surprise me", "other model"))
  tab = open_tab(address)
  before = tab.screen()
  click_each(tab, ["Start over", item])
  expect notices(tab) == [
    "No {wanted} meets your limits, so nothing has changed. Loosen a limit, or choose Clear everything.",
  ]
  expect not tab.is_visible("Undo")
  wait(1m)
  expect tab.address() == address and tab.screen() == before
}

test "Clear everything gives what a first visit shows, and can be undone" {
  address = "/?trail=43.hold-weight.price-max-2000.speed"
  tab = open_tab(address)
  before = tab.screen()
  tab.click("Start over")
  expect tab.texts(css("[role=menuitem]")).last() == "Clear everything"
  tab.click("Clear everything")
  expect tab.texts(css(".stop span")) == [first_model] and running(tab) == "299"
  expect limits_shown(tab).is_empty() and held(tab).is_empty()
  expect notices(tab) == ["Your trail was cleared."] and tab.address() == "/?trail=43"
  if each(true, false) {
    tab.click("Undo")
    wait(1m)
    expect tab.address() == address and tab.screen() == before
  } else {
    // The notice goes first. A screen's first line is its address.
    wait(1m)
    expect tab.screen().lines()[1..] == open_tab("/", browser: "new").screen().lines()[1..]
  }
}

test "each way to start over agrees with the plain trail, and Undo brings back every stop" {
  set_time_limit(120s)
  tab = open_tab("/")
  var trail = PlainTrail(catalog.most_typical, catalog.models)

  // This ends at the second of three stops, each with its own holds and limits.
  controls: List<Control> = [
    :limit(:least_memory, 43), :hold(:battery), :wish(:speed), :limit(:most_price, 281),
    :hold(:screen), :unlimit(0), :hold(:battery), :limit(:most_weight, 121), :wish(:price),
    :stop(1),
  ]
  for control in controls { use(tab, edit trail, control) }

  expect trail.behind.size == 1 and trail.ahead.size == 1
  kinds = Kind.all.map(kind => "{words.kind_title(kind)}")
  for item in kinds + ["Surprise me", "Clear everything"] {
    // Earlier notices go first.
    wait(1m)
    fresh = start_over(tab, trail, item)
    expect undos(tab) == if fresh is none { 0 } else { 1 }
    if fresh is some(started) {
      read_page(tab, started)
      tab.click("Undo")
    }

    read_page(tab, trail)
  }
}

test "Copy link copies the whole address" {
  tab = open_tab("/")
  click_each(tab, ["Lighter", "Copy link"])
  link = tab.copied() else panic("nothing was copied")
  expect link.starts_with("http") and link.ends_with("/?trail=43.weight")
  expect tab.is_visible("Copied a link to this trail.")
}

test "Copy link writes a stop's holds and then its limits, in the features' order" {
  tab = open_tab("/?trail=43.screen-max-16.price-max-1200.hold-weight.screen-min-13_3.hold-price")
  expect running(tab) == "30"
  tab.click("Copy link")
  link = tab.copied() else panic("nothing was copied")
  expect link.ends_with(
    "?trail=43.hold-price.hold-weight.price-max-1200.screen-min-13_3.screen-max-16"
  )
}

test "Copy link doesn't pass on a damaged link" {
  tab = open_tab("/?trail=43.color")
  tab.click("Copy link")
  expect (tab.copied() else "").ends_with("/?trail=43")
}

test "a friend who opens the copied link sees the same page, however it was reached" {
  tab = open_tab(
    each("/", "/?trail=", "/?trail=56.weight", "/?trail=7.price.", "/?from=ad&trail=7")
  )
  for key in each("", "b", "1", "h 2", "1 2 b").words() { tab.press(key) }
  tab.click("Copy link")
  (_, some(address)) = (tab.copied() else "").cut_text("page.test") else panic("it isn't a link")

  // The notices go first.
  wait(1m)
  expect open_tab(address, browser: "friend").screen() == tab.screen()
}
