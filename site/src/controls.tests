// Uses the page's controls, and works out from the plain trail what each should do.
import test_tabs { BrowserTab, css, role }
import ./catalog
import ./driving { click_each, set_limit, take_way }
import ./laptop { Feature }
import ./limits { Bound, Limit }
import ./plain { PlainTrail, Snapshot }
import ./reading { refusal, shown_model }
import ./requests { Request }
import ./trail { Move }
import ./typing
import ./words

// A number chooses among the controls that are there, and wraps around.
pub type Control =
  | wish(Feature)
  | wish_key(Feature)
  | hold(Feature)
  | hold_key(Feature)
  | limit(bound: Bound, like: Int)
  | unlimit(Int)
  | way_out(Int)
  | card(Int)
  | dot(Int)
  | row(Int)
  | back
  | back_key
  | forward
  | forward_key
  | stop(Int)
  | heading(Int)
  | reload

// Uses a control on the page, and has the plain trail do what the page should have done.
pub fn use(tab: BrowserTab, edit trail: PlainTrail, control: Control) {
  if use_on_page(tab, trail, control) is some(move) { _ = trail.make(move) }
}

// Returns the move that this should have made.
fn use_on_page(tab: BrowserTab, trail: PlainTrail, control: Control) -> Move? {
  (position, size) = (trail.behind.size, trail.stops().size)
  match control {
    :wish(feature) => {
      tab.click(words.wish(feature))
      :ask(:better(feature))
    }
    :wish_key(feature) => {
      tab.press("{Int(feature) + 1}")
      :ask(:better(feature))
    }
    :hold(feature) => {
      tab.click("Hold {feature.name}")
      :toggle_hold(feature)
    }
    :hold_key(feature) => {
      tab.press("h")
      tab.press("{Int(feature) + 1}")
      :toggle_hold(feature)
    }
    :limit(bound, like) => {
      figure = Int(catalog.models[like].amount(bound.feature))
      set_limit(tab, bound, typing.write(bound.feature, figure))
      read_refusal(tab, trail.now, bound, figure)
      :set_limit(bound, figure)
    }
    :unlimit(n) => {
      bound = try choose(trail.now.limits.keys(), n)
      set_limit(tab, bound, "")
      :set_limit(bound, none)
    }
    :way_out(n) => {
      feature = try choose(Feature.all.filter(it => not trail.now.ways_out(it).is_empty()), n)
      way = try choose(trail.now.ways_out(feature), n)
      take_way(tab, feature, words.way_out(way))
      :take_way_out(way)
    }
    :card(n) => {
      request = Request.trade((try choose(trail.now.cards(), n)).tradeoff)
      tab.click(words.asked(request))
      :ask(request)
    }
    :dot(n) => {
      model = try choose(trail.now.candidates(), n)
      tab.click("Map")

      // A pointer would miss a dot that lies under another.
      tab.fire_event(css("#dot-{model.id}"), "click")
      tab.click("Go to this one")
      :ask(:model(model.id))
    }
    :row(n) => {
      model = try choose(trail.now.nearest_first(), n % 10)
      click_each(tab, ["List", role(:button, model.name)])
      :ask(:model(model.id))
    }
    :back => {
      if position > 0 { tab.click("Back") }
      :step_to(position - 1)
    }
    :back_key => {
      tab.press("b")
      :step_to(position - 1)
    }
    :forward => {
      if position < size - 1 { tab.click("Forward") }
      :step_to(position + 1)
    }
    :forward_key => {
      tab.press("f")
      :step_to(position + 1)
    }
    :stop(n) => {
      tab.click("Stop {n % size + 1}: {trail.stops()[n % size].model.name}")
      :step_to(n % size)
    }
    :heading(n) => {
      if size > 1 { tab.click("Return to {trail.stops()[n % size].model.name}") }
      :step_to(n % size)
    }
    :reload => {
      tab.reload()
      none
    }
  }
}

fn read_refusal(tab: BrowserTab, now: Snapshot, bound: Bound, figure: Int) {
  reachable = [now.model] + now.candidates()
  best = reachable.max_by(other => plain.room(other, bound, figure)) else panic("it has a model")
  if plain.room(best, bound, figure) < 0 {
    expect refusal(tab) == words.too_tight(Limit { bound, figure: best.amount(bound.feature) })
    tab.press("escape")
  }

  expect tab.count(css("form")) == 0
}

fn choose<T: Copy + Owned>(choices: [T], n: Int) -> T? {
  if choices.is_empty() { none } else { choices[n % choices.size] }
}

// Returns the trail that this should have left, or none if it should have changed nothing.
pub fn start_over(tab: BrowserTab, trail: PlainTrail, item: Str) -> PlainTrail? {
  click_each(tab, ["Start over", item])
  if item == "Clear everything" { return PlainTrail(catalog.models[43], catalog.models) }
  typical = catalog.typical_of_each_kind.first_where(it => words.kind_title(it.kind) == item)
  first = match typical {
    some(model) => try trail.now.start_like(model, catalog.models)
    none => trail.now.surprises(catalog.models).first_where(it => it.name == shown_model(tab))
      else panic("it isn't another model that meets the limits")
  }

  trail.restarted_at(first, catalog.models)
}
