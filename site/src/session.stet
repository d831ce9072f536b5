// The page's state, which is one trail and what follows from it.
import browser
import router
import widgets/toasts
import ./catalog
import ./laptop { Laptop }
import ./limits { Bound, Limits }
import ./links
import ./lost { Lost, is_limit_lost, is_lost_between }
import ./starts
import ./trail { Move, Trail }
import ./words

data Undo { earlier: Trail, notice: Text }

pub var trail = linked_trail() else Trail(catalog.most_typical)
var undos_to_show = List<Undo>()

pub live here = @trail.here()
pub live current = @here.model
pub live previous = @trail.stops.get(@trail.position - 1)?.model
pub live candidates = @trail.candidates(catalog.models)

fn linked_trail() -> Trail? { links.read(try router.query("trail"), catalog.models) }

task report_damaged_link {
  if router.query("trail") is not none and linked_trail() is none {
    toasts.show(words.damaged_link, kind: :warning)
  }
}

fn update_address() {
  claim router.replace called

  router.replace("?trail={links.write(@trail)}")
}

// The address that the page was opened at may be a damaged one, so this writes it afresh.
pub fn link_to_share() -> Text {
  update_address()
  "{window.origin}{router.url}"
}

pub fn make(move: Move) {
  // It makes just the move that it's given, on the trail that's shown, and the address follows.
  claim Trail.make.calls.size == 1
  claim before Trail.make(moved, made, _) { moved == old @trail and made == move }
  claim after Trail.make(_, _, _) returned true { update_address called }

  // Undo is offered just when a stop ahead isn't left as it was, and has the whole earlier trail.
  claim after Trail.make(moved, _, _) returned _ {
    (offer_undo called) == any i in old @trail.position + 1..old @trail.stops.size {
      moved.stops.get(i) != (old @trail).stops[i]
    }
  }

  claim before offer_undo(kept, _) { kept == old @trail }

  // The harm: a model goes from the trail with no way back.
  claim after Trail.make(moved, _, _) returned _ {
    offer_undo called
      or every i, stop in old @trail.stops { moved.stops.get(i)?.model == stop.model }
  }

  // A hold goes only if the person lets it go, or is told.
  claim after Trail.make(moved, _, _) returned _ {
    (words.holds_lost called) == any feature in (old @trail).here().held {
      not moved.here().held.has(feature)
        and move != :toggle_hold(feature)
        and not (move is :allow(way) and way.bound.goes_with_hold(feature))
    }
  }

  // Likewise, a limit goes or loosens only if the person changes it, or is told.
  claim after Trail.make(moved, _, _) returned _ {
    (words.limits_lost called) == any bound: Bound {
      is_limit_lost(bound, (old @trail).here(), moved.here())
        and not (move is :set_limit(changed, _) and changed == bound)
        and not (move is :allow(way) and way.bound == bound)
    }
  }

  // A notice that's worded is shown.
  claim after words.holds_lost(_, _) returned notice { toasts.show(notice) called }
  claim after words.limits_lost(_, _) returned notice { toasts.show(notice) called }

  // A proof forgets what a var holds between reads, so the trail is changed through one name.
  earlier = @trail
  edit later = @trail
  if not later.make(move, catalog.models) { return }
  if not later.keeps_stops_ahead(earlier) { offer_undo(earlier, words.stops_ahead_cleared) }
  if move is :step_to(position) {
    lost = Lost.between(earlier.here(), later.here())
    if not lost.holds.is_empty() { toasts.show(words.holds_lost(position, lost)) }
    if not lost.limits.is_empty() { toasts.show(words.limits_lost(position, lost)) }
  }

  update_address()
}

pub fn step_by(stops: Int) {
  claim make.calls.size == 1
  claim before make(made) {
    made is :step_to(position) and position == old @trail.position + stops
  }

  make(:step_to(@trail.position + stops))
}

// This is for controls that are far enough down the page for the model to be out of sight.
pub fn make_and_show(move: Move) {
  claim make.calls.size == 1
  claim before make(made) { made == move }

  make(move)
  Window.focus("current")
  Window.scroll_to("top")
}

pub fn start_with_kind(typical: Laptop) {
  claim never uses replace_trail except [start_over]
  claim before start_over(first) {
    first == starts.of_kind(typical, (old @trail).here().limits, catalog.models)
  }

  claim (start_over called)
    == (starts.of_kind(typical, (old @trail).here().limits, catalog.models) is not none)

  match starts.of_kind(typical, @trail.here().limits, catalog.models) {
    some(first) => start_over(first)
    none => toasts.show(words.no_start_of_kind(typical.kind), kind: :warning)
  }
}

pub fn start_with_surprise() {
  spec left = (old @trail).here()
  claim never uses replace_trail except [start_over]
  claim before start_over(first) { first != left.model and left.limits.are_met(first) }
  claim (start_over called)
    == any other in catalog.models { other != left.model and left.limits.are_met(other) }

  stop = @trail.here()
  others = starts.surprises(stop.model, stop.limits, catalog.models)
  if others.is_empty() {
    toasts.show(words.no_surprise(), kind: :warning)
  } else {
    start_over(others[Random.below(others.size)])
  }
}

fn start_over(first: Laptop) {
  claim replace_trail.calls.size == 1
  claim before replace_trail(next, _) {
    next.stops.size == 1 and next.here().model == first and next.here().held.is_empty()
  }

  // The harm: a limit of the stop that's left is dropped or changed, or the model is past it.
  claim before replace_trail(next, _) {
    next.here().limits == (old @trail).here().limits and (old @trail).here().limits.are_met(first)
  }

  next = @trail.restarted_at(first)
  replace_trail(next, words.cleared(next.here().limits))
}

pub fn clear_everything() {
  claim replace_trail.calls.size == 1
  claim before replace_trail(next, _) { next == Trail(catalog.most_typical) }

  replace_trail(Trail(catalog.most_typical), words.cleared(Limits()))
}

fn replace_trail(take next: Trail, notice: Str) {
  claim (offer_undo called)
    == (old @trail.stops.size > 1
      or not (old @trail).here().held.is_empty()
      or any bound: Bound { (old @trail).here().limits.figure(bound) is not none })
  claim before offer_undo(kept, shown) { kept == old @trail and shown == notice }

  // The address is rewritten, and by then the page has just the trail that it was given.
  claim update_address called
  claim before update_address() { @trail == next }

  earlier = replace(edit @trail, next)
  update_address()
  is_bare = earlier.here().held.is_empty() and earlier.here().limits.is_empty()
  if earlier.stops.size > 1 or not is_bare { offer_undo(earlier, notice) }
}

// A task shows the offer. If `make` started `show_undo` itself, other moves could be made while
// that waits, and the prover would refuse to say which calls were its own.
fn offer_undo(earlier: Trail, notice: Str) { @undos_to_show.push(Undo { earlier, notice }) }

task show_undos {
  loop {
    await until not @undos_to_show.is_empty()
    show_undo(@undos_to_show.remove(0))
  }
}

// The person may have gone on since, so undoing can be undone too.
action show_undo(undo: Undo) {
  overlap if running

  if await toasts.show_with_button(undo.notice, "Undo") { bring_back(undo.earlier) }
}

fn bring_back(earlier: Trail) {
  spec from = (old @trail).here()
  claim replace_trail.calls.size == 1
  claim before replace_trail(next, notice) {
    next == earlier and any words.undone(_) returned worded { worded == notice }
  }

  // The notice is worded from just the holds that go, and the limits that go or loosen.
  claim before words.undone(lost) { is_lost_between(lost, from, earlier.here()) }

  // The harm: a hold or a limit is lost, and there's no notice to name it.
  claim offer_undo called
    or (from.held.is_empty() and every bound: Bound { from.limits.figure(bound) is none })
  claim before offer_undo(_, notice) {
    any words.undone(_) returned worded { worded == notice }
  }

  replace_trail(earlier, words.undone(Lost.between(@trail.here(), earlier.here())))
}
