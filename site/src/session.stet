// The page's state, which is one trail and what follows from it. Only `make` and `replace_trail`
// change it.
import widgets/toasts
import ./catalog
import ./limits { Bound }
import ./lost { Lost, is_limit_lost }
import ./session/address { linked_trail, update_address }
import ./session/undo { offer_undo }
import ./trail { Move, Trail }
import ./words

pub var trail = linked_trail() else Trail(catalog.most_typical)

pub live here = @trail.here()
pub live current = @here.model
pub live previous = @trail.stops.get(@trail.position - 1)?.model
pub live candidates = @trail.candidates(catalog.models)

pub fn make(move: Move) {
  // It makes just the move that it's given, on the trail that's shown, and the address follows.
  claim Trail.make.calls.size == 1
  claim before Trail.make(moved, made, _) { moved == old @trail and made == move }
  claim after Trail.make(moved, _, _) returned true { update_address(moved) called }

  // Undo is offered just when a stop ahead isn't left as it was, and has the whole earlier trail.
  claim after Trail.make(moved, _, _) returned _ {
    (offer_undo called) == any i in old @trail.position + 1..old @trail.stops.size {
      moved.stops.get(i) != (old @trail).stops[i]
    }
  }

  claim before offer_undo(kept, _) { kept == old @trail }

  // The harm: a model goes from the trail with no way back.
  claim after Trail.make(moved, _, _) returned _ {
    offer_undo called
      or every i, stop in old @trail.stops { moved.stops.get(i)?.model == stop.model }
  }

  // A hold goes only if the person lets it go, or is told.
  claim after Trail.make(moved, _, _) returned _ {
    (words.holds_lost called) == any feature in (old @trail).here().held {
      not moved.here().held.has(feature)
        and move != :toggle_hold(feature)
        and not (move is :take_way_out(way) and way.bound.goes_with_hold(feature))
    }
  }

  // Likewise, a limit goes or loosens only if the person changes it, or is told.
  claim after Trail.make(moved, _, _) returned _ {
    (words.limits_lost called) == any bound: Bound {
      is_limit_lost(bound, (old @trail).here(), moved.here())
        and not (move is :set_limit(changed, _) and changed == bound)
        and not (move is :take_way_out(way) and way.bound == bound)
    }
  }

  // A notice that's worded is shown.
  claim after words.holds_lost(_, _) returned notice { toasts.show(notice) called }
  claim after words.limits_lost(_, _) returned notice { toasts.show(notice) called }

  // A proof forgets what a var holds between reads, so the trail is changed through one name.
  earlier = @trail
  edit later = @trail
  if not later.make(move, catalog.models) { return }
  if not later.keeps_stops_ahead(earlier) { offer_undo(earlier, words.stops_ahead_cleared) }
  if move is :step_to(position) {
    lost = Lost.between(earlier.here(), later.here())
    if not lost.holds.is_empty() { toasts.show(words.holds_lost(position, lost)) }
    if not lost.limits.is_empty() { toasts.show(words.limits_lost(position, lost)) }
  }

  update_address(later)
}

pub fn step_by(stops: Int) {
  claim make.calls.size == 1
  claim before make(made) {
    made is :step_to(position) and position == old @trail.position + stops
  }

  make(:step_to(@trail.position + stops))
}

// This is for controls that are far enough down the page for the model to be out of sight.
pub fn make_and_show(move: Move) {
  claim make.calls.size == 1
  claim before make(made) { made == move }

  make(move)
  Window.focus("current")
  Window.scroll_to("top")
}

// Starting over, Clear everything and Undo all come through here.
pub fn replace_trail(take next: Trail, notice: Str) {
  claim (offer_undo called)
    == (old @trail.stops.size > 1
      or not (old @trail).here().held.is_empty()
      or any bound: Bound { (old @trail).here().limits.figure(bound) is not none })
  claim before offer_undo(kept, shown) { kept == old @trail and shown == notice }

  // The address is rewritten, and by then the page has just the trail that it was given.
  claim update_address called
  claim before update_address(written) { @trail == next and written == next }

  earlier = replace(edit @trail, next)
  update_address(@trail)
  is_bare = earlier.here().held.is_empty() and earlier.here().limits.is_empty()
  if earlier.stops.size > 1 or not is_bare { offer_undo(earlier, notice) }
}
