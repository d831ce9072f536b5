// What the Start over menu does.
import widgets/toasts
import ../catalog
import ../laptop { Laptop }
import ../limits { Limits }
import ../session
import ../starts
import ../trail { Trail }
import ../words

pub fn start_with_kind(typical: Laptop) {
  claim never uses session.replace_trail except [start_over]
  claim before start_over(first) {
    first == starts.of_kind(typical, (old session.trail).here().limits, catalog.models)
  }

  claim (start_over called)
    == (starts.of_kind(typical, (old session.trail).here().limits, catalog.models) is not none)

  match starts.of_kind(typical, session.trail.here().limits, catalog.models) {
    some(first) => start_over(first)
    none => toasts.show(words.no_start_of_kind(typical.kind), kind: :warning)
  }
}

pub fn start_with_surprise() {
  spec left = (old session.trail).here()
  claim never uses session.replace_trail except [start_over]
  claim before start_over(first) { first != left.model and left.limits.are_met(first) }
  claim (start_over called)
    == any other in catalog.models { other != left.model and left.limits.are_met(other) }

  stop = session.trail.here()
  others = starts.surprises(stop.model, stop.limits, catalog.models)
  if others.is_empty() {
    toasts.show(words.no_surprise(), kind: :warning)
  } else {
    start_over(others[Random.below(others.size)])
  }
}

fn start_over(first: Laptop) {
  claim session.replace_trail.calls.size == 1
  claim before session.replace_trail(next, _) {
    next.stops.size == 1 and next.here().model == first and next.here().held.is_empty()
  }

  // The harm: a limit of the stop that's left is dropped or changed, or the model is past it.
  claim before session.replace_trail(next, _) {
    next.here().limits == (old session.trail).here().limits
      and (old session.trail).here().limits.are_met(first)
  }

  next = session.trail.restarted_at(first)
  session.replace_trail(next, words.cleared(next.here().limits))
}

pub fn clear_everything() {
  claim session.replace_trail.calls.size == 1
  claim before session.replace_trail(next, _) { next == Trail(catalog.most_typical) }

  session.replace_trail(Trail(catalog.most_typical), words.cleared(Limits()))
}
