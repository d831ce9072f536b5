// The brief's three promises, and those about limits, proved for every catalog and every trail.
// They're about `Trail.make`, which is what the page calls. It calls nothing here.
import ./dead_ends
import ./laptop { Feature, Laptop }
import ./limits { Bound, Limit }
import ./requests { Request, Tradeoff, makes_trade }
import ./trail { Move, Stop, Trail }

// Asking for lighter gives a strictly lighter model, or says that no candidate is lighter, and
// likewise for every other feature.
pub fn asking_improves(edit trail: Trail, feature: Feature, catalog: [Laptop]) -> Bool {
  spec before = old trail
  spec current = before.here().model
  claim result == before.candidates(catalog).any(other => other.beats(current, feature))
  claim if result {
    catalog.has(trail.here().model) and trail.here().model.beats(current, feature)
  }

  claim if not result { identical(trail, before) }

  trail.make(:ask(:better(feature)), catalog)
}

// Asking for a trade gives a model with all of its gains and its loss, or says that no candidate
// has them.
pub fn trading_delivers(edit trail: Trail, tradeoff: Tradeoff, catalog: [Laptop]) -> Bool {
  spec before = old trail
  spec current = before.here().model
  claim result == before.candidates(catalog).any(other => makes_trade(tradeoff, current, other))
  claim if result {
    catalog.has(trail.here().model) and makes_trade(tradeoff, current, trail.here().model)
  }

  claim if not result { identical(trail, before) }

  trail.make(:ask(:trade(tradeoff)), catalog)
}

// Picking a model goes to that one, or says that it isn't a candidate.
pub fn picking_arrives(edit trail: Trail, id: Int, catalog: [Laptop]) -> Bool {
  spec before = old trail
  claim result == before.candidates(catalog).any(other => other.id == id)
  claim if result {
    catalog.has(trail.here().model) and trail.here().model.id == id
  }

  claim if not result { identical(trail, before) }

  trail.make(:ask(:model(id)), catalog)
}

// However many steps a feature is held for, it's no worse at the end than at the start.
pub proof fn held_never_worsens(trail: Trail, feature: Feature, from: Int, to: Int) {
  require 0 <= from <= to < trail.stops.size
  require every i in from..to { trail.stops[i].held.has(feature) }
  claim not trail.stops[from].model.beats(trail.stops[to].model, feature)

  if from < to { held_never_worsens(trail, feature, from, to - 1) }
}

// The harm that a hold is there to prevent: whatever a person asks for, and whatever else they
// hold, limit or let go, the feature stays held and is no worse than when they began.
pub fn holding_protects(edit trail: Trail, feature: Feature, moves: [Move], catalog: [Laptop]) {
  require trail.here().held.has(feature)
  spec first = old trail.here().model
  claim trail.here().held.has(feature) and not first.beats(trail.here().model, feature)

  for move in moves {
    if move is :step_to(_) or move == :toggle_hold(feature) { break }
    if move is :take_way_out(way) and way.bound.goes_with_hold(feature) { break }
    _ = trail.make(move, catalog)
  }
}

// A person leaves a stop by a request, and makes any moves further along the trail. When they step
// back, the model, holds, limits and candidates are exactly as they left them.
pub fn stepping_back_restores(
  edit trail: Trail,
  request: Request,
  moves: [Move],
  catalog: [Laptop],
) {
  spec before = old trail
  claim trail.here() == before.here()
  claim trail.candidates(catalog) == before.candidates(catalog)

  home = trail.position
  if not trail.make(:ask(request), catalog) { return }
  for move in moves {
    invariant home < trail.position and trail.stops[..home + 1] == before.walked()

    if move is :step_to(position) and position <= home { break }
    _ = trail.make(move, catalog)
  }

  _ = trail.make(:step_to(home), catalog)
}

// The same goes for leaving by Forward or Back, and for passing the stop in either direction. Only
// doing something new at an earlier stop, or changing a hold or a limit at this one, ends that.
pub fn wandering_restores(edit trail: Trail, moves: [Move], catalog: [Laptop]) {
  spec before = old trail
  claim trail.here() == before.here()
  claim trail.candidates(catalog) == before.candidates(catalog)

  home = trail.position
  for move in moves {
    invariant home < trail.stops.size and trail.stops[..home + 1] == before.walked()

    if move is not :step_to(_) and trail.position < home { break }
    if move is :toggle_hold(_) | :set_limit(_, _) | :take_way_out(_) and trail.position == home {
      break
    }

    _ = trail.make(move, catalog)
  }

  _ = trail.make(:step_to(home), catalog)
}

// However a trail was reached, the model shown and every candidate meet each of the stop's limits.
pub proof fn limits_are_met(trail: Trail, limit: Limit, catalog: [Laptop]) {
  require trail.here().limits.figure(limit.bound) == limit.figure
  claim limit.is_met(trail.here().model)
  claim every model in trail.candidates(catalog) { limit.is_met(model) }
}

// The harm that a budget is there to prevent: whatever a person asks for, holds or lets go, and
// whichever other limits they change, it stays as they set it and they're shown nothing over it.
pub fn limiting_protects(edit trail: Trail, limit: Limit, moves: [Move], catalog: [Laptop]) {
  require trail.here().limits.figure(limit.bound) == limit.figure
  claim trail.here().limits.figure(limit.bound) == limit.figure
  claim limit.is_met(trail.here().model)

  for move in moves {
    if move is :step_to(_) { break }
    if move is :set_limit(bound, _) and bound == limit.bound { break }
    if move is :take_way_out(other) | :ask(:within(other)) and other.bound == limit.bound { break }
    _ = trail.make(move, catalog)
  }
}

// A limit is accepted just when it's no tighter than the figure that a refusal gives. It makes no
// held feature worse.
pub fn limiting_is_fair(edit trail: Trail, limit: Limit, catalog: [Laptop]) -> Bool {
  spec before = old trail
  claim result == limit.allows(before.tightest(limit.bound, catalog))
  claim result == (trail.here().limits.figure(limit.bound) == limit.figure)
  claim trail.here().held == before.here().held
  claim every held in before.here().held { not before.here().model.beats(trail.here().model, held) }

  trail.make(:set_limit(limit.bound, limit.figure), catalog)
}

// After a way out its request has an answer. No answer is nearer than its figure, so a nearer
// figure would have ruled them all out.
pub fn way_out_opens(edit trail: Trail, feature: Feature, way: Limit, catalog: [Laptop]) -> Bool {
  require dead_ends.ways_out(trail, feature, catalog).has(way)
  spec shown = old trail.here().model
  claim result and trail.here().model == shown
  claim any model in trail.candidates(catalog) { model.beats(shown, feature) }
  claim every model in trail.candidates(catalog) {
    if model.beats(shown, feature) { not dead_ends.is_nearer(model, way) }
  }

  // The harm: what's meant to make room takes a model out of the running.
  claim every model in (old trail).candidates(catalog) { trail.candidates(catalog).has(model) }

  spec before = trail
  is_made = trail.make(:take_way_out(way), catalog)
  prove is_made
  prove every model: Laptop { trail.has_visited(model) == before.has_visited(model) }
  prove every model: Laptop { is_let_in_rightly(model, way, before.here(), trail.here()) }
  is_made
}

// A way out lets in every model with its figure that nothing else rules out, and none that
// something else does. It rules out none that was allowed.
spec fn is_let_in_rightly(model: Laptop, way: Limit, earlier: Stop, later: Stop) -> Bool {
  is_clear = every other: Bound { other == way.bound or not earlier.blocks(other, model) }
  (if is_clear and way.is_met(model) { later.allows(model) })
    and (if later.allows(model) { is_clear })
    and (if earlier.allows(model) { later.allows(model) })
    and earlier.allows(model) == (is_clear and not earlier.blocks(way.bound, model))
}
