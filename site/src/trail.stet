// The models that a person has been through, and the ones that are still in the running.
//
// The claims on `Trail.make` say what each move does. The private functions that carry the moves
// out need none, since the prover reads their code. The claims on the public helpers stay because
// other claims are stated with those helpers, and would be true of any slip in one.
import ./laptop { Feature, Laptop }
import ./limits { Bound, Limit, Limits }
import ./requests { Request }

// `request` is what led to this model, and `held` is what may not get worse on leaving it. The
// model meets the `limits`, and so must any that's asked for from here.
pub data Stop { model: Laptop, request: Request, held: List<Feature>, limits: Limits }

// Whether a model is at least as good as this stop's on every feature that's held.
pub fn Stop.holds_allow(self, other: Laptop) -> Bool {
  claim result == not any feature: Feature { @held.has(feature) and @model.beats(other, feature) }

  @held.all(feature => not @model.beats(other, feature))
}

pub fn Stop.allows(self, other: Laptop) -> Bool {
  claim result == every bound: Bound { not @blocks(bound, other) }

  @holds_allow(other) and @limits.are_met(other)
}

// Whether a model is ruled out by this bound's limit, or by the hold that goes with it.
pub fn Stop.blocks(self, bound: Bound, other: Laptop) -> Bool {
  @limits.is_broken(bound, other)
    or @held.any(feature => bound.goes_with_hold(feature) and @model.beats(other, feature))
}

// The stop that a request leads to.
pub fn Stop.next(self, model: Laptop, request: Request) -> Stop {
  claim result.model == model and result.request == request and result.held == @held

  // Limits are carried on unchanged, apart from one that's being asked for.
  claim every bound: Bound {
    result.limits.figure(bound) == match request {
      :within(limit) if limit.bound == bound => some(limit.figure)
      else => @limits.figure(bound)
    }
  }

  var stop = Stop { ..copy self, model, request }
  if request is :within(limit) { stop.limits = @limits.changed(limit.bound, limit.figure) }
  stop
}

// The person is at `stops[position]`. Any later stops are those that they've stepped back from,
// which are kept until they do something new.
pub type Trail { pub readonly stops: List<Stop>, pub readonly position: Int }
  where 0 <= position < stops.size
  // Each step gave what was asked for.
  claim every i in 1..@stops.size {
    @stops[i].request.is_met(@stops[i - 1].model, @stops[i].model)
  }
  // Each model meets all of its stop's limits.
  claim every stop in @stops { stop.limits.are_met(stop.model) }
  // No step made a held feature worse, or went past a limit.
  claim every i in 1..@stops.size { @stops[i - 1].allows(@stops[i].model) }
  // The trail never goes in a circle.
  claim every later in 0..@stops.size {
    every earlier in 0..later { @stops[earlier].model != @stops[later].model }
  }

pub fn Trail.new(first: Laptop) -> Trail {
  claim result.stops.size == 1 and result.here().model == first and result.here().held.is_empty()
  claim every bound: Bound { result.here().limits.figure(bound) is none }

  stop = Stop { model: first, request: :model(first.id), held: [], limits: Limits() }
  Trail { stops: [stop], position: 0 }
}

// Returns a new trail that has the present stop's limits, and nothing else of this one's.
pub fn Trail.restarted_at(self, first: Laptop) -> Trail {
  require @here().limits.are_met(first)
  claim result.stops.size == 1 and result.here().model == first and result.here().held.is_empty()
  claim result.here().limits == @here().limits

  Trail { stops: [Stop { ..Trail(first).here(), limits: @here().limits }], position: 0 }
}

pub fn Trail.here(self) -> Stop { @stops[@position] }

// The stops from the first to the present one.
pub fn Trail.walked(self) -> [Stop] {
  claim result == @stops[..@position] + [@here()]

  @stops[..@position + 1]
}

pub fn Trail.has_visited(self, model: Laptop) -> Bool {
  claim result == any i in 0..=@position { @stops[i].model == model }

  @walked().any(stop => stop.model == model)
}

// Whether the stops that were ahead on an earlier trail are still here, just as they were. Counting
// them won't do, since a request puts a new stop in place of the first.
pub fn Trail.keeps_stops_ahead(self, earlier: Trail) -> Bool {
  (next, end) = (earlier.position + 1, earlier.stops.size)
  end <= @stops.size and @stops[next..end] == earlier.stops[next..]
}

// The models that are still in the running.
pub fn Trail.candidates(self, catalog: [Laptop]) -> List<Laptop> {
  claim every model: Laptop {
    result.has(model) == (catalog.has(model) and @here().allows(model) and not @has_visited(model))
  }

  // They're in the catalog's order, which settles ties, and none is counted twice.
  claim result == catalog.filter(model => @here().allows(model) and not @has_visited(model))

  @here().candidates(@walked(), catalog)
}

// This can't see the stops ahead, which is why stepping back restores the candidates.
fn Stop.candidates(self, walked: [Stop], catalog: [Laptop]) -> List<Laptop> {
  catalog.filter(model => @allows(model) and walked.all(stop => stop.model != model))
}

// Moves to the most similar candidate that meets the request. Returns false if there's none.
fn Trail.ask(edit self, request: Request, catalog: [Laptop]) -> Bool {
  here = @here()
  model = request.closest(here.model, @candidates(catalog)) else return false
  self = Trail { stops: @walked() + [here.next(model, request)], position: @position + 1 }
  true
}

// Gives the present stop other holds or limits, and drops the stops ahead.
fn Trail.replace_stop(edit self, take stop: Stop) {
  // These are what it takes to keep Trail's own claims.
  proved require stop.model == @here().model and stop.request == @here().request
  proved require stop.limits.are_met(stop.model)

  self = Trail { stops: @stops[..@position] + [stop], position: @position }
}

// Holds a feature from here on, or lets it go if it's held.
fn Trail.toggle_hold(edit self, feature: Feature) {
  here = @here()
  held = Feature.all.filter(other => here.held.has(other) != (other == feature))
  @replace_stop(Stop { ..here, held })
}

// Sets a limit, or removes it if `figure` is none. Returns false if neither the model nor any
// candidate meets it.
fn Trail.set_limit(edit self, bound: Bound, figure: Int?, catalog: [Laptop]) -> Bool {
  here = @here()
  if here.limits.figure(bound) == figure { return true }
  stop = Stop { ..here, limits: here.limits.changed(bound, figure) }
  if stop.limits.get(bound) is some(limit) and not limit.is_met(here.model) {
    return @ask(:within(limit), catalog)
  }

  @replace_stop(stop)
  true
}

// Takes a way out of a dead end. Returns false if the model itself doesn't meet its figure.
fn Trail.take_way_out(edit self, way: Limit) -> Bool {
  var stop = @here()
  if not way.is_met(stop.model) { return false }
  stop.held = stop.held.filter(feature => not way.bound.goes_with_hold(feature))
  is_allowed = stop.limits.get(way.bound) is some(limit) and limit.allows(way.figure)
  if not is_allowed { stop.limits = stop.limits.changed(way.bound, way.figure) }
  @replace_stop(stop)
  true
}

// The tightest figure that a limit could be set to.
pub fn Trail.tightest(self, bound: Bound, catalog: [Laptop]) -> Int {
  bound.tightest_met([@here().model] + @candidates(catalog)) else panic("the list isn't empty")
}

// Steps back or forward to another stop. Returns false if there's no such stop.
fn Trail.step_to(edit self, position: Int) -> Bool {
  if not (0 <= position < @stops.size) { return false }
  @position = position
  true
}

// Everything that a person can do to a trail.
pub type Move =
  | ask(Request)
  | toggle_hold(Feature)
  | set_limit(bound: Bound, figure: Int?)
  | take_way_out(way: Limit)
  | step_to(position: Int)

// Returns false, and changes nothing, if the move can't be made. Other files have no other way to
// change a trail, so the claims here say all that each move does.
pub fn Trail.make(edit self, move: Move, catalog: [Laptop]) -> Bool {
  spec before = old self
  spec left = before.here()
  claim result or identical(self, before)

  // A request leads to the model that its offer names, and carries the holds and limits on. The
  // stops behind stay as they were, and those ahead are dropped.
  claim if move is :ask(request) {
    match request.offer(left.model, before.candidates(catalog)) {
      none => not result
      some(offer) => result
        and @position == before.position + 1
        and @stops == before.walked() + [left.next(offer.model, request)]
    }
  }

  // Changing one hold leaves the others alone, and the model and the stops behind too. Those ahead
  // are dropped.
  claim if move is :toggle_hold(feature) {
    result
      and @position == before.position
      and @stops == before.stops[..@position] + [Stop { ..left, held: @here().held }]
      and every other: Feature {
        @here().held.has(other) == (left.held.has(other) != (other == feature))
      }
  }

  // Confirming what's already so changes nothing. A limit that the model doesn't meet leads to the
  // most similar candidate that does, and the stop that's left keeps its old limits. Any other
  // change of limit is made at this stop. Either way, the stops ahead are dropped.
  claim if move is :set_limit(bound, figure) {
    if figure == left.limits.figure(bound) {
      result and identical(self, before)
    } else if figure is some(amount) and not Limit { bound, figure: amount }.is_met(left.model) {
      request = Request.within(Limit { bound, figure: amount })
      match request.closest(left.model, before.candidates(catalog)) {
        none => not result
        some(model) => result
          and @position == before.position + 1
          and @stops == before.walked() + [left.next(model, request)]
      }
    } else {
      stop = Stop { ..left, limits: left.limits.changed(bound, figure) }
      result and @position == before.position and @stops == before.stops[..@position] + [stop]
    }
  }

  // A way out lets go of its own hold, and sets its own limit unless that already allows the
  // figure. The rest of the stop is left alone, and the stops ahead are dropped.
  claim if move is :take_way_out(way) { result == way.is_met(left.model) }
  claim if move is :take_way_out(way) and result {
    is_allowed = left.limits.get(way.bound) is some(limit) and limit.allows(way.figure)
    set = if is_allowed { left.limits } else { left.limits.changed(way.bound, way.figure) }
    @position == before.position
      and @stops == before.stops[..@position] + [Stop { ..left, held: @here().held, limits: set }]
      and every feature: Feature {
        @here().held.has(feature)
          == (left.held.has(feature) and not way.bound.goes_with_hold(feature))
      }
  }

  // Any stop can be stepped to, and that changes none of them.
  claim if move is :step_to(position) {
    result == (0 <= position < before.stops.size)
      and @stops == before.stops
      and if result { @position == position }
  }

  match move {
    :ask(request) => @ask(request, catalog)
    :set_limit(bound, figure) => @set_limit(bound, figure, catalog)
    :take_way_out(way) => @take_way_out(way)
    :step_to(position) => @step_to(position)
    :toggle_hold(feature) => {
      @toggle_hold(feature)
      true
    }
  }
}
