// The models that a person has been through, and the ones that are still in the running.
import ./laptop { Feature, Laptop }
import ./requests { Request }

// `request` is what led to this model, and `held` is what may not get worse on leaving it.
pub data Stop { model: Laptop, request: Request, held: List<Feature> }

// Whether a model is at least as good as this stop's on every feature that's held.
pub fn Stop.allows(self, other: Laptop) -> Bool {
  claim result == not any feature: Feature { @held.has(feature) and @model.beats(other, feature) }

  @held.all(feature => not @model.beats(other, feature))
}

// The person is at `stops[position]`. Any later stops are those that they've stepped back from,
// which are kept until they do something new.
pub type Trail { pub readonly stops: List<Stop>, pub readonly position: Int }
  where 0 <= position < stops.size
  // Each step gave what was asked for.
  claim every i in 1..@stops.size {
    @stops[i].request.is_met(@stops[i - 1].model, @stops[i].model)
  }
  // No step made a held feature worse.
  claim every i in 1..@stops.size { @stops[i - 1].allows(@stops[i].model) }
  // The trail never goes in a circle.
  claim every later in 0..@stops.size {
    every earlier in 0..later { @stops[earlier].model != @stops[later].model }
  }

pub fn Trail.new(first: Laptop) -> Trail {
  claim result.stops.size == 1 and result.here().model == first and result.here().held.is_empty()

  Trail { stops: [Stop { model: first, request: :model(first.id), held: [] }], position: 0 }
}

pub fn Trail.here(self) -> Stop { @stops[@position] }

// The stops from the first to the present one.
pub fn Trail.walked(self) -> [Stop] {
  claim result == @stops[..@position] + [@here()]

  @stops[..@position + 1]
}

pub fn Trail.has_visited(self, model: Laptop) -> Bool {
  claim result == any i in 0..=@position { @stops[i].model == model }

  @walked().any(stop => stop.model == model)
}

// Whether the stops that were ahead on an earlier trail are still here, just as they were. Counting
// them won't do, since a request puts a new stop in place of the first.
pub fn Trail.keeps_stops_ahead(self, earlier: Trail) -> Bool {
  (next, end) = (earlier.position + 1, earlier.stops.size)
  end <= @stops.size and @stops[next..end] == earlier.stops[next..]
}

// The models that are still in the running.
pub fn Trail.candidates(self, catalog: [Laptop]) -> List<Laptop> {
  claim every model: Laptop {
    result.has(model) == (catalog.has(model) and @here().allows(model) and not @has_visited(model))
  }

  // They're in the catalog's order, which settles ties, and none is counted twice.
  claim result == catalog.filter(model => @here().allows(model) and not @has_visited(model))

  @here().candidates(@walked(), catalog)
}

// This can't see the stops ahead, which is why stepping back restores the candidates.
fn Stop.candidates(self, walked: [Stop], catalog: [Laptop]) -> List<Laptop> {
  catalog.filter(model => @allows(model) and walked.all(stop => stop.model != model))
}

// Moves to the most similar candidate that meets the request. Returns false if there's none.
fn Trail.ask(edit self, request: Request, catalog: [Laptop]) -> Bool {
  spec before = old self
  spec answer = request.closest(before.here().model, before.candidates(catalog))
  claim result == (answer is not none)
  claim if not result { identical(self, before) }
  claim if answer is some(model) {
    @position == before.position + 1
      and @stops == before.walked() + [Stop { model, request, held: before.here().held }]
  }

  here = @here()
  model = request.closest(here.model, @candidates(catalog)) else return false
  self = Trail {
    stops: @walked() + [Stop { model, request, held: here.held }],
    position: @position + 1,
  }

  true
}

// Holds a feature from here on, or lets it go if it's held.
fn Trail.toggle_hold(edit self, feature: Feature) {
  spec before = old self
  claim every other: Feature {
    @here().held.has(other) == (before.here().held.has(other) != (other == feature))
  }

  claim @position == before.position and @here().model == before.here().model
  claim @stops[..@position] == before.stops[..@position]

  here = @here()
  held = Feature.all.filter(other => here.held.has(other) != (other == feature))
  self = Trail { stops: @stops[..@position] + [Stop { ..here, held }], position: @position }
}

// Steps back or forward to another stop. Returns false if there's no such stop.
fn Trail.step_to(edit self, position: Int) -> Bool {
  claim result == (0 <= position < @stops.size)
  claim @position == if result { position } else { old @position }
  claim @stops == old @stops

  if not (0 <= position < @stops.size) { return false }
  @position = position
  true
}

// Everything that a person can do to a trail.
pub type Move = ask(Request) | toggle_hold(Feature) | step_to(position: Int)

// Returns false, and changes nothing, if the move can't be made. Other files have no other way to
// change a trail, so the claims here say all that each move does.
pub fn Trail.make(edit self, move: Move, catalog: [Laptop]) -> Bool {
  spec before = old self
  spec left = before.here()
  claim result or identical(self, before)

  // A request leads to the model that its offer names, and carries the holds on. The stops behind
  // stay as they were, and those ahead are dropped.
  claim if move is :ask(request) {
    match request.offer(left.model, before.candidates(catalog)) {
      none => not result
      some(offer) => result
        and @position == before.position + 1
        and @stops == before.walked() + [Stop { model: offer.model, request, held: left.held }]
    }
  }

  // Changing one hold leaves the others alone, and the model and the stops behind too. Those ahead
  // are dropped.
  claim if move is :toggle_hold(feature) {
    result
      and @position == before.position
      and @stops == before.stops[..@position] + [Stop { ..left, held: @here().held }]
      and every other: Feature {
        @here().held.has(other) == (left.held.has(other) != (other == feature))
      }
  }

  // Any stop can be stepped to, and that changes none of them.
  claim if move is :step_to(position) {
    result == (0 <= position < before.stops.size)
      and @stops == before.stops
      and if result { @position == position }
  }

  match move {
    :ask(request) => @ask(request, catalog)
    :step_to(position) => @step_to(position)
    :toggle_hold(feature) => {
      @toggle_hold(feature)
      true
    }
  }
}
