// A slow, plain version of the trail, to compare the real one with. It's written from README.md,
// and has to call none of the real code's functions, or a mistake in one would be in both.
import ./laptop { Feature, Laptop }
import ./limits { Bound, Limit }
import ./requests { Request, Tradeoff }
import ./tradeoffs { Card }
import ./trail { Move }

// A higher score is better.
pub fn score(model: Laptop, feature: Feature) -> Int {
  scores = [
    -model.dollars,
    -model.grams,
    model.battery_minutes,
    model.screen_tenths,
    model.speed_points,
    model.memory_gb,
    model.storage_gb,
  ]
  scores[Int(feature)]
}

pub fn unlikeness(a: Laptop, b: Laptop) -> Int {
  var total = 0
  for i, weight in [5, 7, 5, 20, 5, 2, 1] {
    (x, y) = (score(a, Feature.all[i]), score(b, Feature.all[i]))
    thousandths = (x - y) * 1000 / (x + y)
    total += weight * weight * thousandths * thousandths
  }

  total
}

// How far a model is on the right side of a limit.
pub fn room(model: Laptop, bound: Bound, figure: Int) -> Int {
  match bound {
    :most_price => figure - model.dollars
    :most_weight => figure - model.grams
    :least_battery => model.battery_minutes - figure
    :least_screen => model.screen_tenths - figure
    :most_screen => figure - model.screen_tenths
    :least_speed => model.speed_points - figure
    :least_memory => model.memory_gb - figure
    :least_storage => model.storage_gb - figure
  }
}

// Each stop saves a whole list of the models that haven't been seen.
pub data Snapshot {
  model: Laptop,
  request: Request,
  held: Set<Feature>,
  limits: Map<Bound, Int> = Map(),
  unseen: List<Laptop>,
}

pub fn Snapshot.rise(self, other: Laptop, feature: Feature) -> Int {
  score(other, feature) - score(@model, feature)
}

pub fn Snapshot.holds(self) -> List<Feature> { Feature.all.filter(feature => @held.has(feature)) }

pub fn Snapshot.breaks_hold(self, other: Laptop) -> Bool {
  @holds().any(feature => @rise(other, feature) < 0)
}

pub fn Snapshot.breaks_limit(self, other: Laptop) -> Bool {
  @limits.any((bound, figure) => room(other, bound, figure) < 0)
}

pub fn Snapshot.candidates(self) -> List<Laptop> {
  var left = copy @unseen
  for feature in @held { left.retain(other => @rise(other, feature) >= 0) }
  for bound, figure in @limits { left.retain(other => room(other, bound, figure) >= 0) }
  left
}

pub fn Snapshot.nearest_first(self) -> List<Laptop> {
  @candidates().sorted_by(other => unlikeness(@model, other))
}

pub fn Snapshot.matches(self, request: Request) -> List<Laptop> {
  var left = @candidates()
  match request {
    :better(feature) => left.retain(other => @rise(other, feature) > 0)
    :model(id) => left.retain(other => other.id == id)
    :within(limit) => left.retain(other => room(other, limit.bound, limit.figure) >= 0)
    :trade(tradeoff) => {
      for gain in tradeoff.gains { left.retain(other => @rise(other, gain) > 0) }
      left.retain(other => @rise(other, tradeoff.loss) < 0)
    }
  }

  left
}

pub fn Snapshot.answer(self, request: Request) -> Laptop? {
  var best: Laptop? = none, least = Int.max_value()
  for other in @matches(request) {
    gap = unlikeness(@model, other)
    if gap < least { (best, least) = (other, gap) }
  }

  best
}

fn Snapshot.let_go_for(edit self, bound: Bound) {
  if bound != :most_screen { _ = @held.swap_remove(bound.feature) }
}

// Tries doing without each limit and its hold in turn.
pub fn Snapshot.ways_out(self, feature: Feature) -> List<Limit> {
  var ways = List<Limit>()
  if not @matches(:better(feature)).is_empty() { return ways }
  for bound in Bound.all {
    var without = copy self
    without.let_go_for(bound)
    _ = without.limits.swap_remove(bound)
    nearest = without.matches(:better(feature)).max_by(it => room(it, bound, 0)) else continue
    ways.push(Limit { bound, figure: score(nearest, bound.feature).abs() })
  }

  ways
}

pub fn Snapshot.cards(self) -> List<Card> {
  candidates = @candidates()
  var found = List<(Card, Int)>()
  for loss in Feature.all {
    losers = candidates.count(other => @rise(other, loss) < 0)
    for i, first in Feature.all {
      with_first = candidates.filter(other => @rise(other, first) > 0)
      for second in Feature.all[i..] {
        gainers = with_first.filter(other => @rise(other, second) > 0)
        payers = gainers.count(other => @rise(other, loss) < 0)
        if payers < 2 or payers < gainers.size - payers { continue }
        tradeoff = Tradeoff { gains: Feature.all.filter(it => it == first or it == second), loss }
        beyond_chance = payers * candidates.size - gainers.size * losers
        found.push((Card { tradeoff, gainers: gainers.size, payers }, beyond_chance))
      }
    }
  }

  var cards = List<Card>()
  while cards.size < 4 {
    card = copy (found.min_by(it => -it.1) else break).0
    found.retain(((other, _)) => other.tradeoff.gains != card.tradeoff.gains)
    found.retain(((other, _)) => other.tradeoff.loss != card.tradeoff.loss)
    cards.push(card)
  }

  cards.sorted_by(card => -card.payers)
}

pub fn Snapshot.surprises(self, catalog: [Laptop]) -> List<Laptop> {
  catalog.filter(other => other.id != @model.id and not @breaks_limit(other))
}

// Tries the models in order of how like the typical one they are.
pub fn Snapshot.start_like(self, typical: Laptop, catalog: [Laptop]) -> Laptop? {
  same_kind = catalog.filter(other => other.kind == typical.kind)
  for model in [typical] + same_kind.sorted_by(other => unlikeness(typical, other)) {
    if not @breaks_limit(model) { return model }
  }

  none
}

// Like a browser, it has one stack for Back and another for Forward.
pub data PlainTrail { behind: List<Snapshot>, now: Snapshot, ahead: List<Snapshot> }

pub fn PlainTrail.new(first: Laptop, catalog: [Laptop]) -> PlainTrail {
  unseen = catalog.filter(other => other.id != first.id)
  now = Snapshot { model: first, request: :model(first.id), held: Set(), unseen }
  PlainTrail { behind: [], now, ahead: [] }
}

pub fn PlainTrail.restarted_at(self, first: Laptop, catalog: [Laptop]) -> PlainTrail {
  var fresh = PlainTrail(first, catalog)
  fresh.now.limits = @now.limits
  fresh
}

pub fn PlainTrail.stops(self) -> List<Snapshot> { @behind + [@now] + @ahead.reversed() }

pub fn PlainTrail.make(edit self, move: Move) -> Bool {
  match move {
    :ask(request) => {
      model = @now.answer(request) else return false
      unseen = @now.unseen.filter(other => other.id != model.id)
      next = Snapshot { model, request, held: @now.held, limits: @now.limits, unseen }
      @behind.push(replace(edit @now, next))
      @ahead.clear()
    }
    :toggle_hold(feature) => {
      if not @now.held.add(feature) { _ = @now.held.swap_remove(feature) }
      @ahead.clear()
    }
    :set_limit(bound, none) => if @now.limits.swap_remove(bound) is not none { @ahead.clear() }
    :set_limit(bound, some(figure)) => {
      if @now.limits.get(bound) == figure { return true }
      must_leave = room(@now.model, bound, figure) < 0
      if must_leave and not @make(:ask(:within(Limit { bound, figure }))) { return false }
      @now.limits[bound] = figure
      @ahead.clear()
    }
    :take_way_out(way) => {
      if room(@now.model, way.bound, way.figure) < 0 { return false }
      @now.let_go_for(way.bound)
      had = @now.limits.get(way.bound) else way.figure
      is_looser = room(@now.model, way.bound, had) > room(@now.model, way.bound, way.figure)
      @now.limits[way.bound] = if is_looser { had } else { way.figure }
      @ahead.clear()
    }
    :step_to(position) => {
      if position < 0 or position > @behind.size + @ahead.size { return false }
      while @behind.size > position and @behind.pop() is some(stop) {
        @ahead.push(replace(edit @now, stop))
      }

      while @behind.size < position and @ahead.pop() is some(stop) {
        @behind.push(replace(edit @now, stop))
      }
    }
  }

  true
}
