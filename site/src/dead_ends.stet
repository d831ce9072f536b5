// Why there's no candidate that's better on a feature, and what would have to give.
import ./laptop { Feature, Laptop }
import ./limits { Bound, Limit }
import ./trail { Stop, Trail }

pub type Blame = holds | limits | both

pub type DeadEnd =
  | unbeaten                             // Nothing in the catalog is better.
  | held_back(count: Int, blame: Blame)  // Holds or limits rule out this many better models.
  | already_seen                         // All the better models are earlier on the trail.

// Returns none if some candidate is better.
pub fn explain(trail: Trail, feature: Feature, catalog: [Laptop]) -> DeadEnd? {
  spec shown = trail.here().model
  claim (result is none) == trail.candidates(catalog).any(model => model.beats(shown, feature))
  claim (result is some(:unbeaten)) == catalog.all(model => not model.beats(shown, feature))
  claim if result is some(:already_seen) {
    every model in catalog {
      if model.beats(shown, feature) { trail.has_visited(model) }
    }
  }

  claim if result is some(:held_back(count, _)) {
    count > 0
      and count == catalog.count(
        model => model.beats(shown, feature)
          and not trail.has_visited(model)
          and not trail.here().allows(model)
      )
  }

  // Holds are blamed just when they rule out one of those, and so are limits.
  claim if result is some(:held_back(_, blame)) {
    (blame != :limits) == any model in catalog {
      is_wanted(model, trail, feature) and not trail.here().holds_allow(model)
    }
  }

  claim if result is some(:held_back(_, blame)) {
    (blame != :holds) == any model in catalog {
      is_wanted(model, trail, feature) and not trail.here().limits.are_met(model)
    }
  }

  here = trail.here()
  better = catalog.filter(model => model.beats(here.model, feature))
  if better.is_empty() { return :unbeaten }
  unseen = better.filter(model => not trail.has_visited(model))
  if unseen.is_empty() { return :already_seen }
  if unseen.any(model => here.allows(model)) { return none }
  prove every model in catalog {
    if is_wanted(model, trail, feature) { not here.allows(model) }
  }

  prove unseen.size == catalog.count(
    model => model.beats(shown, feature)
      and not trail.has_visited(model)
      and not trail.here().allows(model)
  )

  if unseen.all(model => here.limits.are_met(model)) { return :held_back(unseen.size, :holds) }
  if unseen.all(model => here.holds_allow(model)) { return :held_back(unseen.size, :limits) }
  :held_back(unseen.size, :both)
}

// Whether a model would answer the request if nothing were held or limited.
spec fn is_wanted(model: Laptop, trail: Trail, feature: Feature) -> Bool {
  model.beats(trail.here().model, feature) and not trail.has_visited(model)
}

// The ways out of a dead end, in the features' order.
pub fn ways_out(trail: Trail, feature: Feature, catalog: [Laptop]) -> List<Limit> {
  claim every way: Limit {
    result.has(way)
      == (explain(trail, feature, catalog) is not none
        and way_out(trail, feature, way.bound, catalog) == way)
  }

  if explain(trail, feature, catalog) is none { return [] }
  Bound.all.filter_map(bound => way_out(trail, feature, bound, catalog))
}

// The nearest figure among the better models that only this bound rules out, if there are any.
fn way_out(trail: Trail, feature: Feature, bound: Bound, catalog: [Laptop]) -> Limit? {
  claim (result is none) == every model in catalog { not is_freed(model, trail, feature, bound) }
  claim if result is some(way) {
    way.bound == bound and any model in catalog {
      is_freed(model, trail, feature, bound) and model.amount(bound.feature) == way.figure
    }
  }

  claim if result is some(way) {
    every model in catalog {
      if is_freed(model, trail, feature, bound) { not is_nearer(model, way) }
    }
  }

  here = trail.here()
  freed = catalog.filter(
    model => model.beats(here.model, feature)
      and is_only_block(here, bound, model)
      and not trail.has_visited(model)
  )
  Limit { bound, figure: try bound.tightest_met(freed) }
}

fn is_only_block(stop: Stop, bound: Bound, model: Laptop) -> Bool {
  Bound.all.all(other => stop.blocks(other, model) == (other == bound))
}

spec fn is_freed(model: Laptop, trail: Trail, feature: Feature, bound: Bound) -> Bool {
  is_wanted(model, trail, feature)
    and every other: Bound { trail.here().blocks(other, model) == (other == bound) }
}

// Whether a tighter figure than this way out's would still have let the model in.
pub spec fn is_nearer(model: Laptop, way: Limit) -> Bool {
  amount = model.amount(way.bound.feature)
  if way.bound.is_upper { amount < way.figure } else { amount > way.figure }
}
