// Why there's no candidate that's better on a feature.
import ./laptop { Feature, Laptop }
import ./trail { Trail }

pub type Blame = holds | limits | both

pub type DeadEnd =
  | unbeaten                             // Nothing in the catalog is better.
  | held_back(count: Int, blame: Blame)  // Holds or limits rule out this many better models.
  | already_seen                         // All the better models are earlier on the trail.

// Returns none if some candidate is better.
pub fn explain(trail: Trail, feature: Feature, catalog: [Laptop]) -> DeadEnd? {
  spec shown = trail.here().model
  claim (result is none) == trail.candidates(catalog).any(model => model.beats(shown, feature))
  claim (result is some(:unbeaten)) == catalog.all(model => not model.beats(shown, feature))
  claim if result is some(:already_seen) {
    every model in catalog {
      if model.beats(shown, feature) { trail.has_visited(model) }
    }
  }

  claim if result is some(:held_back(count, _)) {
    count > 0
      and count == catalog.count(
        model => model.beats(shown, feature)
          and not trail.has_visited(model)
          and not trail.here().allows(model)
      )
  }

  // Holds are blamed just when they rule out one of those, and so are limits.
  claim if result is some(:held_back(_, blame)) {
    (blame != :limits) == any model in catalog {
      is_wanted(model, trail, feature) and not trail.here().holds_allow(model)
    }
  }

  claim if result is some(:held_back(_, blame)) {
    (blame != :holds) == any model in catalog {
      is_wanted(model, trail, feature) and not trail.here().limits.are_met(model)
    }
  }

  here = trail.here()
  better = catalog.filter(model => model.beats(here.model, feature))
  if better.is_empty() { return :unbeaten }
  unseen = better.filter(model => not trail.has_visited(model))
  if unseen.is_empty() { return :already_seen }
  if unseen.any(model => here.allows(model)) { return none }
  if unseen.all(model => here.limits.are_met(model)) { return :held_back(unseen.size, :holds) }
  if unseen.all(model => here.holds_allow(model)) { return :held_back(unseen.size, :limits) }
  :held_back(unseen.size, :both)
}

// Whether a model would answer the request if nothing were held or limited.
spec fn is_wanted(model: Laptop, trail: Trail, feature: Feature) -> Bool {
  model.beats(trail.here().model, feature) and not trail.has_visited(model)
}
