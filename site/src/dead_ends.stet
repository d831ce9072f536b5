// Why there's no candidate that's better on a feature.
import ./laptop { Feature, Laptop }
import ./trail { Trail }

pub type DeadEnd =
  | unbeaten               // Nothing in the catalog is better.
  | held_back(count: Int)  // This many better models would be candidates if nothing were held.
  | already_seen           // All the better models are earlier on the trail.

// Returns none if some candidate is better.
pub fn explain(trail: Trail, feature: Feature, catalog: [Laptop]) -> DeadEnd? {
  spec shown = trail.here().model
  claim (result is none) == trail.candidates(catalog).any(model => model.beats(shown, feature))
  claim (result is some(:unbeaten)) == catalog.all(model => not model.beats(shown, feature))
  claim if result is some(:already_seen) {
    every model in catalog {
      if model.beats(shown, feature) { trail.has_visited(model) }
    }
  }

  claim if result is some(:held_back(count)) {
    count > 0
      and count == catalog.count(
        model => model.beats(shown, feature)
          and not trail.has_visited(model)
          and not trail.here().allows(model)
      )
  }

  here = trail.here()
  better = catalog.filter(model => model.beats(here.model, feature))
  if better.is_empty() { return :unbeaten }
  unseen = better.filter(model => not trail.has_visited(model))
  if unseen.is_empty() { return :already_seen }
  if unseen.any(model => here.allows(model)) { return none }
  :held_back(unseen.size)
}
