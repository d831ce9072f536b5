// The models that starting over can go to. The limits are kept, so each has to meet them all.
import ./laptop { Laptop }
import ./limits { Limits }

// Returns a kind's typical model, or else the one of that kind that's most like it and meets the
// limits.
pub fn of_kind(typical: Laptop, kept: Limits, catalog: [Laptop]) -> Laptop? {
  claim if kept.are_met(typical) { result == typical }
  claim if result is some(first) { first.kind == typical.kind and kept.are_met(first) }
  claim if result is some(first) { first == typical or catalog.has(first) }

  // No model of the kind that meets the limits is overlooked, or is more similar.
  claim every other in catalog {
    if other.kind == typical.kind and kept.are_met(other) {
      result is some(first)
        and (first == typical or typical.distance(first) <= typical.distance(other))
    }
  }

  if kept.are_met(typical) { return typical }
  catalog
    .filter(model => model.kind == typical.kind and kept.are_met(model))
    .min_by(model => typical.distance(model))
}

// The models that Surprise me picks from.
pub fn surprises(shown: Laptop, kept: Limits, catalog: [Laptop]) -> List<Laptop> {
  claim every model: Laptop {
    result.has(model) == (catalog.has(model) and model != shown and kept.are_met(model))
  }

  catalog.filter(model => model != shown and kept.are_met(model))
}
