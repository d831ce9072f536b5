// How a model ranks in the catalog, for someone who can't tell whether a figure is good.
import ./laptop { Feature, Laptop }

// `percent` is rounded down, so that it never overstates.
pub data Point { feature: Feature, percent: Int }

// The feature on which this model beats the most others.
pub fn strongest(model: Laptop, catalog: [Laptop]) -> Point {
  most_often(catalog, (other, feature) => model.beats(other, feature))
}

// The feature on which the most others beat this model.
pub fn weakest(model: Laptop, catalog: [Laptop]) -> Point {
  most_often(catalog, (other, feature) => other.beats(model, feature))
}

fn most_often(catalog: [Laptop], is_counted: fn(Laptop, Feature) -> Bool) -> Point {
  var (found, most) = (Feature.price, 0)
  for feature in Feature.all {
    count = catalog.count(other => is_counted(other, feature))
    if count > most { (found, most) = (feature, count) }
  }

  Point { feature: found, percent: most * 100 / max(catalog.size, 1) }
}
