import ./catalog
import ./plain { PlainTrail }
import ./samples { brick, feather, middling, tiny, trim, twin }

test "two of the three lighter models cost more" {
  expect common(middling, [feather, brick, tiny, twin, trim])
    == [Card { tradeoff: Tradeoff { gains: [:weight], loss: :price }, gainers: 3, payers: 2 }]
}

test "one model doesn't make a card" {
  expect common(middling, [tiny]).is_empty()
  expect common(middling, []).is_empty()
}

test "a loss that most of the gainers escape isn't a tradeoff" {
  free = Laptop { ..middling, grams: 1000 }
  expect common(middling, [trim, feather, free, free]).size == 1
  expect common(middling, [trim, feather, free, free, free]).is_empty()
}

test "two gains may have a catch that neither has alone" {
  light = Laptop { ..middling, grams: 1000 }
  fast = Laptop { ..middling, speed_points: 150 }
  both = Laptop { ..light, speed_points: 150, dollars: 1500 }
  tradeoff = Tradeoff { gains: [:weight, :speed], loss: :price }
  expect common(middling, [light, light, light, fast, fast, fast, both, both])
    == [Card { tradeoff, gainers: 2, payers: 2 }]
}

test "a loss is paired with the gain that it goes with, and not just the most widespread" {
  roomy = Laptop { ..middling, storage_gb: 1024 }
  dear_and_roomy = Laptop { ..roomy, dollars: 1200 }
  found = common(middling, [
    roomy,
    roomy,
    roomy,
    dear_and_roomy,
    dear_and_roomy,
    dear_and_roomy,
    trim,
    trim,
  ])
  expect found.map(card => card.tradeoff) == [Tradeoff { gains: [:weight], loss: :price }]
}

test "the catalog's models have a few tradeoffs, all different, the most common first" {
  for id in 0..300 by 7 {
    found = common(catalog.models[id], catalog.models)
    expect 2 <= found.size <= 4
    expect Set.of(found.map(card => card.tradeoff.loss)).size == found.size
    expect Set.of(found.map(card => card.tradeoff.gains)).size == found.size
    for i in 1..found.size { expect found[i - 1].payers >= found[i].payers }
  }
}

test "each model has the same cards as in the plain version, with up to two holds" {
  set_time_limit(120s)
  for model in catalog.models {
    var expected = PlainTrail(model, catalog.models)
    for i in 0..model.id % 3 {
      expect expected.make(:toggle_hold(Feature.all[(model.id + i) % 7]))
    }

    expect common(model, expected.now.candidates()) == expected.now.cards()
  }
}
