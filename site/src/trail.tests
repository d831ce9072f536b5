import ./catalog
import ./converting { as_stop }
import ./plain { PlainTrail }
import ./presses { ModelId, Press, tour }
import ./samples { brick, feather, middling, models, tiny, trim, twin }

test "asking for lighter goes down by the closest steps, and stops at the lightest" {
  var trail = Trail(middling)
  while trail.ask(:better(:weight), models) {}
  expect trail.stops.map(stop => stop.model) == [middling, trim, tiny, feather]
}

test "a held feature rules out the models that are worse, and keeps those that tie" {
  var trail = Trail(middling)
  trail.toggle_hold(:price)
  expect trail.candidates(models) == [tiny, twin]
  trail.toggle_hold(:price)
  expect trail.candidates(models) == [feather, brick, tiny, twin, trim]
}

test "a held feature that gets better can't slip back to where it was" {
  var trail = Trail(middling)
  trail.toggle_hold(:price)
  expect trail.ask(:better(:weight), models)
  expect trail.here().model == tiny
  expect not trail.ask(:model(twin.id), models)
}

test "stepping back restores the holds and the candidates" {
  var trail = Trail(middling)
  trail.toggle_hold(:battery)
  expect trail.ask(:better(:weight), models)
  trail.toggle_hold(:battery)
  trail.toggle_hold(:screen)
  expect trail.step_to(0)
  expect trail.here().held == [:battery]
  expect trail.candidates(models) == [brick, tiny, twin, trim]
}

test "the stops ahead are kept until something new is done" {
  var trail = Trail(middling)
  expect trail.ask(:better(:weight), models) and trail.ask(:better(:weight), models)
  expect trail.step_to(0) and trail.step_to(2) and trail.step_to(0)
  expect trail.ask(:better(:speed), models)
  expect trail.stops.map(stop => stop.model) == [middling, brick]
  expect not trail.step_to(2) and not trail.step_to(-1)
}

test "a limit stays where it's put, and one that the model breaks makes a stop" {
  var trail = Trail(middling)
  expect trail.set_limit(:most_price, 1100, models)
  expect trail.stops.size == 1 and trail.candidates(models) == [tiny, twin, trim]
  expect trail.set_limit(:most_weight, 1300, models)
  expect trail.here().model == tiny and trail.candidates(models).is_empty()
  expect trail.set_limit(:most_weight, 1400, models) and trail.candidates(models) == [trim]
  expect trail.step_to(0) and trail.candidates(models) == [tiny, twin, trim]
}

test "the tightest figure comes from the candidates, or else from the model itself" {
  var trail = Trail(middling)
  expect trail.tightest(:most_weight, models) == 900
  trail.toggle_hold(:price)
  expect trail.tightest(:most_weight, models) == 1200
  expect not trail.set_limit(:most_weight, 1190, models)
  expect trail.set_limit(:most_weight, 1200, models)
  expect trail.candidates(models).is_empty() and trail.tightest(:least_screen, models) == 120
}

fn compare_with_plain(first: Laptop, all: [Laptop], pressed: [Press]) {
  var trail = Trail(first), expected = PlainTrail(first, all)
  for press in pressed {
    move = press.move_on(trail)
    expect trail.make(move, all) == expected.make(move)
    expect trail.position == expected.behind.size
    expect trail.here().model == expected.now.model
    expect trail.stops == expected.stops().map(as_stop)
    expect trail.candidates(all) == expected.now.candidates()
  }
}

test "any presses give the same stops and candidates as the plain version" (
  start: ModelId,
  pressed: List<Press>,
) {
  compare_with_plain(catalog.models[start], catalog.models, pressed)
}

test "every kind of press agrees with the plain version, from each of the 300 models" {
  set_time_limit(120s)
  for first in catalog.models { compare_with_plain(first, catalog.models, tour(first.id)) }
}

test "the plain version agrees on a catalog that's full of ties" (
  doubled: List<Set<Feature>>,
  seed: ModelId,
  pressed: List<Press>,
) {
  all = List.filled_by(doubled.size, id => {
    factors = Feature.all.map(feature => if doubled[id].has(feature) { 2 } else { 1 })
    Laptop {
      ..middling,
      id,
      dollars: 1000 * factors[0],
      grams: 1500 * factors[1],
      battery_minutes: 600 * factors[2],
      screen_tenths: 140 * factors[3],
      speed_points: 100 * factors[4],
      memory_gb: 16 * factors[5],
      storage_gb: 512 * factors[6],
    }
  })

  compare_with_plain(all.last() else middling, all, tour(seed) + pressed)
}
