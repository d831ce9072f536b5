import ./catalog
import ./samples { brick, feather, middling, models, tiny, trim, twin }

test "asking for lighter goes down by the closest steps, and stops at the lightest" {
  var trail = Trail(middling)
  while trail.ask(:better(:weight), models) {}
  expect trail.stops.map(stop => stop.model) == [middling, trim, tiny, feather]
}

test "a held feature rules out the models that are worse, and keeps those that tie" {
  var trail = Trail(middling)
  trail.toggle_hold(:price)
  expect trail.candidates(models) == [tiny, twin]
  trail.toggle_hold(:price)
  expect trail.candidates(models) == [feather, brick, tiny, twin, trim]
}

test "a held feature that gets better can't slip back to where it was" {
  var trail = Trail(middling)
  trail.toggle_hold(:price)
  expect trail.ask(:better(:weight), models)
  expect trail.here().model == tiny
  expect not trail.ask(:model(twin.id), models)
}

test "stepping back restores the holds and the candidates" {
  var trail = Trail(middling)
  trail.toggle_hold(:battery)
  expect trail.ask(:better(:weight), models)
  trail.toggle_hold(:battery)
  trail.toggle_hold(:screen)
  expect trail.step_to(0)
  expect trail.here().held == [:battery]
  expect trail.candidates(models) == [brick, tiny, twin, trim]
}

test "the stops ahead are kept until something new is done" {
  var trail = Trail(middling)
  expect trail.ask(:better(:weight), models) and trail.ask(:better(:weight), models)
  expect trail.step_to(0) and trail.step_to(2) and trail.step_to(0)
  expect trail.ask(:better(:speed), models)
  expect trail.stops.map(stop => stop.model) == [middling, brick]
  expect not trail.step_to(2) and not trail.step_to(-1)
}

// A plain version of the trail, which saves a whole list of candidates at each step.
type Snapshot { model: Laptop, held: Set<Feature>, unseen: List<Laptop> }

fn score(model: Laptop, feature: Feature) -> Int {
  scores = [
    -model.dollars,
    -model.grams,
    model.battery_minutes,
    model.screen_tenths,
    model.speed_points,
    model.memory_gb,
    model.storage_gb,
  ]
  scores[Int(feature)]
}

fn Snapshot.candidates(self) -> List<Laptop> {
  var left = copy @unseen
  for feature in @held {
    left.retain(other => score(other, feature) >= score(@model, feature))
  }

  left
}

fn Snapshot.improved(self, feature: Feature) -> Snapshot? {
  nearest_first = @candidates().sorted_by(other => @model.distance(other))
  model = try nearest_first.first_where(other => score(other, feature) > score(@model, feature))
  Snapshot { model, held: @held, unseen: @unseen.filter(other => other != model) }
}

type Press = improve(Feature) | hold(Feature) | back

test "any presses give the same models and candidates as the plain version" (
  start: u8,
  presses: List<Press>,
) {
  first = catalog.models[start]
  unseen = catalog.models.filter(other => other != first)
  var trail = Trail(first)
  var now = Snapshot { model: first, held: Set(), unseen }, earlier = List<Snapshot>()
  for press in presses {
    match press {
      :improve(feature) => {
        next = now.improved(feature)
        expect trail.make(:ask(:better(feature)), catalog.models) == (next is not none)
        if next is some(snapshot) { earlier.push(replace(edit now, snapshot)) }
      }
      :hold(feature) => {
        expect trail.make(:toggle_hold(feature), catalog.models)
        if now.held.has(feature) {
          _ = now.held.swap_remove(feature)
        } else {
          _ = now.held.add(feature)
        }
      }
      :back => {
        expect trail.make(:step_to(trail.position - 1), catalog.models) == not earlier.is_empty()
        if earlier.pop() is some(snapshot) { now = snapshot }
      }
    }

    expect trail.here().model == now.model
    expect trail.candidates(catalog.models) == now.candidates()
  }
}
