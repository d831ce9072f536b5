import ./samples { brick, feather, middling, models, tiny, trim, twin }

test "asking for lighter goes down by the closest steps, and stops at the lightest" {
  var trail = Trail(middling)
  while trail.ask(:better(:weight), models) {}
  expect trail.stops.map(stop => stop.model) == [middling, trim, tiny, feather]
}

test "a held feature rules out the models that are worse, and keeps those that tie" {
  var trail = Trail(middling)
  trail.toggle_hold(:price)
  expect trail.candidates(models) == [tiny, twin]
  trail.toggle_hold(:price)
  expect trail.candidates(models) == [feather, brick, tiny, twin, trim]
}

test "a held feature that gets better can't slip back to where it was" {
  var trail = Trail(middling)
  trail.toggle_hold(:price)
  expect trail.ask(:better(:weight), models)
  expect trail.here().model == tiny
  expect not trail.ask(:model(twin.id), models)
}

test "stepping back restores the holds and the candidates" {
  var trail = Trail(middling)
  trail.toggle_hold(:battery)
  expect trail.ask(:better(:weight), models)
  trail.toggle_hold(:battery)
  trail.toggle_hold(:screen)
  expect trail.step_to(0)
  expect trail.here().held == [:battery]
  expect trail.candidates(models) == [brick, tiny, twin, trim]
}

test "the stops ahead are kept until something new is done" {
  var trail = Trail(middling)
  expect trail.ask(:better(:weight), models) and trail.ask(:better(:weight), models)
  expect trail.step_to(0) and trail.step_to(2) and trail.step_to(0)
  expect trail.ask(:better(:speed), models)
  expect trail.stops.map(stop => stop.model) == [middling, brick]
  expect not trail.step_to(2) and not trail.step_to(-1)
}
