import ./samples { feather, middling, models, tiny }

test "a model that ties for the best is unbeaten" {
  expect explain(Trail(middling), :screen, models) == some(:unbeaten)
  expect explain(Trail(middling), :weight, models) is none
}

test "the models that holds rule out are counted, apart from those on the trail" {
  var trail = Trail(feather)
  expect trail.make(:ask(:model(middling.id)), models)
  expect trail.make(:toggle_hold(:price), models)
  expect trail.make(:toggle_hold(:screen), models)
  expect explain(trail, :weight, models) == some(:held_back(2))
}

test "the only lighter model may be the one just left" {
  var trail = Trail(feather)
  expect trail.make(:ask(:model(tiny.id)), models)
  expect explain(trail, :weight, models) == some(:already_seen)
}
