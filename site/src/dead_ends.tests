import ./samples { feather, middling, models, tiny }

test "a model that ties for the best is unbeaten" {
  expect explain(Trail(middling), :screen, models) == some(:unbeaten)
  expect explain(Trail(middling), :weight, models) is none
}

test "the models that holds rule out are counted, apart from those on the trail" {
  var trail = Trail(feather)
  expect trail.make(:ask(:model(middling.id)), models)
  expect trail.make(:toggle_hold(:price), models)
  expect trail.make(:toggle_hold(:screen), models)
  expect explain(trail, :weight, models) == some(:held_back(2, :holds))
}

test "holds and limits are each blamed only if they rule out a better model" {
  var trail = Trail(middling)
  expect trail.make(:toggle_hold(:memory), models)
  expect trail.make(:set_limit(:most_price, 1499), models)
  expect explain(trail, :speed, models) == some(:held_back(1, :limits))
  expect trail.make(:toggle_hold(:weight), models)
  expect explain(trail, :speed, models) == some(:held_back(1, :both))
  expect trail.make(:set_limit(:most_price, 1500), models)
  expect explain(trail, :speed, models) == some(:held_back(1, :holds))
}

test "the only lighter model may be the one just left" {
  var trail = Trail(feather)
  expect trail.make(:ask(:model(tiny.id)), models)
  expect explain(trail, :weight, models) == some(:already_seen)
}
