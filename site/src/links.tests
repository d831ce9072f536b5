import ./catalog

test "a link with every kind of move reads back as it was written" {
  text = "43.hold-price.weight.hold-price.price-weight-for-screen.23.hold-speed.at-1"
  trail = read(text, catalog.models) else panic("it should be readable")
  expect trail.stops.size == 4 and trail.here().model.name == "Marlow Porch 14 Mk 4"
  expect write(trail) == text
}

test "a link that's damaged, or that breaks a hold, is refused" {
  text = each(
    "",
    ".",
    "300",
    "-1",
    "43.",
    "43.color",
    "43.43",
    "43.at-1",
    "43.-for-price",
    "43.price-for-price",
    "43.price-price-for-speed",
    "43.price-weight-battery-for-screen",
    "43.hold-price.23",
  )
  expect read(text, catalog.models) is none
}

type Press = improve(Feature) | trade(Feature, Feature) | pick(u8) | hold(Feature) | back

test "any trail reads back the same" (start: u8, presses: List<Press>) {
  var trail = Trail(catalog.models[start])
  for press in presses {
    move: Move = match press {
      :improve(feature) => :ask(:better(feature))
      :trade(gain, loss) => :ask(:trade(Tradeoff { gains: [gain], loss }))
      :pick(id) => :ask(:model(id))
      :hold(feature) => :toggle_hold(feature)
      :back => :step_to(trail.position - 1)
    }

    _ = trail.make(move, catalog.models)
  }

  expect read(write(trail), catalog.models) == trail
}
