import codec
import sha256
import ./catalog
import ./presses { ModelId, Press, tour }

test "a link with every kind of move reads back as it was written" {
  text = "43.hold-price.weight.hold-price.price-weight-for-screen.23.hold-speed.at-1"
  trail = read(text, catalog.models) else panic("it should be readable")
  expect trail.stops.size == 4 and trail.here().model.name == "Marlow Porch 14 Mk 4"
  expect write(trail) == text
}

test "a link that's damaged, or that breaks a hold or a limit, is refused" {
  text = each(
    "",
    ".",
    "300",
    "-1",
    "43.",
    "43.color",
    "43.43",
    "43.at-1",
    "43.-for-price",
    "43.price-for-price",
    "43.price-price-for-speed",
    "43.price-weight-battery-for-screen",
    "43.hold-price.23",
    "43.price-max-1049.23",
    "43.price-max-200",
    "43.price-max-",
    "43.price-max-10000",
    "43.price-min-500",
    "43.weight-max-1_234",
  )
  expect read(text, catalog.models) is none
}

test "a link keeps each stop's limits, even where the one that made a stop was then changed" {
  text = each(
    "43.price-max-1200.screen-min-13_3.weight.price-max-none",
    "43.weight-max-1_2.price-max-800.at-1",
    "43.weight-max-2.weight-max-1_2.weight-max-2",
    "43.screen-max-13_3.hold-screen.screen-max-none",
    "43.weight-max-9999_99.battery-min-0_1",
  )
  expect read(text, catalog.models).map(write) == text
}

test "any trail reads back the same" (start: ModelId, pressed: List<Press>) {
  var trail = Trail(catalog.models[start])
  for press in pressed { _ = trail.make(press.move_on(trail), catalog.models) }
  expect read(write(trail), catalog.models) == trail
}

test "a trail reads back after every kind of press, from each of the 300 models" {
  set_time_limit(120s)
  for first in catalog.models {
    var trail = Trail(first)
    for press in tour(first.id) {
      _ = trail.make(press.move_on(trail), catalog.models)
      expect read(write(trail), catalog.models) == trail
    }
  }
}

// People have kept and sent these links. If the digest changes, some of them lead somewhere else.
test "links with every kind of move lead where they always have, from each of the 300 models" {
  set_time_limit(120s)
  var opened = ""
  for id in 0..300 {
    for moves in [
      "price.weight.battery.screen.speed.memory.storage.at-3",
      "hold-price.weight.battery-for-speed.hold-screen",
      "speed-for-price.price-weight-for-screen.23.at-1.battery",
    ] {
      trail = read("{id}.{moves}", catalog.models) else continue
      for stop in trail.stops {
        opened += "{stop.model.id} {stop.held.map(feature => "{feature.name}").join(" ")}, "
      }

      opened += "at {trail.position}\n"
    }
  }

  expect codec.hex(sha256.sha256(opened)[..8]) == "649bbb335df2cd43"
}
