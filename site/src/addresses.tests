// Addresses that several page tests open.

// These holds leave Lighter with no answer, and two ways out.
pub const three_holds = "/?trail=43.hold-price.weight.weight.hold-battery.hold-speed"

// A trail with a stop at each of the catalog's first models.
pub fn through_first(count: Int) -> Text {
  "/?trail={List.filled_by(count, id => "{id}").join(".")}"
}

// It goes through the whole catalog, with every limit changed at every stop.
pub fn longest_address() -> Text {
  stops = List.filled_by(300, id => {
    (high, low) = (9999 - id, 1 + id % 2)
    "{id}.price-max-{high}.weight-max-{high}_99.battery-min-0_{low}.screen-min-{low}"
      + ".screen-max-{high}_9.speed-min-{low}.memory-min-{low}.storage-min-{low}"
  })

  "/?trail={stops.join(".")}.at-298"
}
