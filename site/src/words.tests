import ./samples { middling }

const grand = Laptop {
  ..middling,
  dollars: 2250,
  grams: 1950,
  battery_minutes: 750,
  screen_tenths: 156,
  speed_points: 135,
  memory_gb: 24,
  storage_gb: 2048,
}

test "each figure has its unit" {
  expect Feature.all.map(feature => figure(middling, feature)).join(" | ")
    == "$1,000 | 1.5 kg | 10 h | 14\u{2033} | 100 pts | 16 GB | 512 GB"
  expect Feature.all.map(feature => figure(grand, feature)).join(" | ")
    == "$2,250 | 1.95 kg | 12.5 h | 15.6\u{2033} | 135 pts | 24 GB | 2 TB"
}

test "a change says how much, and which way" {
  expect Feature.all.map(feature => change(middling, grand, feature)) == [
    "$1,250 more",
    "450 g heavier",
    "2.5 h more battery",
    "1.6\u{2033} bigger",
    "35 pts faster",
    "8 GB more memory",
    "1.5 TB more storage",
  ]
  expect Feature.all.map(feature => change(grand, middling, feature)) == [
    "$1,250 less",
    "450 g lighter",
    "2.5 h less battery",
    "1.6\u{2033} smaller",
    "35 pts slower",
    "8 GB less memory",
    "1.5 TB less storage",
  ]
  expect change(grand, grand, :price) == "the same"
}

test "a tradeoff reads as a phrase" {
  expect asked(:trade(Tradeoff { gains: [:price, :weight], loss: :screen }))
    == "Cheaper and lighter, but with a smaller screen"
}

fn only_holds(holds: List<Feature>) -> Lost { Lost { holds, limits: [], limits_now: Limits() } }

test "the holds that a step lets go are listed in a sentence" {
  expect holds_lost(0, only_holds([:price, :weight]))
    == "Stop 1: price and weight aren't held at this stop."
  expect holds_lost(4, only_holds([:price, :speed, :memory]))
    == "Stop 5: price, speed and memory aren't held at this stop."
}

test "Undo's notice has a sentence for the holds, and then one for the limits" {
  expect undone(only_holds([])) == "Your other trail is back."
  expect undone(only_holds([:price, :speed]))
    == "Your other trail is back. Price and speed aren't held."
  limits_now = Limits().changed(:least_memory, 8)
  expect undone(Lost { holds: [:battery], limits: [:least_screen, :least_memory], limits_now })
    == "Your other trail is back. Battery isn't held. The screen's “at least” limit is off"
      + " and the memory limit is loosened to 8 GB."
}

test "a step and Undo name each lost hold in the same words" (feature: Feature) {
  lost = only_holds([feature])
  expect holds_lost(0, lost) == "Stop 1: {feature.name} isn't held at this stop."
  expect undone(lost) == "Your other trail is back. {title(feature)} isn't held."
}

test "a step and Undo name each lost limit in the same words" (is_off: Bool) {
  cases: List<(Bound, Int, Text, Text)> = [
    (:most_price, 1200, "price limit", "$1,200"),
    (:most_weight, 900, "weight limit", "0.9 kg"),
    (:least_battery, 498, "battery limit", "8.3 h"),
    (:least_screen, 150, "screen's “at least” limit", "15\u{2033}"),
    (:most_screen, 133, "screen's “at most” limit", "13.3\u{2033}"),
    (:least_speed, 105, "speed limit", "105 pts"),
    (:least_memory, 24, "memory limit", "24 GB"),
    (:least_storage, 1100, "storage limit", "1100 GB"),
  ]
  for (bound, amount, name, shown) in cases {
    (now, fate) = if is_off { (none, "off") } else { (some(amount), "loosened to {shown}") }
    lost = Lost { holds: [], limits: [bound], limits_now: Limits().changed(bound, now) }
    expect limits_lost(0, lost) == "Stop 1: the {name} is {fate} at this stop."
    expect undone(lost) == "Your other trail is back. The {name} is {fate}."
  }
}

test "a count names each gain and each loss, with the verb that it takes" {
  cases: List<(List<Feature>, Feature, Text)> = [
    ([:speed], :price, "are faster are also pricier"),
    ([:battery], :weight, "have longer battery life are also heavier"),
    ([:price, :weight], :screen, "are cheaper and lighter also have a smaller screen"),
    ([:price, :screen], :storage, "are cheaper and have a bigger screen also have less storage"),
    ([:screen, :speed], :memory, "have a bigger screen and are faster also have less memory"),
    ([:memory, :storage], :speed, "have more memory and more storage are also slower"),
    ([:weight], :battery, "are lighter also have shorter battery life"),
  ]
  for (gained, given_up, expected) in cases {
    tradeoff = Tradeoff { gains: gained, loss: given_up }
    card = Card { tradeoff, gainers: 9, payers: 5 }
    expect share(card) == "5 of the 9 that {expected}"
  }
}

test "a stop is labeled with its limit, in the unit that was typed" {
  cases: List<(Bound, Int, Text)> = [
    (:most_price, 1200, "Price ≤ $1,200"),
    (:most_weight, 900, "Weight ≤ 0.9 kg"),
    (:least_battery, 498, "Battery ≥ 8.3 h"),
    (:least_screen, 150, "Screen ≥ 15\u{2033}"),
    (:most_screen, 133, "Screen ≤ 13.3\u{2033}"),
    (:least_speed, 105, "Speed ≥ 105 pts"),
    (:least_memory, 24, "Memory ≥ 24 GB"),
    (:least_storage, 1100, "Storage ≥ 1100 GB"),
  ]
  for (bound, amount, label) in cases {
    expect asked(:within(Limit { bound, figure: amount })) == label
  }
}

test "a speed's use changes at 70 and at 150" {
  expect [69, 70, 149, 150].map(points => "{use_for(points).title}")
    == ["Browsing", "Office work", "Office work", "Editing and games"]
}
