import ./samples { middling, tiny, trim, twin }

test "less is better for price and weight, and more for the rest" {
  expect tiny.advantages(middling) == [:price, :weight]
  expect middling.advantages(tiny) == [:screen]
  expect twin.advantages(middling).is_empty()
}

test "distance adds up the squares of the weighted gaps" {
  // The prices are 47 thousandths apart, and the weights 34.
  expect middling.distance(trim) == 235 * 235 + 238 * 238
  expect middling.distance(twin) == 0
}

test "doubling any one feature counts by its emphasis" {
  doubled = [
    Laptop { ..middling, dollars: 2000 },
    Laptop { ..middling, grams: 3000 },
    Laptop { ..middling, battery_minutes: 1200 },
    Laptop { ..middling, screen_tenths: 280 },
    Laptop { ..middling, speed_points: 200 },
    Laptop { ..middling, memory_gb: 32 },
    Laptop { ..middling, storage_gb: 1024 },
  ]
  expect doubled.map(model => middling.distance(model) / (333 * 333)) == [25, 49, 25, 400, 25, 4, 1]
}

test "distance is the same in both directions" (a: Laptop, b: Laptop) {
  expect a.distance(b) == b.distance(a)
}
