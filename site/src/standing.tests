import ./samples { brick, models }

test "the fastest and heaviest of six is ahead of five, and behind five" {
  expect strongest(brick, models) == Point { feature: :speed, percent: 83 }
  expect weakest(brick, models) == Point { feature: :weight, percent: 83 }
}
