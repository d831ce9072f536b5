import ./samples { brick, feather, middling, models, tiny, trim, twin }

const lighter = Request.better(:weight)

test "lighter leads to the most similar lighter model, and not the lightest" {
  expect lighter.closest(middling, models) == trim
}

test "a model of the same weight isn't lighter" {
  expect lighter.closest(middling, [twin, brick]) is none
  expect lighter.closest(feather, models) is none
  expect lighter.closest(middling, []) is none
}

test "a tie goes to the model that's listed first" {
  expect lighter.closest(brick, [twin, middling]) == twin
  expect lighter.closest(brick, [middling, twin]) == middling
}

test "a tradeoff needs all of its gains, and its loss too" {
  expect Request.trade(Tradeoff { gains: [:weight], loss: :screen }).closest(middling, models)
    == tiny
  expect Request.trade(Tradeoff { gains: [:price, :weight], loss: :battery })
      .closest(middling, models)
    is none
}

test "an offer tells the drawbacks that could be avoided from those that can't" {
  expect lighter.offer(middling, models)?.drawbacks
    == some([Drawback { feature: :price, is_unavoidable: false }])
  expect lighter.offer(middling, [feather, trim, twin])?.drawbacks
    == some([Drawback { feature: :price, is_unavoidable: true }])
}
