import ./samples

test "an axis runs between round numbers" {
  axis = Axis(:price, samples.models)
  expect axis.ticks() == [750, 1000, 1250, 1500, 1750, 2000, 2250]
  expect axis.percent(1500) == 50.0
}

test "every model is inside the axis" (feature: Feature, models: List<Laptop>) {
  axis = Axis(feature, models)
  expect 2 <= axis.ticks().size <= 10
  for model in models { expect 0.0 < axis.percent(model.amount(feature)) < 100.0 }
}
