import ./catalog
import ./samples
import ./words

test "an axis runs between round numbers" {
  axis = Axis(:price, samples.models)
  expect axis.ticks() == [750, 1000, 1250, 1500, 1750, 2000, 2250]
  expect axis.percent(1500) == 50.0
}

test "every model is inside the axis" (feature: Feature, models: List<Laptop>) {
  axis = Axis(feature, models)
  expect 2 <= axis.ticks().size <= 10
  for model in models { expect 0.0 < axis.percent(model.amount(feature)) < 100.0 }
}

test "a narrow range gets finer ticks, in each feature's own units" {
  models = [samples.middling, samples.trim]
  expect Feature.all.map(
    it => Axis(it, models).ticks().map(tick => words.measure(it, tick)).join(" ")
  )
    == [
      "$975 $1,000 $1,025 $1,050 $1,075 $1,100 $1,125",
      "1.35 kg 1.4 kg 1.45 kg 1.5 kg 1.55 kg",
      "9.5 h 10 h 10.5 h",
      "13.5\u{2033} 14\u{2033} 14.5\u{2033}",
      "95 pts 100 pts 105 pts",
      "14 GB 16 GB 18 GB",
      "448 GB 512 GB 576 GB",
    ]
}

test "any range in the catalog takes up at least a quarter of its axis" {
  for feature in Feature.all {
    distinct = Map.of(catalog.models, model => (model.amount(feature), model))
    for least, first in distinct {
      for most, last in distinct {
        axis = Axis(feature, [first, last])
        if least < most { expect axis.percent(most) - axis.percent(least) >= 25.0 }
      }
    }
  }
}
