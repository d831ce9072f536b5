import ./catalog

test "a figure is read in its feature's unit" {
  cases: List<(Feature, Text, Int)> = [
    (:price, "1200", 1200), (:price, "$1200", 1200), (:price, "1,200", 1200),
    (:price, " $1,200 ", 1200), (:price, "1", 1), (:price, "$9,999", 9999),
    (:weight, "1.2", 1200), (:weight, "1.20", 1200), (:weight, "1.05", 1050), (:weight, "2", 2000),
    (:weight, ".9", 900), (:weight, "0.01", 10), (:weight, "9999.99", 9_999_990),
    (:battery, "8.5", 510), (:battery, "8.3", 498), (:battery, "9999.9", 599_994),
    (:screen, "13.3", 133), (:screen, "15", 150),
    (:speed, "105", 105), (:memory, "8", 8), (:storage, "1000", 1000),
  ]
  for (feature, text, figure) in cases { expect read(feature, text) == figure }
}

test "what isn't a number above 0 and below 10,000 is refused" (feature: Feature) {
  for text in [
    "", ".", "$", "0", "0.0", "-5", "+5", "10000", "10,000", "cheap", "1e3", "1_000", "1 200", "5.",
    "1.2.3", "1.-5", "1,5", "12,00", ",200", "0,200", "1,2000", "1,,20", "$$5", "5$", "1.2 kg",
    "\u{ff15}", "9223372036854775807", "99999999999999999999999",
  ] {
    expect read(feature, text) is none
  }
}

test "too many decimals are refused, and only a price may have a $ or a comma" {
  cases: List<(Feature, Text)> = [
    (:price, "999.50"), (:price, "999.0"), (:weight, "1.234"), (:battery, "8.25"),
    (:screen, "13.30"), (:speed, "99.5"), (:memory, "8.0"), (:storage, "0.5"),
    (:storage, "1,000"), (:weight, "1,200"), (:speed, "$100"),
  ]
  for (feature, text) in cases { expect read(feature, text) is none }
}

test "every figure that can be typed is written so that it reads back" {
  set_time_limit(120s)
  for (feature, step, end) in [
    (Feature.price, 1, 10_000),
    (Feature.weight, 10, 10_000_000),
    (Feature.battery, 6, 600_000),
    (Feature.screen, 1, 100_000),
  ] {
    for steps in 1..end / step {
      expect read(feature, write(feature, steps * step)) == steps * step
    }
  }
}

// A way out and the tightest figure are taken from a model, and have to fit a field and a link.
test "every figure in the catalog can be typed" {
  for model in catalog.models {
    for feature in Feature.all {
      expect read(feature, write(feature, model.amount(feature))) == Int(model.amount(feature))
    }
  }
}
