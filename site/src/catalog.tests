import ./laptop { Feature }

test "there are three hundred models, each with its own id and name" {
  expect models.size == 300
  expect Set.of(models.map(model => model.name)).size == 300
  for position, model in models { expect model.id == position }
}

test "every model's figures are believable" {
  for model in models {
    expect 199 <= model.dollars <= 3999
    expect 600 <= model.grams <= 3800
    expect 180 <= model.battery_minutes <= 24 * 60
  }
}

test "no model is the best at everything" {
  for model in models {
    expect Feature.all.count(feature => models.any(other => other.beats(model, feature))) >= 4
  }
}
