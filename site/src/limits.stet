// The figures that a person won't go past, such as a budget.
import ./laptop { Feature, Laptop }

// What can be limited, in the features' order. An upper bound is an "at most".
pub table Bound | feature: Feature | is_upper: Bool {
  most_price    | :price           | true
  most_weight   | :weight          | true
  least_battery | :battery         | false
  least_screen  | :screen          | false
  most_screen   | :screen          | true
  least_speed   | :speed           | false
  least_memory  | :memory          | false
  least_storage | :storage         | false
}

pub fn bounds_on(feature: Feature) -> List<Bound> { Bound.all.filter(it => it.feature == feature) }

// A hold keeps the screen from getting smaller, so it has nothing to do with its "at most".
pub fn Bound.goes_with_hold(self, held: Feature) -> Bool {
  @feature == held and self != :most_screen
}

// `figure` is in the units of `Laptop.amount`, but may be far beyond any laptop's.
pub data Limit { key bound: Bound, figure: Int }

pub fn Limit.allows(self, amount: Int) -> Bool {
  if @bound.is_upper { amount <= @figure } else { amount >= @figure }
}

pub fn Limit.is_met(self, model: Laptop) -> Bool {
  // Every other rule about limits is stated with this, so it's spelled out without any helper.
  claim result == match @bound {
    :most_price => model.dollars <= @figure
    :most_weight => model.grams <= @figure
    :least_battery => model.battery_minutes >= @figure
    :least_screen => model.screen_tenths >= @figure
    :most_screen => model.screen_tenths <= @figure
    :least_speed => model.speed_points >= @figure
    :least_memory => model.memory_gb >= @figure
    :least_storage => model.storage_gb >= @figure
  }

  @allows(model.amount(@bound.feature))
}

// The tightest figure that one of these models meets.
pub fn Bound.tightest_met(self, models: [Laptop]) -> Int? {
  claim (result is none) == models.is_empty()
  claim if result is some(figure) { models.any(model => model.amount(@feature) == figure) }
  claim if result is some(figure) {
    every model in models {
      Limit { bound: self, figure: model.amount(@feature) }.allows(figure)
    }
  }

  amounts = models.map(model => Int(model.amount(@feature)))
  if @is_upper { amounts.min() } else { amounts.max() }
}

// An optional figure for each bound.
pub type Limits { figures: [Int?; 8] }

pub fn Limits.new() -> Limits { Limits { figures: [none; 8] } }

pub fn Limits.figure(self, bound: Bound) -> Int? { @figures[Int(bound)] }

pub fn Limits.get(self, bound: Bound) -> Limit? { Limit { bound, figure: try @figure(bound) } }

pub fn Limits.is_empty(self) -> Bool { Bound.all.all(bound => @figure(bound) is none) }

// Returns these limits with one of them set, or removed if `figure` is none.
pub fn Limits.changed(self, bound: Bound, figure: Int?) -> Limits {
  claim every other: Bound {
    result.figure(other) == if other == bound { figure } else { @figure(other) }
  }

  var figures = @figures
  figures[Int(bound)] = figure
  Limits { figures }
}

pub fn Limits.is_broken(self, bound: Bound, model: Laptop) -> Bool {
  @get(bound) is some(limit) and not limit.is_met(model)
}

pub fn Limits.are_met(self, model: Laptop) -> Bool {
  claim result == every bound: Bound {
    if @figure(bound) is some(figure) { Limit { bound, figure }.is_met(model) }
  }

  Bound.all.all(bound => not @is_broken(bound, model))
}
