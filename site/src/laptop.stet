// What a laptop is, and what it means for one to be better than another, or like another.

// `emphasis` is how much a change counts toward two models being unalike. A screen that's a fifth
// bigger makes a different laptop, and a fifth more storage hardly does.
pub table Feature | emphasis: Int {
  price           | 5
  weight          | 7
  battery         | 5
  screen          | 20
  speed           | 5
  memory          | 2
  storage         | 1
}

pub type Kind = budget | everyday | ultralight | business | creator | gaming

pub type Amount = Int where 1 <= it <= 100_000

pub data Laptop {
  key id: Int,
  name: Text,
  kind: Kind,
  dollars: Amount,
  grams: Amount,
  battery_minutes: Amount,
  screen_tenths: Amount,  // The diagonal, in tenths of an inch.
  speed_points: Amount,
  memory_gb: Amount,
  storage_gb: Amount,
}

pub fn Laptop.amount(self, feature: Feature) -> Amount {
  match feature {
    :price => @dollars
    :weight => @grams
    :battery => @battery_minutes
    :screen => @screen_tenths
    :speed => @speed_points
    :memory => @memory_gb
    :storage => @storage_gb
  }
}

pub fn Feature.is_less_better(self) -> Bool { self is :price | :weight }

// Whether this model is strictly better than the other on one feature.
pub fn Laptop.beats(self, other: Laptop, feature: Feature) -> Bool {
  // Every other rule is stated with `beats`, so this spells it out without any helper.
  claim result == match feature {
    :price => @dollars < other.dollars
    :weight => @grams < other.grams
    :battery => @battery_minutes > other.battery_minutes
    :screen => @screen_tenths > other.screen_tenths
    :speed => @speed_points > other.speed_points
    :memory => @memory_gb > other.memory_gb
    :storage => @storage_gb > other.storage_gb
  }

  (mine, theirs) = (@amount(feature), other.amount(feature))
  if feature.is_less_better() { mine < theirs } else { mine > theirs }
}

// The features on which this model is strictly better than the other.
pub fn Laptop.advantages(self, other: Laptop) -> List<Feature> {
  claim every feature: Feature { result.has(feature) == @beats(other, feature) }

  Feature.all.filter(feature => @beats(other, feature))
}

// How unalike two models are. The gaps are squared, so that several small changes count for less
// than one large one.
pub fn Laptop.distance(self, other: Laptop) -> Int {
  Feature.all.sum(feature => {
    gap = feature.emphasis * relative_gap(@amount(feature), other.amount(feature))
    gap * gap
  })
}

// The difference in thousandths of the sum, since $100 matters more at $400 than at $3,000.
fn relative_gap(a: Amount, b: Amount) -> Int { (a - b).abs() * 1000 / (a + b) }
