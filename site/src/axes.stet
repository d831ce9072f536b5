// The scales of the catalog's map.
import ./laptop { Feature, Laptop }

const most_steps = 7

// An axis runs between round numbers, with a tick at each step.
pub type Axis { pub readonly feature: Feature, low: Int, high: Int, step: Int }

pub fn Axis.new(feature: Feature, models: [Laptop]) -> Axis {
  amounts = models.map(model => model.amount(feature))
  (least, most) = (amounts.min() else 1, amounts.max() else 1)
  var step = finest_step(feature, most)
  while most - least > step * most_steps { step = next_round(step) }
  Axis { feature, low: (least - 1) / step * step, high: (most / step + 1) * step, step }
}

table finest_step(feature: Feature, most: Int) -> Int {
  :price            | _        => 10
  :weight           | _        => 50
  :battery          | _        => 30
  :screen or :speed | _        => 5
  :memory           | _        => 2
  :storage          | 0..=1023 => 64
  :storage          | _        => 256  // A finer one would give ticks such as 1.125 TB.
}

// Decimal steps go 5, 10, 25, 50, 100 and so on. Those in minutes or gigabytes just double.
fn next_round(step: Int) -> Int {
  if step is 10 | 100 | 1000 | 10_000 { step * 5 / 2 } else { step * 2 }
}

pub fn Axis.covers(self, model: Laptop) -> Bool { @low <= model.amount(@feature) <= @high }

pub fn Axis.ticks(self) -> List<Int> {
  List.filled_by((@high - @low) / @step + 1, i => @low + i * @step)
}

// How far along the axis an amount is, from 0 to 100.
pub fn Axis.percent(self, amount: Int) -> F64 { F64(amount - @low) * 100.0 / F64(@high - @low) }
