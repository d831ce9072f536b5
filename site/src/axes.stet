// The scales of the catalog's map.
import ./laptop { Feature, Laptop }

const most_steps = 7

// An axis runs between round numbers, with a tick at each step.
pub type Axis { pub readonly feature: Feature, low: Int, high: Int, step: Int }

pub fn Axis.new(feature: Feature, models: [Laptop]) -> Axis {
  amounts = models.map(model => model.amount(feature))
  (least, most) = (amounts.min() else 1, amounts.max() else 1)
  var step = finest_step(feature)
  while most - least > step * most_steps { step *= 2 }
  Axis { feature, low: (least - 1) / step * step, high: (most / step + 1) * step, step }
}

table finest_step(feature: Feature) -> Int {
  :price or :weight => 250
  :battery          => 120
  :screen           => 10
  :speed            => 25
  :memory           => 8
  :storage          => 256
}

pub fn Axis.ticks(self) -> List<Int> {
  List.filled_by((@high - @low) / @step + 1, i => @low + i * @step)
}

// How far along the axis an amount is, from 0 to 100.
pub fn Axis.percent(self, amount: Int) -> F64 { F64(amount - @low) * 100.0 / F64(@high - @low) }
