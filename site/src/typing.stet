// Reads and writes a limit's figure as a person types it, such as "1.2" for 1,200 grams.
import ./laptop { Feature }

pub const too_large = 10_000

// How many decimals may be typed, and what 1 in the last of them is worth in `Laptop.amount`.
pub data Precision { decimals: Int, step: Int }

pub table precision(feature: Feature) -> Precision {
  :weight                                 => Precision { decimals: 2, step: 10 }
  :battery                                => Precision { decimals: 1, step: 6 }
  :screen                                 => Precision { decimals: 1, step: 1 }
  :price or :speed or :memory or :storage => Precision { decimals: 0, step: 1 }
}

// Returns none unless it's a number above 0 and below 10,000, without too many decimals.
pub fn read(feature: Feature, text: Str) -> Int? {
  Precision { decimals, step } = precision(feature)
  (before, after) = text.trim().cut('.')
  if after is some(digits) and not (1 <= digits.size <= decimals) { return none }
  whole = if feature == :price { bare_dollars(before) } else { "{before}" }
  steps = try "{whole}{(after else "").pad_end(decimals, '0')}".parse_digits(10)
  if not (0 < steps < too_large * 10.pow(decimals)) { return none }
  steps * step
}

// A comma that's anywhere but after the thousands is left in, to be refused.
fn bare_dollars(text: Str) -> Text {
  number = text.strip_prefix("$") else text
  (thousands, some(rest)) = number.cut(',') else return number
  if thousands.size == 1 and thousands != "0" and rest.size == 3 {
    thousands + rest
  } else {
    number
  }
}

pub fn write(feature: Feature, figure: Int) -> Text {
  Precision { decimals, step } = precision(feature)
  "{F64(figure) / F64(step * 10.pow(decimals))}"
}
