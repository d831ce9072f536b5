// A catalog that's small enough to work the answers out by hand.
import ./laptop { Laptop }

pub const middling = Laptop {
  id: 1,
  name: "Middling",
  kind: :everyday,
  dollars: 1000,
  grams: 1500,
  battery_minutes: 600,
  screen_tenths: 140,
  speed_points: 100,
  memory_gb: 16,
  storage_gb: 512,
}

pub const trim = Laptop { ..middling, id: 2, name: "Trim", dollars: 1100, grams: 1400 }

pub const tiny = Laptop {
  ..middling,
  id: 3,
  name: "Tiny",
  dollars: 800,
  grams: 1200,
  screen_tenths: 120,
}

pub const feather = Laptop {
  ..middling,
  id: 4,
  name: "Feather",
  dollars: 2000,
  grams: 900,
  battery_minutes: 480,
}

pub const brick = Laptop {
  ..middling,
  id: 5,
  name: "Brick",
  dollars: 1500,
  grams: 3000,
  speed_points: 200,
}

pub const twin = Laptop { ..middling, id: 6, name: "Twin" }

// They're out of order, so that the first match is seldom the closest.
pub const models: List<Laptop> = [feather, brick, tiny, twin, middling, trim]
