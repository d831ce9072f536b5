// Three hundred made-up laptops. Each is put together from parts, and its weight, battery life and
// price follow from those, so that the tradeoffs among them are like those in a real shop.
import random { Rng }
import ./laptop { Kind, Laptop }

const model_count = 300
const seed = 2027

// A model's id is its position here.
pub const models: List<Laptop> = invent_models()

// A first visit starts here, since there's room to move in every direction.
pub const most_typical = typical(models)

pub const typical_of_each_kind = Kind.all.map(kind => typical(models.filter(it => it.kind == kind)))

// Returns the model that's closest to all the others in a group.
fn typical(group: [Laptop]) -> Laptop {
  group.min_by(model => group.sum(other => model.distance(other))) else panic("the group is empty")
}

// The parts that a kind of laptop is built from. Each pair is the least and the most.
type Recipe {
  series: List<Text>,
  screens: List<Int>,
  speed: (Int, Int),
  watt_hours: (Int, Int),
  // How fine the materials are, from 0 for thick plastic to 100 for carbon fiber.
  refinement: (Int, Int),
  memory: List<Int>,
  storage: List<Int>,
}

fn recipe_for(kind: Kind) -> Recipe {
  match kind {
    :budget => Recipe {
      series: ["Tuppence Go", "Oddy Pebble", "Marlow Sprout", "Quill Primer"],
      screens: [116, 133, 140, 156, 173],
      speed: (30, 70),
      watt_hours: (32, 50),
      refinement: (0, 25),
      memory: [4, 8, 8],
      storage: [128, 256, 256, 512],
    }
    :everyday => Recipe {
      series: ["Marlow Porch", "Oddy Daybook", "Halden Loaf", "Tuppence Plus"],
      screens: [133, 140, 145, 156, 160, 173],
      speed: (60, 115),
      watt_hours: (44, 70),
      refinement: (15, 55),
      memory: [8, 16, 16],
      storage: [256, 512, 512, 1024],
    }
    :ultralight => Recipe {
      series: ["Quill Wisp", "Halden Wren", "Sorrel Kite", "Vesper Moth"],
      screens: [116, 125, 133, 133, 140, 145, 160],
      speed: (65, 130),
      watt_hours: (42, 76),
      refinement: (60, 100),
      memory: [8, 16, 16, 32],
      storage: [256, 512, 1024],
    }
    :business => Recipe {
      series: ["Halden Ledger", "Marlow Envoy", "Quill Docket", "Sorrel Consul"],
      screens: [125, 133, 140, 140, 156, 160],
      speed: (80, 145),
      watt_hours: (58, 96),
      refinement: (35, 75),
      memory: [16, 16, 24, 32],
      storage: [256, 512, 1024, 2048],
    }
    :creator => Recipe {
      series: ["Sorrel Easel", "Vesper Atelier", "Oddy Fresco", "Halden Loom"],
      screens: [140, 145, 156, 160, 173],
      speed: (130, 215),
      watt_hours: (70, 99),
      refinement: (55, 95),
      memory: [16, 24, 32, 48, 64],
      storage: [512, 1024, 2048, 4096],
    }
    :gaming => Recipe {
      series: ["Brack Ogre", "Vesper Comet", "Brack Wyvern", "Tuppence Riot"],
      screens: [140, 156, 160, 173, 180],
      speed: (130, 260),
      watt_hours: (55, 95),
      refinement: (5, 55),
      memory: [16, 16, 24, 32, 64],
      storage: [512, 1024, 1024, 2048],
    }
  }
}

fn invent_models() -> List<Laptop> {
  var rng = random.new(seed), invented = List<Laptop>(), editions = Map<Text, Int>()
  for id in 0..model_count {
    var model = invent_model(edit rng, id, Kind.all[id % Kind.all.size])
    edit edition = editions.get_or_insert(model.name, 0)
    edition += 1
    if edition > 1 { model.name += " Mk {edition}" }
    invented.push(model)
  }

  invented
}

fn invent_model(edit rng: Rng, id: Int, kind: Kind) -> Laptop {
  recipe = recipe_for(kind)
  screen = one_of(edit rng, recipe.screens)
  speed = round_to(5, within(edit rng, recipe.speed))
  watt_hours = within(edit rng, recipe.watt_hours)
  refinement = within(edit rng, recipe.refinement)
  memory = one_of(edit rng, recipe.memory)
  storage = one_of(edit rng, recipe.storage)

  area = screen * screen / 100
  grams = area * (76 - refinement * 2 / 5) / 10 + watt_hours * 4 + speed * speed / 90 - 60
  milliwatts = 1800 + area * 14 + speed * speed / 7 - refinement * 15
  dollars = 40
    + area / 2
    + speed * 2
    + speed * speed / 60
    + refinement * refinement / 9
    + watt_hours
    + memory * 7
    + storage / 9

  // The figures are coarse, so that any improvement is one that a person could notice.
  Laptop {
    id,
    name: "{one_of(edit rng, recipe.series)} {screen / 10}",
    kind,
    dollars: round_to(50, roughly(edit rng, dollars)) - 1,
    grams: round_to(50, roughly(edit rng, grams)),
    battery_minutes: round_to(30, roughly(edit rng, watt_hours * 60_000 / milliwatts)),
    screen_tenths: screen,
    speed_points: speed,
    memory_gb: memory,
    storage_gb: storage,
  }
}

fn one_of<T: Copy + Owned>(edit rng: Rng, choices: [T]) -> T { choices[rng.below(choices.size)] }

fn within(edit rng: Rng, range: (Int, Int)) -> Int { rng.between(range.0, range.1) }

// Some makers do a little better than others with the same parts.
fn roughly(edit rng: Rng, amount: Int) -> Int { amount * rng.between(94, 106) / 100 }

fn round_to(step: Int, amount: Int) -> Int { (amount + step / 2) / step * step }
