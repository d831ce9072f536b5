// Generated presses, for the tests that walk a trail at random.
import random
import ./catalog
import ./laptop { Feature }
import ./limits { Bound, Limit }
import ./requests { Tradeoff }
import ./trail { Move, Trail }

pub type ModelId = Int where 0 <= it < 300

pub type Press =
  | improve(Feature)
  | trade(gain: Feature, also: Feature?, loss: Feature)
  | pick(ModelId)
  | pick_again(stop: u8)
  | hold(Feature)
  | limit(bound: Bound, like: ModelId)
  | limit_as_at(bound: Bound, stop: u8)
  | unlimit(Bound)
  | take_way_out(bound: Bound, like: ModelId)
  | back
  | forward
  | jump(stop: u8)

// A stop's number wraps around, since few generated ones would be on the trail.
pub fn Press.move_on(self, trail: Trail) -> Move {
  match self {
    :improve(feature) => :ask(:better(feature))
    :trade(gain, also, loss) =>
      :ask(:trade(Tradeoff { gains: Feature.all.filter(it => it == gain or it == also), loss }))
    :pick(id) => :ask(:model(id))
    :pick_again(stop) => :ask(:model(trail.stops[stop % trail.stops.size].model.id))
    :hold(feature) => :toggle_hold(feature)
    :limit(bound, like) => :set_limit(bound, catalog.models[like].amount(bound.feature))
    :limit_as_at(bound, stop) =>
      :set_limit(bound, trail.stops[stop % trail.stops.size].model.amount(bound.feature))
    :unlimit(bound) => :set_limit(bound, none)
    :take_way_out(bound, like) =>
      :take_way_out(Limit { bound, figure: catalog.models[like].amount(bound.feature) })
    :back => :step_to(trail.position - 1)
    :forward => :step_to(trail.position + 1)
    :jump(stop) => :step_to(stop % trail.stops.size)
  }
}

// Most generated lists are short. This has every kind of press, in an order in which each can work.
pub fn tour(seed: ModelId) -> List<Press> {
  var rng = random.new(seed), features = Feature.all.map(it => it)
  rng.shuffle(edit features)
  bounds = List.filled_by(3, i => Bound.all[(seed + i * (seed / 8)) % Bound.all.size])
  [
    :improve(features[0]),
    :trade(features[1], none, features[2]),
    :pick(rng.below(300)),
    :hold(features[3]),
    :trade(features[4], features[5], features[6]),
    :improve(features[2]),
    :jump(0),
    :forward,
    :jump(3),
    :back,
    :back,
    :pick_again(0),
    :pick_again(3),
    :back,
    :hold(features[0]),
    :forward,
    :limit(bounds[0], rng.below(300)),
    :limit(bounds[1], rng.below(300)),
    :limit_as_at(bounds[1], 0),
    :improve(features[1]),
    :limit(bounds[2], rng.below(300)),
    :unlimit(bounds[2]),
    :back,
    :limit_as_at(bounds[1], 0),
    :unlimit(bounds[2]),
    :hold(bounds[1].feature),
    :take_way_out(bounds[1], rng.below(300)),
    :unlimit(bounds[0]),
  ]
}
