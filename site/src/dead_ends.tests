import random
import ./catalog as shop
import ./plain { PlainTrail }
import ./samples { feather, middling, models, tiny }
import ./trail { Move }

test "a model that ties for the best is unbeaten" {
  expect explain(Trail(middling), :screen, models) == some(:unbeaten)
  expect explain(Trail(middling), :weight, models) is none
}

test "the models that holds rule out are counted, apart from those on the trail" {
  var trail = Trail(feather)
  expect trail.make(:ask(:model(middling.id)), models)
  expect trail.make(:toggle_hold(:price), models)
  expect trail.make(:toggle_hold(:screen), models)
  expect explain(trail, :weight, models) == some(:held_back(2, :holds))
}

test "holds and limits are each blamed only if they rule out a better model" {
  var trail = Trail(middling)
  expect trail.make(:toggle_hold(:memory), models)
  expect trail.make(:set_limit(:most_price, 1499), models)
  expect explain(trail, :speed, models) == some(:held_back(1, :limits))
  expect trail.make(:toggle_hold(:weight), models)
  expect explain(trail, :speed, models) == some(:held_back(1, :both))
  expect trail.make(:set_limit(:most_price, 1500), models)
  expect explain(trail, :speed, models) == some(:held_back(1, :holds))
}

test "the only lighter model may be the one just left" {
  var trail = Trail(feather)
  expect trail.make(:ask(:model(tiny.id)), models)
  expect explain(trail, :weight, models) == some(:already_seen)
}

test "a way out is the nearest figure among the models that just one thing rules out" {
  var trail = Trail(middling)
  for feature in [Feature.screen, Feature.price, Feature.battery] {
    expect trail.make(:toggle_hold(feature), models)
  }

  // Feather is both pricier and has less battery, so it gives no way out.
  expect ways_out(trail, :weight, models)
    == [Limit { bound: :most_price, figure: 1100 }, Limit { bound: :least_screen, figure: 120 }]
}

test "a model that's been passed through gives no way out" {
  var trail = Trail(tiny)
  expect trail.make(:set_limit(:least_screen, 140), [tiny, middling])
  expect ways_out(trail, :weight, [tiny, middling]).is_empty()
}

test "the ways out agree with the plain version and give an answer, from each of the 300 models" {
  set_time_limit(120s)
  var offered = Set<Bound>()
  for first in shop.models {
    var rng = random.new(first.id), trail = Trail(first), expected = PlainTrail(first, shop.models)
    for _ in 0..6 {
      bound = Bound.all[rng.below(Bound.all.size)]
      moves: List<Move> = [
        :ask(:better(bound.feature)),
        :toggle_hold(bound.feature),
        :set_limit(bound, shop.models[rng.below(300)].amount(bound.feature)),
      ]
      move = moves[rng.below(moves.size)]
      expect trail.make(move, shop.models) == expected.make(move)
      for feature in Feature.all {
        ways = ways_out(trail, feature, shop.models)
        expect ways == expected.now.ways_out(feature)
        for way in ways {
          var opened = copy trail
          expect opened.make(:take_way_out(way), shop.models)
          expect opened.make(:ask(:better(feature)), shop.models)
          _ = offered.add(way.bound)
        }
      }
    }
  }

  expect offered.size == Bound.all.size
}
