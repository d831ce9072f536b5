import ./catalog as shop
import ./limits { Bound }
import ./links
import ./plain { PlainTrail }
import ./presses { tour }
import ./samples { brick, feather, middling, models, tiny, trim, twin }
import ./trail { Trail }

fn weight_at_most(grams: Int) -> Limits { Limits().changed(:most_weight, grams) }

test "a kind starts at its typical model whenever that meets the limits, even if it has a twin" {
  expect of_kind(middling, each(Limits(), weight_at_most(1500)), models) == middling
}

test "otherwise it starts at the most similar one of that kind that meets them, if there is one" {
  expect of_kind(middling, weight_at_most(1490), models) == trim
  expect of_kind(middling, weight_at_most(900), models) == feather
  expect of_kind(middling, weight_at_most(890), models) is none
  expect of_kind(middling, weight_at_most(1490), [Laptop { ..trim, kind: :gaming }, tiny]) == tiny

  // A tie goes to the first.
  expect of_kind(brick, Limits().changed(:most_price, 1000), [middling, twin]) == middling
}

test "a surprise is any other model that meets the limits" {
  expect surprises(middling, Limits(), models) == [feather, brick, tiny, twin, trim]
  expect surprises(tiny, weight_at_most(1400), models) == [feather, trim]
  expect surprises(feather, weight_at_most(900), models).is_empty()
}

// The new trail also has to read back from its link.
fn compare_with_plain(trail: Trail, expected: PlainTrail) {
  (here, all) = (trail.here(), shop.models)
  expect surprises(here.model, here.limits, all) == expected.now.surprises(all)
  for typical in shop.typical_of_each_kind {
    found = of_kind(typical, here.limits, all)
    expect found == expected.now.start_like(typical, all)
    first = found else continue
    fresh = trail.restarted_at(first)
    expect fresh.candidates(all) == expected.restarted_at(first, all).now.candidates()
    expect Bound.all.all(it => fresh.here().limits.figure(it) == expected.now.limits.get(it))
    expect links.read(links.write(fresh), all) == fresh
  }
}

test "starting over agrees with the plain version as limits change, from each of the 300 models" {
  set_time_limit(120s)
  for first in shop.models {
    var trail = Trail(first), expected = PlainTrail(first, shop.models)
    for press in tour(first.id) {
      (move, earlier) = (press.move_on(trail), trail.here().limits)
      expect trail.make(move, shop.models) == expected.make(move)
      if trail.here().limits != earlier { compare_with_plain(trail, expected) }
    }
  }
}
