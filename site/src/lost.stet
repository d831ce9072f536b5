// What a person loses when a step or an Undo takes them from one stop to another.
import ./laptop { Feature }
import ./limits { Bound, Limits }
import ./trail { Stop }

// The holds that go, and the limits that go or loosen. `limits_now` are those of the stop that's
// reached, which tell the two apart.
pub data Lost { holds: List<Feature>, limits: List<Bound>, limits_now: Limits }

pub fn Lost.between(from: Stop, to: Stop) -> Lost {
  claim is_lost_between(result, from, to)

  Lost {
    holds: from.held.filter(feature => not to.held.has(feature)),
    limits: Bound.all.filter(bound => {
      limit = from.limits.get(bound) else return false
      not (to.limits.figure(bound) is some(figure) and limit.allows(figure))
    }),
    limits_now: to.limits,
  }
}

// It has all that's lost, and nothing else.
pub spec fn is_lost_between(lost: Lost, from: Stop, to: Stop) -> Bool {
  lost.limits_now == to.limits
    and (every bound: Bound { lost.limits.has(bound) == is_limit_lost(bound, from, to) })
    and every feature: Feature {
      lost.holds.has(feature) == (from.held.has(feature) and not to.held.has(feature))
    }
}

pub spec fn is_limit_lost(bound: Bound, from: Stop, to: Stop) -> Bool {
  match (from.limits.figure(bound), to.limits.figure(bound)) {
    (none, _) => false
    (some(_), none) => true
    (some(earlier), some(later)) => if bound.is_upper { later > earlier } else { later < earlier }
  }
}
