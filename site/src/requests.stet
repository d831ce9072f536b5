// What a person can ask for, and which of the candidates answers it.
import ./laptop { Feature, Laptop }
import ./limits { Limit }

// Better on each of the gains, and worse on the loss, as in "cheaper, with a smaller screen".
pub data Tradeoff { gains: List<Feature>, loss: Feature }

pub spec fn makes_trade(tradeoff: Tradeoff, from: Laptop, to: Laptop) -> Bool {
  every feature: Feature {
    (if tradeoff.gains.has(feature) { to.beats(from, feature) })
      and (if feature == tradeoff.loss { from.beats(to, feature) })
  }
}

// `within` asks for a model that meets a limit which the current one doesn't.
pub type Request = better(Feature) | trade(Tradeoff) | model(id: Int) | within(Limit)

// Whether going from one model to another gives what was asked for.
pub fn Request.is_met(self, from: Laptop, to: Laptop) -> Bool {
  // The code and its claims both go by `is_met`, so this says what each request means without it.
  claim if self is :better(feature) { result == to.beats(from, feature) }
  claim if self is :model(id) { result == (to.id == id) }
  claim if self is :trade(tradeoff) { result == makes_trade(tradeoff, from, to) }
  claim if self is :within(limit) { result == (limit.is_met(to) and not limit.is_met(from)) }

  if self is :trade(tradeoff) and not from.beats(to, tradeoff.loss) { return false }
  @has_gains(from, to)
}

// Whether it gives the good side of what was asked for, with or without a trade's loss.
fn Request.has_gains(self, from: Laptop, to: Laptop) -> Bool {
  match self {
    :better(feature) => to.beats(from, feature)
    :trade(tradeoff) => tradeoff.gains.all(gain => to.beats(from, gain))
    :model(id) => to.id == id
    :within(limit) => limit.is_met(to) and not limit.is_met(from)
  }
}

// Returns the candidate that meets the request and is most like the current model.
pub fn Request.closest(self, current: Laptop, candidates: [Laptop]) -> Laptop? {
  claim (result is none) == every other in candidates { not @is_met(current, other) }
  claim if result is some(found) { candidates.has(found) and @is_met(current, found) }
  claim if result is some(found) {
    every other in candidates {
      if @is_met(current, other) { current.distance(found) <= current.distance(other) }
    }
  }

  // A tie goes to the first.
  claim if result is some(found) {
    any i in 0..candidates.size {
      candidates[i] == found and every other in candidates[..i] {
        if @is_met(current, other) { current.distance(found) < current.distance(other) }
      }
    }
  }

  candidates.filter(other => @is_met(current, other)).min_by(other => current.distance(other))
}

// Where a request leads, and what must be given up to get there.
pub data Offer { model: Laptop, drawbacks: List<Drawback> }

// A drawback is unavoidable if every candidate with the request's gains has it too.
pub data Drawback { key feature: Feature, is_unavoidable: Bool }

pub fn Request.offer(self, current: Laptop, candidates: [Laptop]) -> Offer? {
  claim result?.model == @closest(current, candidates)

  // No drawback is hidden, and none is made up.
  claim if result is some(offer) {
    every feature: Feature {
      offer.drawbacks.any(drawback => drawback.feature == feature)
        == current.beats(offer.model, feature)
    }
  }

  // A drawback is marked just when no candidate gives the gains without it.
  claim if result is some(offer) {
    every drawback in offer.drawbacks {
      drawback.is_unavoidable == every other in candidates {
        current.beats(other, drawback.feature) or match self {
          :better(gain) => not other.beats(current, gain)
          :trade(tradeoff) => any gain in tradeoff.gains { not other.beats(current, gain) }
          :model(id) => other.id != id
          :within(limit) => not limit.is_met(other)
        }
      }
    }
  }

  model = try @closest(current, candidates)
  drawbacks = current.advantages(model).map(feature => {
    is_avoidable =
      candidates.any(other => @has_gains(current, other) and not current.beats(other, feature))
    Drawback { feature, is_unavoidable: not is_avoidable }
  })

  Offer { model, drawbacks }
}
