// Finds the tradeoffs that are common among the candidates.
import ./laptop { Feature, Laptop }
import ./requests { Request, Tradeoff, makes_trade }

const most_shown = 4

// What a card says. Of the `gainers`, which are the candidates that have all of the tradeoff's
// gains, `payers` also have its loss.
pub data Card { tradeoff: Tradeoff, gainers: Int, payers: Int }

// Returns a few tradeoffs that differ from each other, with the most common first.
pub fn common(current: Laptop, candidates: [Laptop]) -> List<Card> {
  claim every card in result { is_true_of(card, current, candidates) }
  claim every card in result { is_common_among(card.tradeoff, current, candidates) }
  claim every card in result { is_in_standard_form(card.tradeoff) }

  // A common tradeoff is left out only for lack of room, or for one that's much like it.
  claim result.size <= 4
  claim every tradeoff: Tradeoff {
    if is_in_standard_form(tradeoff) and is_common_among(tradeoff, current, candidates) {
      result.size == 4 or any shown in result { overlap(shown.tradeoff, tradeoff) }
    }
  }

  claim every later in 0..result.size {
    every earlier in 0..later {
      not overlap(result[earlier].tradeoff, result[later].tradeoff)
    }
  }

  claim every i in 1..result.size { result[i - 1].payers >= result[i].payers }

  cards = possible_tradeoffs().map(tradeoff => tally(tradeoff, current, candidates))
  ranked =
    cards.filter(card => card.is_common()).sorted_by(card => -card.strength(current, candidates))
  varied(ranked).sorted_by(card => -card.payers)
}

spec fn gainers_of(tradeoff: Tradeoff, current: Laptop, candidates: [Laptop]) -> Int {
  candidates.count(other => tradeoff.gains.all(gain => other.beats(current, gain)))
}

spec fn payers_of(tradeoff: Tradeoff, current: Laptop, candidates: [Laptop]) -> Int {
  candidates.count(other => makes_trade(tradeoff, current, other))
}

spec fn is_true_of(card: Card, current: Laptop, candidates: [Laptop]) -> Bool {
  card.payers == payers_of(card.tradeoff, current, candidates)
    and card.gainers == gainers_of(card.tradeoff, current, candidates)
}

// At least two candidates make it, and at least half of those that have its gains.
spec fn is_common_among(tradeoff: Tradeoff, current: Laptop, candidates: [Laptop]) -> Bool {
  payers = payers_of(tradeoff, current, candidates)
  escapers = gainers_of(tradeoff, current, candidates) - payers
  payers >= 2 and payers >= escapers
}

spec fn is_in_standard_form(tradeoff: Tradeoff) -> Bool {
  are_one_or_two(tradeoff.gains) and not tradeoff.gains.has(tradeoff.loss)
}

// A pair is written in the features' order, so that it has just one form.
spec fn are_one_or_two(gains: [Feature]) -> Bool {
  gains.size == 1 or (gains.size == 2 and Int(gains[0]) < Int(gains[1]))
}

spec fn overlap(a: Tradeoff, b: Tradeoff) -> Bool { a.gains == b.gains or a.loss == b.loss }

// Every way to gain one or two features and lose another.
fn possible_tradeoffs() -> List<Tradeoff> {
  claim every tradeoff: Tradeoff { result.has(tradeoff) == is_in_standard_form(tradeoff) }

  var tradeoffs = List<Tradeoff>()
  for done, loss in Feature.all {
    invariant every it: Tradeoff {
      tradeoffs.has(it) == (is_in_standard_form(it) and Int(it.loss) < done)
    }

    spec earlier = tradeoffs
    for i, first in Feature.all {
      invariant every it: Tradeoff {
        tradeoffs.has(it)
          == (earlier.has(it)
            or (is_in_standard_form(it) and it.loss == loss and Int(it.gains[0]) < i))
      }

      tradeoffs += tradeoffs_between(first, loss)
    }
  }

  tradeoffs
}

// Those that have this first gain and this loss.
fn tradeoffs_between(first: Feature, loss: Feature) -> List<Tradeoff> {
  claim every it: Tradeoff {
    result.has(it) == (is_in_standard_form(it) and it.gains[0] == first and it.loss == loss)
  }

  if first == loss { return [] }
  var tradeoffs: List<Tradeoff> = [Tradeoff { gains: [first], loss }]
  for i, second in Feature.all {
    invariant every it: Tradeoff {
      tradeoffs.has(it)
        == (is_in_standard_form(it)
          and it.gains[0] == first
          and it.loss == loss
          and (it.gains.size == 1 or Int(it.gains[1]) < i))
    }

    if Int(first) < i and second != loss {
      tradeoffs.push(Tradeoff { gains: [first, second], loss })
    }
  }

  tradeoffs
}

fn tally(tradeoff: Tradeoff, current: Laptop, candidates: [Laptop]) -> Card {
  claim result.tradeoff == tradeoff and is_true_of(result, current, candidates)

  request = Request.trade(tradeoff)
  Card {
    tradeoff,
    gainers: candidates.count(other => tradeoff.gains.all(gain => other.beats(current, gain))),
    payers: candidates.count(other => request.is_met(current, other)),
  }
}

// One model isn't enough, and nor is a loss that most of the gainers escape.
fn Card.is_common(self) -> Bool { @payers >= 2 and @payers * 2 >= @gainers }

// How many more payers there are than chance would give, times the number of candidates. Going by
// the payers alone would pair the gains with any loss that's widespread, related or not.
fn Card.strength(self, current: Laptop, candidates: [Laptop]) -> Int {
  losers = candidates.count(other => current.beats(other, @tradeoff.loss))
  @payers * candidates.size - @gainers * losers
}

// Takes the cards in order, and skips any that's much like one already taken.
fn varied(ranked: [Card]) -> List<Card> {
  claim every card in result { ranked.has(card) }
  claim result.size <= most_shown
  claim result.size == most_shown or every card in ranked {
    any shown in result { overlap(shown.tradeoff, card.tradeoff) }
  }

  claim every later in 0..result.size {
    every earlier in 0..later {
      not overlap(result[earlier].tradeoff, result[later].tradeoff)
    }
  }

  var chosen = List<Card>()
  for card in ranked {
    if chosen.size == most_shown { break }
    if not chosen.any(other => are_alike(other.tradeoff, card.tradeoff)) { chosen.push(card) }
  }

  chosen
}

fn are_alike(a: Tradeoff, b: Tradeoff) -> Bool { a.loss == b.loss or a.gains == b.gains }

// Returns the first of the earlier cards' tradeoffs that leads to this model.
pub fn leading_to(
  model: Laptop,
  earlier: [Card],
  current: Laptop,
  candidates: [Laptop],
) -> Tradeoff? {
  earlier.first_where(
    it => Request.trade(it.tradeoff).closest(current, candidates) == model
  )?.tradeoff
}
