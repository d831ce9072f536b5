// Finds the tradeoffs that are common among the candidates.
import ./laptop { Feature, Laptop }
import ./requests { Request, Tradeoff }

const most_shown = 4

// Of the `gainers`, which are the candidates that have all of the tradeoff's gains, `payers` also
// have its loss.
pub data Pattern { tradeoff: Tradeoff, gainers: Int, payers: Int }

// Returns a few tradeoffs that differ from each other, with the most common first.
pub fn common(current: Laptop, candidates: [Laptop]) -> List<Pattern> {
  claim every pattern in result {
    is_true_of(pattern, current, candidates) and pattern.payers >= 2
  }

  patterns = possible_tradeoffs().map(tradeoff => tally(tradeoff, current, candidates))
  ranked = patterns
    .filter(pattern => pattern.is_common())
    .sorted_by(pattern => -pattern.strength(current, candidates))
  varied(ranked).sorted_by(pattern => -pattern.payers)
}

spec fn is_true_of(pattern: Pattern, current: Laptop, candidates: [Laptop]) -> Bool {
  pattern.payers
      == candidates.count(other => Request.trade(pattern.tradeoff).is_met(current, other))
    and pattern.gainers
      == candidates.count(other => pattern.tradeoff.gains.all(gain => other.beats(current, gain)))
}

// Every way to gain one or two features and lose another.
fn possible_tradeoffs() -> List<Tradeoff> {
  var tradeoffs = List<Tradeoff>()
  for loss in Feature.all {
    others = Feature.all.filter(feature => feature != loss)
    for i, first in others {
      tradeoffs.push(Tradeoff { gains: [first], loss })
      for second in others[i + 1..] { tradeoffs.push(Tradeoff { gains: [first, second], loss }) }
    }
  }

  tradeoffs
}

fn tally(tradeoff: Tradeoff, current: Laptop, candidates: [Laptop]) -> Pattern {
  request = Request.trade(tradeoff)
  Pattern {
    tradeoff,
    gainers: candidates.count(other => tradeoff.gains.all(gain => other.beats(current, gain))),
    payers: candidates.count(other => request.is_met(current, other)),
  }
}

// One model isn't a pattern, and nor is a loss that most of the gainers escape.
fn Pattern.is_common(self) -> Bool { @payers >= 2 and @payers * 2 >= @gainers }

// How many more payers there are than chance would give, times the number of candidates. Going by
// the payers alone would pair the gains with any loss that's widespread, related or not.
fn Pattern.strength(self, current: Laptop, candidates: [Laptop]) -> Int {
  losers = candidates.count(other => current.beats(other, @tradeoff.loss))
  @payers * candidates.size - @gainers * losers
}

// Takes the patterns in order, and skips any that's much like one already taken.
fn varied(ranked: [Pattern]) -> List<Pattern> {
  claim every pattern in result { ranked.has(pattern) }

  var chosen = List<Pattern>()
  for pattern in ranked {
    if chosen.size == most_shown { break }
    if not chosen.any(other => are_alike(other.tradeoff, pattern.tradeoff)) { chosen.push(pattern) }
  }

  chosen
}

fn are_alike(a: Tradeoff, b: Tradeoff) -> Bool { a.loss == b.loss or a.gains == b.gains }
