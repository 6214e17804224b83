// Chooses an arrangement, given a limit on the share of refreshes that may repeat a frame.
import ./meter { Reading }
import ./replay { Outcome }

pub type Percent = Decimal(2)
pub type Limit = Percent where 0 <= it <= 100

// The limit in the user's own terms, with no rounding.
spec fn is_within(seen: Reading, limit: Limit) -> Bool {
  seen.repeats * 100 * 100 <= limit.units * seen.refreshes
}

// This rounds up, so it's also the lowest limit that would be met.
pub fn repeated_share(seen: Reading) -> Percent {
  claim 0 <= result <= 100
  claim every limit: Limit { is_within(seen, limit) == (result <= limit) }

  Percent.units((seen.repeats * 10_000).ceil_div(seen.refreshes))
}

pub fn meets(seen: Reading, limit: Limit) -> Bool {
  claim result == is_within(seen, limit)

  repeated_share(seen) <= limit
}

// Of those with equal delay, this takes the one with the fewest buffers, and then the first.
pub fn best(outcomes: [Outcome], limit: Limit) -> Outcome? {
  claim (result is not none) == any outcome in outcomes { is_within(outcome.seen, limit) }
  claim if result is some(chosen) { outcomes.has(chosen) and is_within(chosen.seen, limit) }
  claim if result is some(chosen) {
    every other in outcomes {
      if is_within(other.seen, limit) { chosen.seen.mean_delay <= other.seen.mean_delay }
    }
  }

  // Someone who allows no repeats is never sent to an arrangement that had one.
  claim if limit == 0 and result is some(chosen) { chosen.seen.repeats == 0 }

  outcomes
    .filter(outcome => meets(outcome.seen, limit))
    .min_by(outcome => (outcome.seen.mean_delay, outcome.buffers))
}

// The nearest miss, for when nothing meets the limit.
pub fn smoothest(outcomes: [Outcome]) -> Outcome? {
  claim (result is none) == outcomes.is_empty()
  claim if result is some(nearest) { outcomes.has(nearest) }

  // Its share is the limit to offer: that gets a recommendation, and no lower limit does.
  claim if result is some(nearest) {
    every limit: Limit {
      (best(outcomes, limit) is not none) == (limit >= repeated_share(nearest.seen))
    }
  }

  outcomes.min_by(
    outcome => (repeated_share(outcome.seen), outcome.seen.mean_delay, outcome.buffers)
  )
}
