// Ranks outcomes, given limits on how smooth they have to be and how much memory they may take.
import ./display { Display, PrintedMib }
import ./meter { Reading }
import ./replay { Outcome }
import ./swap_chain { BufferCount }
import ./trial { Arrangement }
import ./units { PrintedMs, Ticks }

pub type Percent = Decimal(2)
pub type ShareLimit = Percent where 0 <= it <= 100

pub const max_time_limit: PrintedMs = 3_600_000
pub type TimeLimit = PrintedMs where 0 <= it <= max_time_limit
pub type MemoryLimit = PrintedMib where 0 <= it <= 1_000_000

// A limit that's none isn't in force.
pub data Limits {
  freeze: PrintedMs? = none,
  judder: PrintedMs? = none,
  share: ShareLimit,
  memory: MemoryLimit? = none,
}

// How an outcome stands against all the limits. If it's too big, its smoothness isn't judged.
pub type Verdict = met | missed | too_big

// All the limits in the user's own terms, with none of the code's rounding.
spec fn is_within(outcome: Outcome, limits: Limits, display: Display) -> Bool {
  has_room_for(outcome.trial.buffers, limits, display)
    and is_smooth_enough(outcome.seen, limits, display)
}

spec fn is_smooth_enough(seen: Reading, limits: Limits, display: Display) -> Bool {
  time_is_within(seen.freeze, limits.freeze, display)
    and time_is_within(seen.judder, limits.judder, display)
    and share_is_within(seen, limits.share)
}

// A time is printed as more than its limit once it's 0.005 ms over.
spec fn time_is_within(time: Ticks, limit: PrintedMs?, display: Display) -> Bool {
  most = limit else return true
  time < (most.units * 10_000 + 5000) * display.hz.units
}

spec fn share_is_within(seen: Reading, limit: ShareLimit) -> Bool {
  seen.repeats * 100 * 100 <= limit.units * seen.refreshes
}

// Memory is printed as more than its limit once it's 0.05 MiB over.
pub spec fn has_room_for(buffers: BufferCount, limits: Limits, display: Display) -> Bool {
  most = limits.memory else return true
  bytes = buffers * display.width * display.height * display.pixel_bytes
  bytes * 100 < (most.units * 10 + 5) * 1_048_576
}

// This rounds up, so it's also the lowest limit that would be met.
pub fn repeated_share(seen: Reading) -> Percent {
  claim 0 <= result <= 100
  claim every limit: ShareLimit { share_is_within(seen, limit) == (result <= limit) }

  Percent.units((seen.repeats * 10_000).ceil_div(seen.refreshes))
}

// The limits in force, each raised to the printed figure if that's greater. Memory is never raised.
pub fn needs(seen: Reading, limits: Limits, display: Display) -> Limits {
  claim is_smooth_enough(seen, result, display)
  claim (result == limits) == is_smooth_enough(seen, limits, display)
  claim result.memory == limits.memory

  Limits {
    freeze: limits.freeze.map(limit => max(limit, display.printed(seen.freeze))),
    judder: limits.judder.map(limit => max(limit, display.printed(seen.judder))),
    share: max(limits.share, repeated_share(seen)),
    memory: limits.memory,
  }
}

fn fits(buffers: BufferCount, limits: Limits, display: Display) -> Bool {
  claim result == has_room_for(buffers, limits, display)

  most = limits.memory else return true
  display.printed_memory(buffers) <= most
}

pub data TooLittleMemory { needed: PrintedMib }

pub TooLittleMemory is Shown {
  fn text(self) -> LogLine { "--max-memory is too small: two buffers take {@needed} MiB" }
}

// Fails unless two buffers fit. Every run has a trial with two, so its best one then fits too.
pub fn check_memory(limits: Limits, display: Display) {
  claim succeeds == has_room_for(2, limits, display)

  if not fits(2, limits, display) { fail TooLittleMemory { needed: display.printed_memory(2) } }
}

pub fn verdict(outcome: Outcome, limits: Limits, display: Display) -> Verdict {
  claim (result is :met) == is_within(outcome, limits, display)
  claim (result is :too_big) == not has_room_for(outcome.trial.buffers, limits, display)

  // Someone who allows no repeats is never sent to an arrangement that had one.
  claim if limits.share == 0 and result is :met { outcome.seen.repeats == 0 }

  if not fits(outcome.trial.buffers, limits, display) { return :too_big }
  if needs(outcome.seen, limits, display) == limits { :met } else { :missed }
}

// The least of these is the best. They're compared a field at a time.
data Rank {
  is_too_big: Bool,
  freeze: PrintedMs,
  judder: PrintedMs,
  share: Percent,
  mean_delay: Ticks,
  buffers: Int,
  arrangement: Int,
  history: Int,
  margin: Ticks,
}

Rank is Ordered

fn rank(outcome: Outcome, limits: Limits, display: Display) -> Rank {
  // All outcomes tie on a limit that isn't in force.
  needed = needs(outcome.seen, limits, display)
  Rank {
    is_too_big: not fits(outcome.trial.buffers, limits, display),
    freeze: needed.freeze else 0,
    judder: needed.judder else 0,
    share: needed.share,
    mean_delay: outcome.seen.mean_delay,
    buffers: outcome.trial.buffers,
    arrangement: Int(outcome.trial.arrangement),
    history: outcome.trial.late?.history else 0,
    margin: outcome.trial.late?.margin else 0,
  }
}

// This is the recommendation if it meets the limits, and otherwise it's the smoothest that fits.
// If nothing fits, as in a row that's too big, it's the best regardless of memory.
pub fn best(outcomes: [Outcome], limits: Limits, display: Display) -> Outcome {
  proved require not outcomes.is_empty()

  claim outcomes.has(result)

  // If anything fits then this does, however smooth the others are.
  claim has_room_for(result.trial.buffers, limits, display)
    == any other in outcomes { has_room_for(other.trial.buffers, limits, display) }

  // If anything meets all the limits then this does, with a delay that's no greater.
  claim every other in outcomes {
    if is_within(other, limits, display) {
      is_within(result, limits, display) and result.seen.mean_delay <= other.seen.mean_delay
    }
  }

  outcomes.min_by(outcome => rank(outcome, limits, display)) else panic("there are outcomes")
}

// Running again with the limits that the best outcome needs recommends the same trial.
pub proof fn offer_is_met(outcomes: [Outcome], limits: Limits, display: Display) {
  require not outcomes.is_empty()

  claim if best(outcomes, limits, display) returns smoothest
      and needs(smoothest.seen, limits, display) returns offered
      and best(outcomes, offered, display) returns again {
    again.trial == smoothest.trial and is_smooth_enough(again.seen, offered, display)
  }
}

// Nothing meets those limits if any one that was raised is any lower.
pub proof fn offer_is_lowest(outcomes: [Outcome], limits: Limits, lower: Limits, display: Display) {
  require not outcomes.is_empty()

  claim if best(outcomes, limits, display) returns smoothest
      and needs(smoothest.seen, limits, display) returns offered
      and lowers_one(limits, offered, lower) {
    every outcome in outcomes { not is_within(outcome, lower, display) }
  }
}

spec fn lowers_one(given: Limits, offered: Limits, lower: Limits) -> Bool {
  freeze = lower == Limits { ..offered, freeze: lower.freeze }
    and offered.freeze != given.freeze
    and is_below(lower.freeze, offered.freeze)
  judder = lower == Limits { ..offered, judder: lower.judder }
    and offered.judder != given.judder
    and is_below(lower.judder, offered.judder)
  share = lower == Limits { ..offered, share: lower.share }
    and offered.share != given.share
    and lower.share < offered.share
  freeze or judder or share
}

spec fn is_below(lower: PrintedMs?, limit: PrintedMs?) -> Bool {
  lower is some(low) and limit is some(high) and low < high
}

// A limit on memory that every trial fits doesn't change which is the best.
pub proof fn ample_memory_changes_nothing(outcomes: [Outcome], limits: Limits, display: Display) {
  require not outcomes.is_empty()
  require every outcome in outcomes { has_room_for(outcome.trial.buffers, limits, display) }

  claim if best(outcomes, limits, display) returns limited
      and best(outcomes, Limits { ..limits, memory: none }, display) returns unlimited {
    limited.trial == unlimited.trial
  }
}

pub spec fn has_every_arrangement(outcomes: [Outcome]) -> Bool {
  every arrangement: Arrangement {
    any outcome in outcomes { outcome.trial.arrangement == arrangement }
  }
}

// The rows of a report: each arrangement's best outcome, in the table's order.
pub fn best_of_each(outcomes: [Outcome], limits: Limits, display: Display) -> List<Outcome> {
  proved require has_every_arrangement(outcomes)

  Arrangement.all.map(arrangement => {
    best(outcomes.filter(outcome => outcome.trial.arrangement == arrangement), limits, display)
  })
}
