// Times are read and printed in nanoseconds, but a refresh seldom lasts a whole number of those. So
// a replay counts ticks, which are trillionths of a refresh. At any rate that can be asked for, a
// nanosecond is a whole number of ticks, which keeps ties exact and the refreshes from drifting.

pub const millisecond = 1_000_000
pub const second = 1000 * millisecond

// No real frame comes near this, and it keeps sums of times far from overflowing.
pub const max_recorded_time = 3600 * second

pub const ticks_per_refresh = 1000 * second
pub const max_ticks_per_nanosecond = 10_000_000  // At 10,000 Hz.
pub const max_draw_time = i128(max_recorded_time) * max_ticks_per_nanosecond

pub type Milliseconds = Decimal(6)                              // Its `units` are nanoseconds.
pub type RecordedTime = Int where 0 <= it <= max_recorded_time  // In nanoseconds.

pub type PrintedMs = Decimal(2)  // Milliseconds, as a report gives them.

pub type Ticks = i128
pub type DrawTime = Ticks where 0 <= it <= max_draw_time
pub type Period = Int where 1 <= it <= ticks_per_refresh  // The time from one refresh to the next.

// Rounds up to a whole number of periods.
pub fn round_up(time: Ticks, period: Period) -> Ticks {
  claim result % period == 0 and time <= result < time + period

  (time + period - 1).floor_div(period) * period
}

// Two refreshes are a whole number of periods apart.
pub proof fn periods_between(from: Int, to: Int, period: Period) {
  require from >= 0, to >= 0, from % period == 0, to % period == 0

  claim to - from == (to / period - from / period) * period
  claim (to - from) / period == to / period - from / period
  claim if from < to { from / period < to / period and from + period <= to }
}

// Rounds nanoseconds to the nearest hundredth of a millisecond.
pub fn rounded_ms(nanoseconds: Int) -> PrintedMs {
  require nanoseconds >= 0

  PrintedMs.units((nanoseconds + 5000) / 10_000)
}

expect rounded_ms(0).text() == "0.00"
expect rounded_ms(16_666_667).text() == "16.67"
expect rounded_ms(1_004_999).text() == "1.00"
expect rounded_ms(9_995_000).text() == "10.00"
