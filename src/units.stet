// Simulated time is kept in whole nanoseconds, so that ties are exact and a replay repeats exactly.

pub const millisecond = 1_000_000
pub const second = 1000 * millisecond

// No real frame comes near this, and it keeps sums of times far from overflowing.
pub const max_draw_time = 3600 * second

pub type Milliseconds = Decimal(6)  // Its `units` are nanoseconds.
pub type DrawTime = Int where 0 <= it <= max_draw_time
pub type Period = Int where 1 <= it <= second  // The time from one refresh to the next.

// Two refreshes are a whole number of periods apart.
pub proof fn periods_between(from: Int, to: Int, period: Period) {
  require from >= 0, to >= 0, from % period == 0, to % period == 0

  claim to - from == (to / period - from / period) * period
  claim (to - from) / period == to / period - from / period
  claim if from < to { from / period < to / period and from + period <= to }
}

// Writes nanoseconds as milliseconds, to the nearest hundredth.
pub fn ms_text(nanoseconds: Int) -> Text {
  require nanoseconds >= 0

  hundredths = (nanoseconds + 5000) / 10_000
  "{hundredths / 100}.{(hundredths % 100).zero_pad(2)} ms"
}

expect ms_text(0) == "0.00 ms"
expect ms_text(16_666_667) == "16.67 ms"
expect ms_text(1_004_999) == "1.00 ms"
expect ms_text(9_995_000) == "10.00 ms"
