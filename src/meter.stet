// Measures what the viewer sees, from the frames as they appear. Times are in nanoseconds.
import ./units { Period }

pub data Reading {
  mean_delay: Int,  // From the start of a frame's drawing to the refresh that first shows it.
  worst_delay: Int,
  refreshes: Int,     // From the one that shows the first frame to the one that shows the last.
  repeats: Int,       // The refreshes among those that showed no new frame.
  longest_hold: Int,  // The longest that one frame stayed on screen.
  judder: Int,        // The mean change in delay from one shown frame to the next.
} where 0 <= repeats < refreshes

pub type Meter {
  frames: Int = 0,
  first_shown_at: Int = 0,
  last_shown_at: Int = 0,
  last_delay: Int = 0,
  worst_delay: Int = 0,
  longest_gap: Int = 0,

  // The delays of queued frames overlap, so these can be many times the length of the replay.
  total_delay: i128 = 0,
  total_change: i128 = 0,
}

pub fn Meter.new() -> Meter { Meter {} }

pub fn Meter.record(edit self, began_at: Int, shown_at: Int) {
  require began_at < shown_at

  delay = shown_at - began_at
  if @frames == 0 {
    @first_shown_at = shown_at
  } else {
    @longest_gap = max(@longest_gap, shown_at - @last_shown_at)
    @total_change += (delay - @last_delay).abs()
  }

  @frames += 1
  @last_shown_at = shown_at
  @last_delay = delay
  @worst_delay = max(@worst_delay, delay)
  @total_delay += delay
}

// Returns none if no frame was shown.
pub fn Meter.reading(self, period: Period) -> Reading? {
  if @frames == 0 { return none }

  refreshes = (@last_shown_at - @first_shown_at) / period + 1
  Reading {
    mean_delay: Int(@total_delay / @frames),
    worst_delay: @worst_delay,
    refreshes,
    repeats: refreshes - @frames,
    longest_hold: max(@longest_gap, period),  // The last frame is held for one refresh.
    judder: if @frames == 1 { 0 } else { Int(@total_change / (@frames - 1)) },
  }
}
