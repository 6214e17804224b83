// Measures what the viewer sees, from the frames as they appear.
import ./swap_chain { Frame }
import ./units { Period, Ticks, periods_between }

// A frame, and the time of the refresh that first showed it.
pub data Showing { frame: Frame, at: Ticks }

pub spec fn delay_of(showing: Showing) -> Int { showing.at - showing.frame.began_at }

pub data Reading {
  mean_delay: Ticks,  // From the start of a frame's drawing to the refresh that first shows it.
  worst_delay: Ticks,
  refreshes: Int,  // From the one that shows the first frame to the one that shows the last.
  repeats: Int,    // The refreshes among those that showed no new frame.
  freeze: Ticks,   // The longest that one frame stayed on screen.
  judder: Ticks,   // The mean change in delay from one shown frame to the next.
} where 0 <= repeats < refreshes

// The measurements that decide the recommendation.
pub spec fn measures(reading: Reading, showings: [Showing], period: Period) -> Bool {
  if showings.size == 0 { return false }

  // Refresh n comes at n periods.
  with_new_frame = showings.map(showing => showing.at / period)
  refreshes = range_list(with_new_frame[0], with_new_frame[showings.size - 1] + 1)
  reading.mean_delay == showings.sum(showing => delay_of(showing)) / showings.size
    and reading.refreshes == refreshes.size
    and reading.repeats == refreshes.count(refresh => not with_new_frame.has(refresh))
    and reading.freeze == max(longest_gap_of(showings), period)
    and reading.judder == total_change_of(showings) / max(showings.size - 1, 1)
}

// The longest time from one frame's appearance to the next.
spec fn longest_gap_of(showings: [Showing]) -> Int {
  claim every later in 1..showings.size { showings[later].at - showings[later - 1].at <= result }

  last = showings.size - 1
  if last <= 0 { return 0 }
  max(longest_gap_of(showings[..last]), showings[last].at - showings[last - 1].at)
}

// The changes in delay from each frame to the next, up or down, added together.
spec fn total_change_of(showings: [Showing]) -> Int {
  last = showings.size - 1
  if last <= 0 { return 0 }
  change = delay_of(showings[last]) - delay_of(showings[last - 1])
  total_change_of(showings[..last]) + max(change, -change)
}

pub type Meter {
  pub readonly period: Period,
  pub readonly showings: ProofOnly<List<Showing>> = proof_only([]),
  frames: Int = 0,
  first_shown_at: Ticks = 0,
  last_shown_at: Ticks = 0,
  last_delay: Ticks = 0,
  worst_delay: Ticks = 0,
  longest_gap: Ticks = 0,
  total_delay: Ticks = 0,
  total_change: Ticks = 0,
}
  // Frames appear only at refreshes, and a refresh shows one new frame at most.
  claim every showing in @showings { showing.at % @period == 0 }
  claim every showing in @showings { 0 <= showing.frame.began_at < showing.at }
  claim every later in 1..@showings.size { @showings[later - 1].at < @showings[later].at }

  // The running figures are those of the frames that appeared.
  claim @frames == @showings.size
  claim @total_delay == @showings.sum(showing => delay_of(showing))
  claim @longest_gap == longest_gap_of(@showings) and @total_change == total_change_of(@showings)
  claim if @showings.last() is some(latest) { @last_delay == delay_of(latest) }
  claim if @showings.size > 0 {
    @first_shown_at == @showings[0].at and @last_shown_at == @showings[@showings.size - 1].at
  }

pub fn Meter.new(period: Period) -> Meter { Meter { period } }

pub fn Meter.record(edit self, frame: Frame, shown_at: Ticks) {
  proved require 0 <= frame.began_at < shown_at and shown_at % @period == 0
  proved require every earlier in @showings { earlier.at < shown_at }

  claim @showings == old @showings + [Showing { frame, at: shown_at }]

  delay = shown_at - frame.began_at
  if @frames == 0 {
    @first_shown_at = shown_at
  } else {
    @longest_gap = max(@longest_gap, shown_at - @last_shown_at)
    @total_change += (delay - @last_delay).abs()
  }

  @frames += 1
  @last_shown_at = shown_at
  @last_delay = delay
  @worst_delay = max(@worst_delay, delay)
  @total_delay += delay
  @showings = proof_only(@showings + [Showing { frame, at: shown_at }])
}

// Returns none if no frame was shown.
pub fn Meter.reading(self) -> Reading? {
  claim (result is none) == (@showings.size == 0)
  claim if result is some(reading) { measures(reading, @showings, @period) }

  // If no repeat is reported, then no frame stayed on screen for longer than one refresh.
  claim if result is some(reading) and reading.repeats == 0 {
    every later in 1..@showings.size { @showings[later].at == @showings[later - 1].at + @period }
  }

  if @frames == 0 { return none }

  prove every later in 1..@showings.size {
    @showings[later - 1].at / @period < @showings[later].at / @period
  }

  proof count_skipped(@showings.map(showing => showing.at / @period))
  proof periods_between(@first_shown_at, @last_shown_at, @period)

  refreshes = Int((@last_shown_at - @first_shown_at) / @period) + 1
  Reading {
    mean_delay: @total_delay / @frames,
    worst_delay: @worst_delay,
    refreshes,
    repeats: refreshes - @frames,
    freeze: max(@longest_gap, @period),  // The last frame is held for one refresh.
    judder: if @frames == 1 { 0 } else { @total_change / (@frames - 1) },
  }
}

// How many numbers a rising list skips between its first and its last.
proof fn count_skipped(rising: [Int]) {
  require rising.size > 0, every at in 1..rising.size { rising[at - 1] < rising[at] }

  spec first = rising[0]
  spec end = rising[rising.size - 1] + 1
  claim every number in rising { first <= number < end }
  claim range_list(first, end).count(number => not rising.has(number)) == end - first - rising.size
  claim if end - first == rising.size {
    every at in 1..rising.size { rising[at] == rising[at - 1] + 1 }
  }

  if rising.size > 1 {
    spec earlier = rising[..rising.size - 1]
    spec middle = earlier[earlier.size - 1] + 1
    count_skipped(earlier)
    prove range_list(first, middle).count(number => not rising.has(number))
      == range_list(first, middle).count(number => not earlier.has(number))
    prove range_list(middle, end - 1).count(number => not rising.has(number)) == end - 1 - middle
  }
}
