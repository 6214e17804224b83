import ./forecast { Forecast, LateStart }
import ./trial { Arrangement }

const settings = LateStart { history: 3, margin: 1 }

fn play(arrangement: Arrangement, times: [Int], period: Period = 10, queue: Int = 3) -> Outcome {
  var replay = Replay(Trial(arrangement, queue, settings), period)
  var forecast = Forecast(settings.history)
  for time in times {
    replay.draw(forecast.prediction(settings.margin), time)
    forecast.record(time)
  }

  replay.finish() else panic("there are frames")
}

test "with no frames there's nothing to measure" {
  expect Replay(Trial(each(Arrangement.all), 3, settings), 10).finish() is none
}

test "however fast the drawing is, each buffer in the queue adds a refresh of delay" {
  times = List.filled(50, 2)
  expect play(:double, times).seen.worst_delay == 10
  expect play(:queue, times).seen.worst_delay == 20
  expect play(:queue, times, queue: 5).seen.worst_delay == 40
}

test "a queue hides a hitch that two buffers show" {
  times = [2, 2, 2, 15, 2, 2]

  // These begin at 0, 10, 20, 30, 50 and 60, and appear at 10, 20, 30, 50, 60 and 70.
  expect play(:double, times).seen
    == Reading { mean_delay: 11, worst_delay: 20, refreshes: 7, repeats: 1, freeze: 20, judder: 4 }

  queued = play(:queue, times)
  expect queued.seen.repeats == 0 and queued.shown == 5 and queued.pending == 1
}

test "a mailbox trades wasted frames for delay" {
  // These finish at 3, 6, 9 and so on. The refreshes show those that began at 6, 15 and 27.
  outcome = play(:mailbox, List.filled(10, 3))
  expect outcome.shown == 3 and outcome.discarded == 7 and outcome.pending == 0
  expect outcome.seen.mean_delay == 4 and outcome.seen.worst_delay == 5
}

test "a frame that finishes exactly at a refresh makes it" {
  expect play(:double, [10, 10, 10]).seen.repeats == 0
  expect play(:double, [11, 11, 11]).seen.repeats == 2
}

test "a long stall is counted exactly" {
  seen = play(:double, [1, 3600 * second], period: 1).seen
  expect seen.repeats == 3600 * second - 1
}

test "a late start cuts the delay to the drawing time and the margin" {
  // The first frame has no prediction, so it begins at once.
  seen = play(each(:late_double, :late_queue), List.filled(50, 2)).seen
  expect seen.mean_delay == 3 and seen.worst_delay == 10 and seen.repeats == 0
}

test "a late start misses a refresh when a frame is slower than predicted" {
  expect play(:late_double, [2, 2, 3, 2]).seen.repeats == 0
  expect play(:late_double, [2, 2, 4, 2]).seen.repeats == 1
}

test "only a queue can begin early enough for a hitch that it expects" {
  times = [15, 2, 2, 15, 2, 2, 15, 2]
  expect play(:late_double, times).seen.repeats == 2
  expect play(:late_queue, times).seen.repeats == 0
}

// Rule 5 in NOTES.md only covers the frame that waits.
test "a late start spends the slack that a second hitch would have needed" {
  times = [15, 2, 2, 15, 15, 2]
  expect play(:queue, times).seen.repeats == 0
  expect play(:late_queue, times).seen.repeats == 1
}

test "a late queue repeats more if drawing is steadily slower than the display" {
  // A plain queue shows ten of these in 11 refreshes, and a late one shows two in three.
  times = List.filled(100, 11)
  expect play(:queue, times).seen.repeats == 9
  expect play(:late_queue, times).seen.repeats == 49
}

test "with two buffers, steady drawing is never worse for starting late" (time: u8, frames: u8) {
  times = List.filled(Int(frames) + 1, Int(time))
  late = play(:late_double, times).seen
  early = play(:double, times).seen
  expect late.repeats == early.repeats and late.mean_delay <= early.mean_delay
}
