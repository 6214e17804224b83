import ./model

const every_ten = Setup { period: 10, queue_buffers: 3 }

fn play(arrangement: Arrangement, times: [Int], setup: Setup = every_ten) -> Outcome {
  var replay = Replay(arrangement, setup)
  for time in times { replay.draw(time) }
  replay.finish() else panic("there are frames")
}

test "with no frames there's nothing to measure" {
  expect Replay(each(Arrangement.all), every_ten).finish() is none
}

test "however fast the drawing is, each buffer in the queue adds a refresh of delay" {
  times = List.filled(50, 2)
  expect play(:double, times).seen.worst_delay == 10
  expect play(:queue, times).seen.worst_delay == 20
  expect play(:queue, times, Setup { ..every_ten, queue_buffers: 5 }).seen.worst_delay == 40
}

test "a queue hides a hitch that two buffers show" {
  times = [2, 2, 2, 15, 2, 2]

  // These begin at 0, 10, 20, 30, 50 and 60, and appear at 10, 20, 30, 50, 60 and 70.
  expect play(:double, times).seen == Reading {
    mean_delay: 11,
    worst_delay: 20,
    refreshes: 7,
    repeats: 1,
    longest_hold: 20,
    judder: 4,
  }

  queued = play(:queue, times)
  expect queued.seen.repeats == 0 and queued.shown == 5 and queued.pending == 1
}

test "a mailbox trades wasted frames for delay" {
  // These finish at 3, 6, 9 and so on. The refreshes show those that began at 6, 15 and 27.
  outcome = play(:mailbox, List.filled(10, 3))
  expect outcome.shown == 3 and outcome.discarded == 7 and outcome.pending == 0
  expect outcome.seen.mean_delay == 4 and outcome.seen.worst_delay == 5
}

test "a frame that finishes exactly at a refresh makes it" {
  expect play(:double, [10, 10, 10]).seen.repeats == 0
  expect play(:double, [11, 11, 11]).seen.repeats == 2
}

test "a long stall is counted exactly" {
  seen = play(:double, [1, 3600 * second], Setup { ..every_ten, period: 1 }).seen
  expect seen.repeats == 3600 * second - 1
}

test "a replay that would overflow the clock is refused" {
  var replay = Replay(:queue, every_ten)
  replay.now = max_clock
  replay.next_refresh = max_clock + 10
  replay.draw(3600 * second)
  expect replay.draw(1) fails TooLong {}
}

// Small numbers make ties common.
type ShortTime = Int where 0 <= it <= 25
type ShortPeriod = Int where 1 <= it <= 12

test "every arrangement matches the model" (
  first: ShortTime,
  rest: List<ShortTime>,
  period: ShortPeriod,
  queue_buffers: BufferCount,
) {
  times: List<Int> = [Int(first)] + rest.map(time => Int(time))
  for arrangement in Arrangement.all {
    rules = match arrangement {
      :double => model.Rules { period, buffers: 2 }
      :queue => model.Rules { period, buffers: queue_buffers }
      :mailbox => model.Rules { period, buffers: 3, is_mailbox: true }
    }

    expect play(arrangement, times, Setup { period, queue_buffers })
      == modeled(arrangement, times, rules)
  }
}

fn modeled(arrangement: Arrangement, times: [Int], rules: model.Rules) -> Outcome {
  run = model.run(times, rules)
  pictures = run.pictures()
  delays = run.delays(rules.period)
  changes = List.filled_by(delays.size - 1, at => (delays[at + 1] - delays[at]).abs())
  is_repeat = List.filled_by(pictures.size - 1, at => pictures[at + 1] == pictures[at])
  holds = pictures.map(frame => pictures.count(each => each == frame) * rules.period)
  Outcome {
    arrangement,
    buffers: rules.buffers,
    shown: delays.size,
    discarded: run.discarded.size,
    pending: run.waiting.size,
    seen: Reading {
      mean_delay: delays.sum() / delays.size,
      worst_delay: delays.max() else panic("a frame is shown"),
      refreshes: pictures.size,
      repeats: is_repeat.count(repeated => repeated),
      longest_hold: holds.max() else panic("a frame is shown"),
      judder: if changes.is_empty() { 0 } else { changes.sum() / changes.size },
    },
  }
}
