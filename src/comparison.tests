import ./forecast { LateStart }
import ./meter { Reading }
import ./model
import ./swap_chain { BufferCount }
import ./trial { Arrangement }

// Small numbers make ties common.
type ShortTime = Int where 0 <= it <= 25
type Short = Int where 1 <= it <= 12

fn results_of(trials: [Trial], times: [Int], period: Period) -> Results {
  var comparison = Comparison(trials, period)
  for time in times { comparison.add(time) }

  comparison.finish() else panic("there are frames")
}

test "every arrangement matches the model" (
  first: ShortTime,
  rest: List<ShortTime>,
  period: Short,
  queue_buffers: BufferCount,
  history: Short,
  margin: ShortTime,
) {
  times: List<Int> = [Int(first)] + rest.map(time => Int(time))
  expect_model(times, period, queue_buffers, model.Late { history, margin })
}

test "every short recording of a few times matches the model" {
  for recording in 0..5.pow(4) {
    times = List.filled_by(4, at => [0, 1, 3, 4, 7][recording / 5.pow(at) % 5])
    expect_model(times, 3, 3, model.Late { history: 2, margin: 0 })
  }
}

data Tried { arrangement: Arrangement, queue: BufferCount, history: Short, margin: ShortTime }

test "a trial has the same outcome alone as it has among others" (
  first: ShortTime,
  rest: List<ShortTime>,
  period: Short,
  tried: List<Tried>,
) {
  times: List<Int> = [Int(first)] + rest.map(time => Int(time))
  trials = tried.map(each => {
    Trial(each.arrangement, each.queue, LateStart { history: each.history, margin: each.margin })
  })

  expect results_of(trials, times, period).outcomes
    == trials.flat_map(trial => results_of([trial], times, period).outcomes)
}

test "a recording that would overflow the clock is refused" {
  set_time_limit(120s)
  hour = i128(3600 * 10_000) * units.ticks_per_refresh  // At 10,000 Hz.
  trials = five_trials(3, LateStart { history: 1, margin: 0 })
  var comparison = Comparison(trials, units.ticks_per_refresh)
  for _ in 0..=100 * 365 * 24 { comparison.add(hour) }
  expect comparison.add(1) fails TooLong {}
  expect comparison.replays.all(replay => replay.frames() == 876_001)
}

fn five_trials(queue: BufferCount, late: LateStart) -> List<Trial> {
  Arrangement.all.map(arrangement => Trial(arrangement, queue, late))
}

fn expect_model(times: [Int], period: Period, queue_buffers: BufferCount, late: model.Late) {
  trials = five_trials(queue_buffers, LateStart { history: late.history, margin: late.margin })
  two = model.Rules { period, buffers: 2 }
  queue = model.Rules { ..two, buffers: queue_buffers }
  expect results_of(trials, times, period) == Results {
    frames: times.size,
    mean_draw_time: times.sum() / times.size,
    outcomes: [
      modeled(:double, times, two),
      modeled(:queue, times, queue),
      modeled(:mailbox, times, model.Rules { ..two, buffers: 3, is_mailbox: true }),
      modeled(:late_double, times, model.Rules { ..two, late }),
      modeled(:late_queue, times, model.Rules { ..queue, late }),
    ],
  }
}

fn modeled(arrangement: Arrangement, times: [Int], rules: model.Rules) -> Outcome {
  run = model.run(times, rules)
  pictures = run.pictures()
  delays = run.delays(rules.period)
  changes = List.filled_by(delays.size - 1, at => (delays[at + 1] - delays[at]).abs())
  is_repeat = List.filled_by(pictures.size - 1, at => pictures[at + 1] == pictures[at])
  holds = pictures.map(frame => pictures.count(each => each == frame) * rules.period)
  late = rules.late.map(each => LateStart { history: each.history, margin: each.margin })
  Outcome {
    trial: Trial { arrangement, buffers: rules.buffers, late },
    shown: delays.size,
    discarded: run.discarded.size,
    pending: run.waiting.size,
    seen: Reading {
      mean_delay: delays.sum() / delays.size,
      worst_delay: delays.max() else panic("a frame is shown"),
      refreshes: pictures.size,
      repeats: is_repeat.count(repeated => repeated),
      freeze: holds.max() else panic("a frame is shown"),
      judder: if changes.is_empty() { 0 } else { changes.sum() / changes.size },
    },
  }
}
