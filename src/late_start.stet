// Chooses when to begin a frame, so that the pen is read as late as possible.
import ./forecast { Prediction }
import ./units { Period, Ticks, round_up }

// The refreshes that a new frame could have: the first one that no waiting frame will take, and all
// those after it.
pub data OpenRefreshes { first: Ticks, period: Period }

// The refresh that shows a frame which is finished at this time.
pub spec fn shown_at(open: OpenRefreshes, finish: Int) -> Int {
  open.first + Int(max(finish - open.first, 0)).ceil_div(open.period) * open.period
}

// Returns when to begin a frame that could begin at `ready`.
//
// It aims for the refresh that the fastest prediction could make, and leaves time for the slowest.
// Aiming by the slowest too would halve the frame rate for as long as one hitch was remembered.
pub fn begin_time(ready: Ticks, open: OpenRefreshes, prediction: Prediction) -> Ticks {
  claim result >= ready

  // Waiting never costs a frame its refresh, if its time is within the prediction.
  claim every time in prediction.fastest..=prediction.slowest {
    shown_at(open, result + time) == shown_at(open, ready + time)
  }

  // Any later, and the slowest frame would miss the refresh that the fastest could have made.
  claim if prediction.slowest > 0 {
    shown_at(open, result + 1 + prediction.slowest) > shown_at(open, ready + prediction.fastest)
  }

  overrun = ready + prediction.fastest - open.first
  target = if overrun <= 0 { open.first } else { open.first + round_up(overrun, open.period) }

  // Even a frame that takes no time has to begin before its refresh, and not at it.
  max(ready, target - max(prediction.slowest, 1))
}

test "a frame begins just in time for its slowest prediction" {
  open = OpenRefreshes { first: 110, period: 10 }
  expect begin_time(100, open, Prediction { fastest: 2, slowest: 4 }) == 106
  expect begin_time(100, open, Prediction { fastest: 12, slowest: 14 }) == 106
  expect begin_time(100, open, Prediction { fastest: 0, slowest: 0 }) == 109

  // After a hitch, it begins at once instead of giving up the next refresh.
  expect begin_time(100, open, Prediction { fastest: 2, slowest: 14 }) == 100

  // If that refresh is already taken, there's time to wait.
  expect begin_time(90, open, Prediction { fastest: 2, slowest: 14 }) == 96
}
