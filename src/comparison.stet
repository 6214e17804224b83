// Feeds one recording to every arrangement as it's read, so no frame has to be kept in memory.
import ./forecast { Forecast }
import ./replay { Arrangement, Outcome, Replay, Setup, describes, drew_one_more }
import ./units { DrawTime, Ticks }

pub data TooLong {}
pub data Results { frames: Int, mean_draw_time: Ticks, outcomes: List<Outcome> }

pub type Comparison {
  replays: List<Replay>,
  forecast: Forecast,
  frames: Int = 0,
  total_draw_time: Ticks = 0,
}
  // There's one replay for each arrangement.
  claim @replays.size == Arrangement.all.size
  claim every at, replay in @replays { Int(replay.arrangement) == at }

  // Every arrangement has drawn every frame.
  claim every replay in @replays { replay.frames() == @frames and replay.is_between_frames() }

  // The forecast knows the frames that were already drawn, and no others.
  claim every replay in @replays { replay.times() == @forecast.recorded }

pub fn Comparison.new(setup: Setup, take forecast: Forecast) -> Comparison {
  proved require forecast.recorded.size == 0

  claim result.frames == 0

  var replays = List<Replay>()
  for arrangement in Arrangement.all { replays.push(Replay(arrangement, setup)) }

  Comparison { replays, forecast }
}

pub fn Comparison.add(edit self, time: DrawTime) {
  claim fails == any replay in old @replays { replay.is_out_of_time() }
  claim if succeeds { @frames == old @frames + 1 }

  // Each replay draws the frame, by a prediction that comes only from its earlier frames.
  spec predicted = (old @forecast).prediction()
  claim if succeeds {
    every at, before in old @replays {
      (old @forecast).should_predict(predicted, before.times())
        and drew_one_more(before, @replays[at], predicted, time)
    }
  }

  if @replays.any(replay => replay.is_out_of_time()) { fail TooLong {} }

  prediction = @forecast.prediction()
  for edit replay in @replays { replay.draw(prediction, time) }

  @forecast.record(time)
  @frames += 1
  @total_draw_time += time
}

// Returns none if the recording was empty.
pub fn Comparison.finish(take self) -> Results? {
  claim (result is none) == (old @frames == 0)

  // There's one outcome for each arrangement, in the table's order.
  claim if result is some(results) {
    results.outcomes.map(outcome => outcome.arrangement) == Arrangement.all
  }

  // Each has the measurements of the frames that appeared in its own replay.
  claim if result is some(results) {
    every at, outcome in results.outcomes { describes(outcome, (old @replays)[at]) }
  }

  // Every frame is counted as shown, discarded or pending.
  claim if result is some(results) {
    results.frames == old @frames and every outcome in results.outcomes {
      outcome.shown + outcome.discarded + outcome.pending == results.frames
    }
  }

  if @frames == 0 { return none }

  var outcomes = List<Outcome>()
  for replay in take @replays {
    outcomes.push(replay.finish() else panic("a replay shows at least one frame"))
  }

  Results { frames: @frames, mean_draw_time: @total_draw_time / @frames, outcomes }
}
