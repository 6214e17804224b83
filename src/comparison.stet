// Feeds one recording to every trial as it's read, so no frame has to be kept in memory.
import ./forecast { Forecast, Prediction, should_predict }
import ./replay { Outcome, Replay, describes, drew_one_more }
import ./trial { Trial }
import ./units { DrawTime, Period, Ticks }

pub data TooLong {}

pub TooLong is Shown {
  fn text(self) -> LogLine { "the replay would last over 100 years" }
}

pub data Results { frames: Int, mean_draw_time: Ticks, outcomes: List<Outcome> }

pub type Comparison {
  replays: List<Replay>,
  forecasts: List<Forecast>,  // Trials with the same history share one, since it can be large.
  pub readonly trials: ProofOnly<List<Trial>>,
  times: ProofOnly<List<DrawTime>> = proof_only([]),
  pub readonly frames: Int = 0,
  total_draw_time: Ticks = 0,
}
  // Every trial has drawn every frame.
  claim every replay in @replays { replay.frames() == @frames and replay.is_between_frames() }
  claim every replay in @replays { replay.times() == @times }

  // A forecast knows the frames that were already drawn, and no others.
  claim every forecast in @forecasts { forecast.recorded == @times }

  // There's one replay for each trial.
  claim @replays.size == @trials.size
  claim every at, replay in @replays { replay.trial == @trials[at] }

pub fn Comparison.new(trials: [Trial], period: Period) -> Comparison {
  claim result.frames == 0 and result.trials == trials

  var replays = List<Replay>(), forecasts = List<Forecast>()
  for trial in trials {
    replays.push(Replay(trial, period))
    if trial.late is some(late) and forecasts.all(forecast => forecast.history() != late.history) {
      forecasts.push(Forecast(late.history))
    }
  }

  Comparison { replays, forecasts, trials: proof_only(trials) }
}

fn prediction_for(trial: Trial, forecasts: [Forecast]) -> Prediction? {
  claim trial.late is none
    or any forecast in forecasts { should_predict(result, forecast.recorded, trial.late) }

  late = try trial.late
  forecast = forecasts.first_where(each => each.history() == late.history)
    else panic("every history has a forecast")
  forecast.prediction(late.margin)
}

pub fn Comparison.add(edit self, time: DrawTime) {
  claim fails == any replay in old @replays { replay.is_out_of_time() }
  claim if succeeds { @frames == old @frames + 1 }
  claim @trials == old @trials

  // Each replay draws the frame, by a prediction that comes only from its earlier frames and its
  // own settings.
  claim if succeeds {
    every at, before in old @replays {
      predicted = prediction_for(before.trial, old @forecasts)
      should_predict(predicted, before.times(), before.trial.late)
        and drew_one_more(before, @replays[at], predicted, time)
    }
  }

  if @replays.any(replay => replay.is_out_of_time()) { fail TooLong {} }

  for edit replay in @replays { replay.draw(prediction_for(replay.trial, @forecasts), time) }
  for edit forecast in @forecasts { forecast.record(time) }

  @times = proof_only(@times + [time])
  @frames += 1
  @total_draw_time += time
}

// Returns none if the recording was empty.
pub fn Comparison.finish(take self) -> Results? {
  claim (result is none) == (old @frames == 0)

  // There's one outcome for each trial, in the same order.
  claim if result is some(results) {
    results.outcomes.map(outcome => outcome.trial) == old @trials
  }

  // Each has the measurements of the frames that appeared in its own replay.
  claim if result is some(results) {
    every at, outcome in results.outcomes { describes(outcome, (old @replays)[at]) }
  }

  // Every frame is counted as shown, discarded or pending.
  claim if result is some(results) {
    results.frames == old @frames and every outcome in results.outcomes {
      outcome.shown + outcome.discarded + outcome.pending == results.frames
    }
  }

  if @frames == 0 { return none }

  var outcomes = List<Outcome>()
  for replay in take @replays {
    outcomes.push(replay.finish() else panic("a replay shows at least one frame"))
  }

  Results { frames: @frames, mean_draw_time: @total_draw_time / @frames, outcomes }
}
