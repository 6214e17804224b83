// Feeds one recording to every arrangement as it's read, so no frame has to be kept in memory.
import ./forecast { Forecast }
import ./replay { Arrangement, Outcome, Replay, Setup }
import ./units { DrawTime }

pub data Results { frames: Int, mean_draw_time: Int, outcomes: List<Outcome> }

pub type Comparison {
  replays: List<Replay>,
  forecast: Forecast,
  frames: Int = 0,
  total_draw_time: Int = 0,
}

pub fn Comparison.new(setup: Setup, take forecast: Forecast) -> Comparison {
  Comparison { replays: Arrangement.all.map(arrangement => Replay(arrangement, setup)), forecast }
}

pub fn Comparison.add(edit self, time: DrawTime) {
  prediction = @forecast.prediction()
  for edit replay in @replays { replay.draw(prediction, time) }

  @forecast.record(time)
  @frames += 1
  @total_draw_time += time
}

// Returns none if the recording was empty.
pub fn Comparison.finish(take self) -> Results? {
  if @frames == 0 { return none }

  var outcomes = List<Outcome>()
  for replay in take @replays {
    outcomes.push(replay.finish() else panic("a replay shows at least one frame"))
  }

  Results { frames: @frames, mean_draw_time: @total_draw_time / @frames, outcomes }
}
