// Chooses the trials: each arrangement, with every combination of the settings that it uses.
import ./display { Display }
import ./forecast { History, LateStart }
import ./swap_chain { max_buffers }
import ./trial { Arrangement, Trial }
import ./units { Milliseconds }

pub type QueueBuffers = Int where 3 <= it <= max_buffers
pub type Margin = Milliseconds where 0 <= it <= 1000

// The values to try for each setting.
pub data Choices { queues: List<QueueBuffers>, histories: List<History>, margins: List<Margin> }
  where queues.size > 0, histories.size > 0, margins.size > 0

// The help in main.stet gives these defaults too.
pub const defaults = Choices { queues: [3], histories: [30], margins: [1] }

pub const searched = Choices {
  queues: [3, 4, 5],
  histories: [1, 3, 10, 30, 100],
  margins: [0, 0.5, 1, 2, 4],
}

// Fixes each setting that was given.
pub fn Choices.fixing(self, queue: QueueBuffers?, history: History?, margin: Margin?) -> Choices {
  Choices {
    queues: if queue is some(given) { [given] } else { @queues },
    histories: if history is some(given) { [given] } else { @histories },
    margins: if margin is some(given) { [given] } else { @margins },
  }
}

// Each history with each margin, which is converted to ticks.
fn Choices.late_starts(self, display: Display) -> List<LateStart> {
  claim result.size > 0

  margins = @margins.map(margin => display.ticks(margin.units))
  @histories.flat_map(history => margins.map(margin => LateStart { history, margin }))
}

pub fn Choices.trials(self, display: Display) -> List<Trial> {
  claim every arrangement in Arrangement.all {
    any trial in result { trial.arrangement == arrangement }
  }

  late_starts = @late_starts(display)
  var trials = List<Trial>()
  for arrangement in Arrangement.all { trials += trials_of(arrangement, @queues, late_starts) }

  trials
}

fn trials_of(
  arrangement: Arrangement,
  queues: [QueueBuffers],
  late_starts: [LateStart],
) -> List<Trial> {
  claim every trial in result { trial.arrangement == arrangement }
  claim if queues.size > 0 and late_starts.size > 0 { result.size > 0 }

  // Combinations that differ only in an unused setting are the same trial.
  combinations = queues.flat_map(queue => late_starts.map(late => Trial(arrangement, queue, late)))
  Set.of(combinations).keys()
}
