// Chooses the trials: each arrangement, with every combination of the settings that it uses.
import ./display { Display }
import ./forecast { History, LateStart }
import ./swap_chain { max_buffers }
import ./trial { Arrangement, Trial }
import ./units { Milliseconds }

pub type QueueBuffers = Int where 3 <= it <= max_buffers
pub type Margin = Milliseconds where 0 <= it <= 1000

// The values to try for each setting.
pub data Choices { queues: List<QueueBuffers>, histories: List<History>, margins: List<Margin> }
  where queues.size > 0, histories.size > 0, margins.size > 0

// The help in main.stet gives these defaults too.
pub const defaults = Choices { queues: [3], histories: [30], margins: [1] }

pub const searched = Choices {
  queues: [3, 4, 5],
  histories: [1, 3, 10, 30, 100],
  margins: [0, 0.5, 1, 2, 4],
}

// Fixes each setting that was given.
pub fn Choices.fixing(self, queue: QueueBuffers?, history: History?, margin: Margin?) -> Choices {
  Choices {
    queues: if queue is some(given) { [given] } else { @queues },
    histories: if history is some(given) { [given] } else { @histories },
    margins: if margin is some(given) { [given] } else { @margins },
  }
}

pub fn Choices.trials(self, display: Display) -> List<Trial> {
  var trials = List<Trial>()
  for arrangement in Arrangement.all {
    for queue in @queues {
      for history in @histories {
        for margin in @margins {
          // Combinations that differ only in an unused setting are the same trial.
          late = LateStart { history, margin: display.ticks(margin.units) }
          trials.push_unique(Trial(arrangement, queue, late))
        }
      }
    }
  }

  trials
}
