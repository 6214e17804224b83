// Predicts the next drawing time from the latest ones: no faster than the fastest of them, and no
// slower than the slowest plus a margin.
import ./units { DrawTime, max_draw_time }

pub type History = Int where 1 <= it <= 1_000_000  // How many frames a prediction looks back.

pub data Prediction { fastest: Int, slowest: Int }

data Span { fastest: DrawTime, slowest: DrawTime }

const no_frames = Span { fastest: max_draw_time, slowest: 0 }

fn Span.joined(self, other: Span) -> Span {
  Span { fastest: min(@fastest, other.fastest), slowest: max(@slowest, other.slowest) }
}

// Frames are taken in blocks as long as the history, so the latest ones are always the end of the
// previous block and the start of this one. That makes a frame's cost independent of the history
// (van Herk's sliding maximum).
pub type Forecast {
  margin: DrawTime,

  // Below `filled`, a slot has one frame of this block. From there on, a slot covers the previous
  // block from that position to its end.
  slots: List<Span>,
  filled: Size = 0,
  this_block: Span = no_frames,
} where filled < slots.size

pub fn Forecast.new(history: History, margin: DrawTime) -> Forecast {
  Forecast { margin, slots: List.filled(history, no_frames) }
}

// Returns none until a frame has been recorded.
pub fn Forecast.prediction(self) -> Prediction? {
  latest = @this_block.joined(@slots[@filled])
  if latest == no_frames { return none }

  Prediction { fastest: latest.fastest, slowest: latest.slowest + @margin }
}

pub fn Forecast.record(edit self, time: DrawTime) {
  frame = Span { fastest: time, slowest: time }
  @slots[@filled] = frame
  if @filled + 1 < @slots.size {
    @filled += 1
    @this_block = @this_block.joined(frame)
    return
  }

  for at in reverse 1..@slots.size { @slots[at - 1] = @slots[at - 1].joined(@slots[at]) }

  @filled = 0
  @this_block = no_frames
}
