// Predicts the next drawing time from the latest ones: no faster than the fastest of them, and no
// slower than the slowest plus a margin.
import ./units { DrawTime, Ticks, max_draw_time }

const max_history = 1_000_000

pub type History = Int where 1 <= it <= max_history  // How many frames a prediction looks back.

pub data LateStart { history: History, margin: DrawTime }
pub data Prediction { fastest: Ticks, slowest: Ticks }

// Whether this is the prediction that should follow these times. There's none without a late start.
pub spec fn should_predict(prediction: Prediction?, times: [DrawTime], late: LateStart?) -> Bool {
  settings = late else return prediction is none
  predicted = prediction else return times.size == 0
  oldest = max(times.size - settings.history, 0)
  spans(predicted.fastest, predicted.slowest - settings.margin, times, oldest, times.size)
}

// Whether these are the least and the greatest of the times from `from` up to `to`.
spec fn spans(fastest: Int, slowest: Int, times: [DrawTime], from: Int, to: Int) -> Bool {
  0 <= from < to <= times.size
    and (every at in from..to { fastest <= times[at] <= slowest })
    and (any at in from..to { times[at] == fastest })
    and (any at in from..to { times[at] == slowest })
}

data Span { fastest: DrawTime, slowest: DrawTime }

const no_frames = Span { fastest: max_draw_time, slowest: 0 }

fn Span.joined(self, other: Span) -> Span {
  Span { fastest: min(@fastest, other.fastest), slowest: max(@slowest, other.slowest) }
}

// Positions before the first frame add nothing.
spec fn span_of(times: [DrawTime], from: Int, to: Int) -> Span {
  decreases max(to, 0)

  if to <= from or to <= 0 or to > times.size { return no_frames }
  span_of(times, from, to - 1).joined(Span { fastest: times[to - 1], slowest: times[to - 1] })
}

// Frames are taken in blocks as long as the history, so the latest ones are always the end of the
// previous block and the start of this one. That makes a frame's cost independent of the history
// (van Herk's sliding maximum).
pub type Forecast {
  pub readonly recorded: ProofOnly<List<DrawTime>> = proof_only([]),

  // Below `filled`, a slot has one frame of this block. From there on, a slot covers the previous
  // block from that position to its end.
  slots: List<Span>,
  filled: Size = 0,
  this_block: Span = no_frames,
} where filled < slots.size <= max_history
  claim @filled <= @recorded.size
  claim @this_block == span_of(@recorded, @recorded.size - @filled, @recorded.size)
  claim every at, slot in @slots {
    start = @recorded.size - @filled
    if at < @filled {
      slot == span_of(@recorded, start + at, start + at + 1)
    } else {
      slot == span_of(@recorded, start - @slots.size + at, start)
    }
  }

pub fn Forecast.new(history: History) -> Forecast {
  claim result.recorded.size == 0 and result.history() == history

  Forecast { slots: List.filled(history, no_frames) }
}

pub fn Forecast.history(self) -> History { @slots.size }

// Returns none until a frame has been recorded.
pub fn Forecast.prediction(self, margin: DrawTime) -> Prediction? {
  claim should_predict(result, @recorded, LateStart { history: @history(), margin })

  spec oldest = @recorded.size - @slots.size
  proof span_splits(@recorded, oldest, @recorded.size - @filled, @recorded.size)
  proof span_is_tight(@recorded, oldest, @recorded.size)

  latest = @this_block.joined(@slots[@filled])
  if latest == no_frames { return none }

  Prediction { fastest: latest.fastest, slowest: latest.slowest + margin }
}

pub fn Forecast.record(edit self, time: DrawTime) {
  claim @recorded == old @recorded + [time]
  claim @history() == old @history()

  spec start = @recorded.size - @filled
  @recorded = proof_only(@recorded + [time])

  frame = Span { fastest: time, slowest: time }
  @slots[@filled] = frame
  if @filled + 1 < @slots.size {
    @filled += 1
    @this_block = @this_block.joined(frame)
    return
  }

  for at in reverse 1..@slots.size {
    // The slots that are done reach to the end of the block. The others still have one frame each.
    invariant every position, slot in @slots {
      end = if position < at - 1 { start + position + 1 } else { @recorded.size }
      slot == span_of(@recorded, start + position, end)
    }

    proof span_splits(@recorded, start + at - 1, start + at, @recorded.size)
    @slots[at - 1] = @slots[at - 1].joined(@slots[at])
  }

  @filled = 0
  @this_block = no_frames
}

proof fn span_splits(times: [DrawTime], from: Int, middle: Int, to: Int) {
  require from <= middle <= to <= times.size
  decreases to - middle

  claim span_of(times, from, to) == span_of(times, from, middle).joined(span_of(times, middle, to))

  if middle < to { span_splits(times, from, middle, to - 1) }
}

proof fn span_is_tight(times: [DrawTime], from: Int, to: Int) {
  require to <= times.size

  spec span = span_of(times, from, to)
  claim if max(from, 0) < to { spans(span.fastest, span.slowest, times, max(from, 0), to) }

  if max(from, 0) < to { span_is_tight(times, from, to - 1) }
}

proof fn span_ignores_later(times: [DrawTime], later: DrawTime, from: Int, to: Int) {
  about span_of(times + [later], from, to)
  claim if to <= times.size {
    span_of(times + [later], from, to) == span_of(times, from, to)
  }

  if to > 0 { span_ignores_later(times, later, from, to - 1) }
}
