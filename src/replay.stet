// Plays drawing times through one arrangement of buffers, against a display that refreshes at every
// multiple of its period.
//
// The pen is read as a frame begins, and one frame is drawn at a time. Events at the same instant
// happen in this order: a frame finishes, the display refreshes, and the next frame begins.
import ./forecast { Prediction }
import ./late_start { OpenRefreshes }
import ./meter { Meter, Reading, Showing, measures }
import ./swap_chain { Frame, SwapChain, blank }
import ./timeline { Drawing, Pipeline, finish_of, first_chance, is_due_at, refresh_from, was_drawn }
import ./trial { Trial }
import ./units { DrawTime, Period, Ticks, periods_between, round_up, second }

// This is 100 years at the highest rate, and longer at any other.
const max_clock = i128(100 * 365 * 24 * 3600 * second) * units.max_ticks_per_nanosecond

pub data Outcome { trial: Trial, shown: Int, discarded: Int, pending: Int, seen: Reading }

pub type Replay {
  pub readonly trial: Trial,
  period: Period,
  chain: SwapChain,
  meter: Meter,
  now: Ticks = 0,  // When the latest frame was finished, or will be.
  next_refresh: Ticks,
  pub readonly drawings: ProofOnly<List<Drawing>> = proof_only([]),
}
  // The rules about time.
  claim timeline.only_finished_frames_appear(@drawings, @meter.showings)
  claim timeline.screen_is_never_drawn_into(@drawings, @meter.showings)
  claim every showing in @meter.showings { is_due_at(showing.at, showing.frame, @drawings) }
  claim timeline.none_is_lost_before(@next_refresh, @drawings, @meter.showings)

  // The frames that are measured are the ones that the chain put on screen and counted as shown.
  claim @meter.showings.map(showing => showing.frame) == @chain.appeared

  claim @chain.keeps == @trial.arrangement.keeps and @meter.period == @period
  claim @chain.buffer_count == @trial.buffers
  claim if @chain.keeps is :newest { @chain.buffer_count == 3 }

  // The next refresh is later than all that has happened.
  claim @now >= 0
  claim @next_refresh > 0 and @next_refresh % @period == 0
  claim every showing in @meter.showings { showing.at < @next_refresh }
  claim every frame in @chain.waiting { 0 <= frame.began_at < @next_refresh }
  claim if @chain.drawing is some(frame) { 0 <= frame.began_at < @next_refresh }

  // The chain holds the frames that were drawn, and each is finished by then unless it's being
  // drawn.
  claim @drawings.size == @chain.begun
  claim @now == if @drawings.last() is some(drawing) { finish_of(drawing) } else { 0 }
  claim every at, frame in @chain.waiting {
    is_due_at(@next_refresh + at * @period, frame, @drawings)
  }
  claim if @chain.drawing is some(frame) { was_drawn(frame, @drawings) }
  claim every at, drawing in @drawings {
    finish_of(drawing) <= @next_refresh or @chain.drawing?.number == at + 1
  }

  // A frame that's gone before its refresh has left that refresh to one that's waiting.
  claim every at, drawing in @drawings {
    if at < @chain.shown + @chain.discarded and drawing.due >= @next_refresh {
      drawing.due == @next_refresh and @chain.waiting.size > 0
    }
  }

  // A frame that has left a queue has had its refresh.
  claim if @chain.keeps is :every_frame {
    every at, drawing in @drawings { at >= @chain.shown or drawing.due + @period <= @next_refresh }
  }

  // The frame that's being drawn will take the first open refresh that it's finished for.
  claim if @chain.drawing is some(frame) {
    earliest = earliest_refresh(frame, @now, @period)
    @next_refresh <= earliest
      and is_due_at(max(earliest, first_open(@chain, @next_refresh, @period)), frame, @drawings)
  }

// The first refresh that could show this frame if no other were waiting. The `+ 1` is for a frame
// that takes no time: if it begins at a refresh, that refresh has already happened.
spec fn earliest_refresh(frame: Frame, finished_at: Int, period: Period) -> Int {
  refresh_from(max(finished_at, frame.began_at + 1), period)
}

// The first refresh that no waiting frame would keep from a new one.
spec fn first_open(chain: SwapChain, next_refresh: Int, period: Period) -> Int {
  if chain.keeps is :newest { next_refresh } else { next_refresh + chain.waiting.size * period }
}

spec fn Replay.pipeline(self) -> Pipeline {
  Pipeline { period: @period, buffers: @chain.buffer_count, keeps: @chain.keeps }
}

pub fn Replay.new(trial: Trial, period: Period) -> Replay {
  claim result.trial == trial and result.frames() == 0 and result.times().size == 0
  claim result.is_between_frames()

  Replay {
    trial,
    period,
    chain: SwapChain(trial.buffers, trial.arrangement.keeps),
    meter: Meter(period),
    next_refresh: period,
  }
}

// How many frames have been drawn.
pub fn Replay.frames(self) -> Int { @chain.begun }

// How `draw` finds and leaves a replay.
pub spec fn Replay.is_between_frames(self) -> Bool {
  @chain.drawing is none
    and @next_refresh - @period <= @now <= @next_refresh
    and (@chain.waiting.size > 0) == (@chain.begun > 0)
}

// The times that its frames took, in order.
pub spec fn Replay.times(self) -> [DrawTime] { @drawings.map(drawing => drawing.time) }

// Whether the replay should stop, well before its count of refreshes could overflow.
pub fn Replay.is_out_of_time(self) -> Bool { @now > max_clock }

spec fn Replay.should_begin_at(self, begin: Int, prediction: Prediction?) -> Bool {
  plan = if @trial.arrangement.starts_late { prediction } else { none }
  timeline.begins_on_time(@drawings, @pipeline(), begin, plan)
}

// A new frame begins when it should, and is due at the first refresh that could show it. No earlier
// frame is disturbed.
pub spec fn drew_one_more(
  before: Replay,
  after: Replay,
  prediction: Prediction?,
  time: DrawTime,
) -> Bool {
  drawing = after.drawings.last() else return false
  after.drawings == before.drawings + [drawing]
    and after.pipeline() == before.pipeline()
    and drawing.time == time
    and before.should_begin_at(drawing.frame.began_at, prediction)
    and drawing.due
      == first_chance(before.drawings, before.pipeline(), drawing.frame.began_at, time)
}

// Draws the next frame, which turns out to take `time`.
pub fn Replay.draw(edit self, prediction: Prediction?, time: DrawTime) {
  proved require @is_between_frames()

  claim @frames() == old @frames() + 1 and @is_between_frames()
  claim @times() == old @times() + [time]
  claim drew_one_more(old self, self, prediction, time)

  begin = @begin_time(prediction)
  @refresh_through(begin)
  @begin_frame(begin, time)

  // `now` has moved on to when the frame finishes. Stop a tick short of that, since a frame that
  // finishes exactly at a refresh makes it.
  @refresh_through(@now - 1)
  @finish_frame()
}

fn Replay.begin_frame(edit self, begin: Ticks, time: DrawTime) {
  proved require @chain.drawing is none and @chain.free.size > 0
  proved require begin >= 0 and @next_refresh - @period <= begin < @next_refresh

  spec due = first_chance(old @drawings, old @pipeline(), begin, time)
  claim @chain.drawing is some(frame)
    and frame.began_at == begin
    and @drawings == old @drawings + [Drawing { frame, time, due }]
  claim @now == begin + time and @next_refresh == old @next_refresh
  claim @trial == old @trial and @pipeline() == old @pipeline()

  @chain.begin_frame(begin)
  @now = begin + time

  spec drawing = Drawing { frame: @chain.drawing else blank, time, due }
  spec earliest = earliest_refresh(drawing.frame, @now, @period)
  proof periods_between(earliest, @next_refresh, @period)
  prove due == max(earliest, first_open(@chain, @next_refresh, @period))
  prove every showing in @meter.showings { showing.at <= begin } by {
    periods_between(showing.at, @next_refresh, @period)
  }

  // Its buffer was free and every flip so far is past, so it isn't drawing into the screen.
  proof timeline.safe_to_begin(@drawings, @meter.showings, drawing)
  @drawings = proof_only(@drawings + [drawing])
}

fn Replay.finish_frame(edit self) {
  proved require @chain.drawing is not none and @now <= @next_refresh

  claim @chain.drawing is none and @chain.waiting.size > 0
  claim @pipeline() == old @pipeline()

  spec earliest = earliest_refresh(@chain.drawing else blank, @now, @period)
  prove @next_refresh == earliest
  @chain.finish_frame()
}

// When the next frame will begin. This isn't told how long the frame will really take.
fn Replay.begin_time(self, prediction: Prediction?) -> Ticks {
  proved require @is_between_frames()

  claim @should_begin_at(result, prediction)
  claim result >= @now and (result >= @next_refresh or @chain.free.size > 0)

  // If every buffer is in use then a frame is waiting, so the next refresh frees one.
  ready = if @chain.free.is_empty() { @next_refresh } else { @now }
  prove ready == timeline.ready_at(@drawings, @pipeline())
  if not @trial.arrangement.starts_late { return ready }

  open = OpenRefreshes { first: @next_refresh + @chain.waiting.size * @period, period: @period }

  // These really are the refreshes that are open.
  prove ready < open.first
  prove open.first == (@drawings.last()?.due else 0) + @period
  prove open.first % @period == 0
  proof open_refreshes_agree(@drawings, @pipeline(), open)

  late_start.begin_time(ready, open, prediction else return ready)
}

// Runs every refresh up to and including `time`. A long stall takes no longer than a short one.
fn Replay.refresh_through(edit self, time: Ticks) {
  proved require @chain.drawing is none or time < @now

  claim @frames() == old @frames() and @chain.drawing == old @chain.drawing
  claim @trial == old @trial and @pipeline() == old @pipeline()
  claim @now == old @now and @drawings == old @drawings

  claim @next_refresh > time and @next_refresh >= old @next_refresh
  claim @next_refresh <= max(old @next_refresh, time + @period)

  // A refresh frees a buffer if a frame is waiting, and never takes one.
  claim @chain.free.size >= old @chain.free.size
  claim if old @next_refresh <= time and old @chain.waiting.size > 0 { @chain.free.size > 0 }

  // `finish` runs just the next refresh, and has to know what it shows.
  claim if time == old @next_refresh { @meter.showings == old @final_showings() }

  while @next_refresh <= time {
    // This carries that last claim through the loop, which then runs just once. Before the refresh,
    // the final showings are still to come, and after it the meter has them.
    invariant if time == old @next_refresh {
      @next_refresh >= time
        and old @final_showings()
          == if @next_refresh == time { @final_showings() } else { @meter.showings }
    }

    if @chain.waiting.is_empty() {
      // No frame is due at a refresh that's skipped.
      spec skipped_from = @next_refresh
      @next_refresh = round_up(time + 1, @period)
      spec earliest = earliest_refresh(@chain.drawing else blank, @now, @period)
      proof periods_between(earliest, @next_refresh, @period)
      prove every at, drawing in @drawings {
        drawing.due < skipped_from or (at + 1 == @chain.begun and drawing.due >= @next_refresh)
      }

      return
    }

    spec next = Showing { frame: @chain.waiting[0], at: @next_refresh }
    prove every at, drawing in @drawings {
      at < next.frame.number or drawing.due >= @next_refresh + @period
    } by {
      prove if next.frame.number <= at < next.frame.number - 1 + @chain.waiting.size {
        @chain.waiting[at + 1 - next.frame.number].number == at + 1
      }
    }

    proof timeline.showing_loses_none(@drawings, @meter.showings, next, @next_refresh + @period)
    @chain.flip()
    @meter.record(@chain.on_screen, @next_refresh)
    @next_refresh += @period
  }
}

// All that will have appeared if the replay ends now, which takes one more refresh.
spec fn Replay.final_showings(self) -> [Showing] {
  if @chain.waiting.size == 0 { return @meter.showings }
  @meter.showings + [Showing { frame: @chain.waiting[0], at: @next_refresh }]
}

// The frames that an outcome counts as shown, and those that it measures, are the ones that appear.
pub spec fn describes(outcome: Outcome, replay: Replay) -> Bool {
  showings = replay.final_showings()
  outcome.trial == replay.trial
    and outcome.shown == showings.size
    and outcome.discarded == replay.chain.discarded
    and timeline.none_is_lost_before(replay.next_refresh + 1, replay.drawings, showings)
    and measures(outcome.seen, showings, replay.period)
}

// Ends the replay at the first refresh once the last frame is finished. Returns none if no frame
// was drawn.
pub fn Replay.finish(take self) -> Outcome? {
  proved require @is_between_frames()

  claim (result is none) == (old @frames() == 0)
  claim if result is some(outcome) { describes(outcome, old self) }
  claim if result is some(outcome) {
    outcome.shown + outcome.discarded + outcome.pending == old @frames()
  }

  @refresh_through(@next_refresh)
  Outcome {
    trial: @trial,
    shown: @chain.shown,
    discarded: @chain.discarded,
    pending: @chain.pending(),
    seen: try @meter.reading(),
  }
}

// A late start plans by the same refreshes that a queue will really give its frame.
proof fn open_refreshes_agree(earlier: [Drawing], pipeline: Pipeline, open: OpenRefreshes) {
  require pipeline.keeps is :every_frame, open.period == pipeline.period
  require open.first == (earlier.last()?.due else 0) + open.period, open.first % open.period == 0

  claim every begin: Ticks {
    every time: Ticks {
      begin < 0
        or first_chance(earlier, pipeline, begin, time)
          == late_start.shown_at(open, begin + max(time, 1))
    }
  } by {
    shown_at_rounds_up(open, begin + max(time, 1))
  }
}

proof fn shown_at_rounds_up(open: OpenRefreshes, finish: Int) {
  require open.first % open.period == 0

  claim late_start.shown_at(open, finish) == max(open.first, refresh_from(finish, open.period))
}
