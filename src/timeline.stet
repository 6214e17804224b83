// The rules about time, stated over all that happened in a replay. Only claims use this module, and
// it shares no code with the replay that it judges.
import ./forecast { Prediction }
import ./meter { Showing }
import ./swap_chain { BufferCount, Frame, Keeps, blank }
import ./units { DrawTime, Period }

// A list of these has frame 1 first.
pub spec data Drawing {
  frame: Frame,
  time: DrawTime,  // The recorded time that it took.
  due: Int,        // The refresh that shows it, unless it's discarded or the replay ends first.
}

// What the timing of frames depends on, besides their drawing times.
pub data Pipeline { period: Period, buffers: BufferCount, keeps: Keeps }

pub spec fn finish_of(drawing: Drawing) -> Int { drawing.frame.began_at + drawing.time }

pub spec fn was_drawn(frame: Frame, drawings: [Drawing]) -> Bool {
  1 <= frame.number <= drawings.size and drawings[frame.number - 1].frame == frame
}

// The first refresh at or after `time`.
pub spec fn refresh_from(time: Int, period: Period) -> Int {
  opaque

  claim result % period == 0 and time <= result < time + period

  time.ceil_div(period) * period
}

// The first refresh that could show a frame which follows `earlier`. It comes after the frame has
// begun, once it's finished, and in a queue, after the refresh of the frame before it.
pub spec fn first_chance(earlier: [Drawing], pipeline: Pipeline, begin: Int, time: Int) -> Int {
  finished = refresh_from(begin + max(time, 1), pipeline.period)
  if pipeline.keeps is :newest or earlier.size == 0 { return finished }
  max(finished, earlier[earlier.size - 1].due + pipeline.period)
}

// The earliest that a frame which follows `earlier` could begin. The frame before it has to be
// finished, and in a queue, the refresh that frees its buffer has to have come.
pub spec fn ready_at(earlier: [Drawing], pipeline: Pipeline) -> Int {
  previous = earlier.last() else return 0
  frees_it = earlier.size + 1 - pipeline.buffers
  if pipeline.keeps is :newest or frees_it < 0 { return finish_of(previous) }
  max(finish_of(previous), earlier[frees_it].due)
}

// Whether a frame which follows `earlier` begins when it should. With no prediction to plan a late
// start by, that's as soon as it can.
pub spec fn begins_on_time(
  earlier: [Drawing],
  pipeline: Pipeline,
  begin: Int,
  plan: Prediction?,
) -> Bool {
  opaque

  ready = ready_at(earlier, pipeline)
  prediction = plan else return begin == ready

  costs_no_refresh = every time in prediction.fastest..=prediction.slowest {
    first_chance(earlier, pipeline, begin, time) == first_chance(earlier, pipeline, ready, time)
  }

  aim = first_chance(earlier, pipeline, ready, prediction.fastest)
  is_latest = first_chance(earlier, pipeline, begin + 1, prediction.slowest) > aim
  begin >= ready and costs_no_refresh and is_latest
}

pub spec fn is_due_at(refresh: Int, frame: Frame, drawings: [Drawing]) -> Bool {
  was_drawn(frame, drawings) and drawings[frame.number - 1].due == refresh
}

// A frame appears no earlier than its start plus its drawing time.
pub spec fn only_finished_frames_appear(drawings: [Drawing], showings: [Showing]) -> Bool {
  every showing in showings {
    was_drawn(showing.frame, drawings)
      and showing.at >= finish_of(drawings[showing.frame.number - 1])
  }
}

// A frame is only passed over for a newer one. So a refresh never repeats a picture when it could
// have shown a finished frame.
pub spec fn none_is_lost_before(end: Int, drawings: [Drawing], showings: [Showing]) -> Bool {
  every at, drawing in drawings {
    drawing.due >= end
      or any showing in showings { showing.at == drawing.due and showing.frame.number > at }
  }
}

// Any drawing into a buffer ends by the refresh that puts that buffer on screen, or else begins no
// earlier than the refresh that takes it off. The blank frame is on screen from the start.
pub spec fn screen_is_never_drawn_into(drawings: [Drawing], showings: [Showing]) -> Bool {
  every drawing in drawings {
    (drawing.frame.buffer != blank.buffer or waited_for(drawing, showings, 0))
      and every at, showing in showings {
        drawing.frame.buffer != showing.frame.buffer
          or finish_of(drawing) <= showing.at
          or waited_for(drawing, showings, at + 1)
      }
  }
}

// Whether the showing at this position had happened when the drawing began.
spec fn waited_for(drawing: Drawing, showings: [Showing], position: Int) -> Bool {
  0 <= position < showings.size and showings[position].at <= drawing.frame.began_at
}

// It's safe to begin a frame in any buffer but the one on screen, after the latest flip.
pub proof fn safe_to_begin(drawings: [Drawing], showings: [Showing], next: Drawing) {
  require screen_is_never_drawn_into(drawings, showings)
  require every showing in showings { showing.at <= next.frame.began_at }
  require next.frame.buffer != (showings.last()?.frame else blank).buffer

  claim screen_is_never_drawn_into(drawings + [next], showings)
}

// A showing answers for all the frames that were due at it, if it has the newest of them.
pub proof fn showing_loses_none(drawings: [Drawing], showings: [Showing], next: Showing, end: Int) {
  require none_is_lost_before(next.at, drawings, showings)
  require every at, drawing in drawings {
    if at < next.frame.number { drawing.due <= next.at } else { drawing.due >= end }
  }

  claim none_is_lost_before(end, drawings, showings + [next])
}
