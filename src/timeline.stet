// The rules about time, stated over all that happened in a replay. Only claims use this module, and
// it shares no code with the replay that it judges.
import ./meter { Showing }
import ./swap_chain { Frame, blank }
import ./units { DrawTime }

// A frame, and the recorded time that it took. A list of these has frame 1 first.
pub spec data Drawing { frame: Frame, time: DrawTime }

pub spec fn finish_of(drawing: Drawing) -> Int { drawing.frame.began_at + drawing.time }

pub spec fn was_drawn(frame: Frame, drawings: [Drawing]) -> Bool {
  1 <= frame.number <= drawings.size and drawings[frame.number - 1].frame == frame
}

// A frame appears no earlier than its start plus its drawing time.
pub spec fn only_finished_frames_appear(drawings: [Drawing], showings: [Showing]) -> Bool {
  every showing in showings {
    was_drawn(showing.frame, drawings)
      and showing.at >= finish_of(drawings[showing.frame.number - 1])
  }
}

// Any drawing into a buffer ends by the refresh that puts that buffer on screen, or else begins no
// earlier than the refresh that takes it off. The blank frame is on screen from the start.
pub spec fn screen_is_never_drawn_into(drawings: [Drawing], showings: [Showing]) -> Bool {
  every drawing in drawings {
    (drawing.frame.buffer != blank.buffer or waited_for(drawing, showings, 0))
      and every at, showing in showings {
        drawing.frame.buffer != showing.frame.buffer
          or finish_of(drawing) <= showing.at
          or waited_for(drawing, showings, at + 1)
      }
  }
}

// Whether the showing at this position had happened when the drawing began.
spec fn waited_for(drawing: Drawing, showings: [Showing], position: Int) -> Bool {
  0 <= position < showings.size and showings[position].at <= drawing.frame.began_at
}

// It's safe to begin a frame in any buffer but the one on screen, after the latest flip.
pub proof fn safe_to_begin(drawings: [Drawing], showings: [Showing], next: Drawing) {
  require screen_is_never_drawn_into(drawings, showings)
  require every showing in showings { showing.at <= next.frame.began_at }
  require next.frame.buffer != (showings.last()?.frame else blank).buffer

  claim screen_is_never_drawn_into(drawings + [next], showings)
}
