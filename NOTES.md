# Notes

## Open questions
SPEC.md is silent on these. Each has the answer that the program takes for now.

- **What is the smoothness limit a limit on?** The share of refreshes that repeat a frame. Judder
  and the longest freeze are reported, but don't decide the recommendation. So a freeze of a whole
  second among 20,000 frames of 5 ms meets the default limit. A second limit could rule that out.
- **Which delay decides?** The mean, over the frames that were shown, of the time from the start of
  drawing to the refresh that first shows the frame. The worst delay is only reported.
- **Does a slow frame belong to a frame or to a moment?** To a frame: every arrangement draws each
  recorded time once, in order. A mailbox never waits, so it gets through the recording in fewer
  refreshes, and the same hitches are a larger share of them. If the real hitches come by the clock,
  as an autosave does, that overstates the mailbox's share of repeats. Mending it would need
  recordings with timestamps. It can decide the recommendation: if every 200th of 4,000 frames takes
  35 ms and the rest 2 ms, the mailbox misses the default limit with 25 repeats, and two buffers
  meet it with 40.
- **What if nothing meets the limit?** Nothing is recommended, and the report says what limit the
  smoothest arrangement would meet.
- **May one frame's late start cost a later frame its refresh?** Yes, since SPEC.md says to start as
  late as possible. A frame that waits also finishes later, so a late queue gives up the head start
  that a plain one builds, even when every prediction is right. That shows with two hitches in a
  row, and all the time if drawing is slower than the display. With 400 frames of 17 ms at 60 Hz,
  the queue repeats 1.72% at a delay of 25.17 ms, and the late queue 19.84% at 17.54 ms. The
  alternative is for a queue not to wait while its slowest prediction is longer than a refresh. On
  examples/sculpt.txt, that takes its delay from 13.01 ms to 16.05 ms, and saves no repeat.

## Rules that must always hold
1. A buffer is never drawn into while it's on screen, or while it holds a frame that's waiting.
2. Frames never appear out of order, or before they're finished. A refresh shows one new frame at
   most.
3. Every recorded frame is counted exactly once per arrangement: as shown, discarded or pending.
4. The recommendation meets my limit, and nothing else that meets it has a lower measured delay. If
   anything meets the limit, I get a recommendation. If nothing does, I'm offered the lowest limit
   that would be met.
5. A late start is planned only from frames that were already drawn, and it doesn't cost the frame
   that waits its refresh, unless that frame's time was outside the prediction.
6. A recording that can't be understood is refused. I never get a report on a part of it.

## Other rules
- Events at one instant happen in this order: a frame finishes, the display refreshes, a frame
  begins. So a frame that finishes exactly at a refresh makes it.
- A replay starts just after a refresh, with a blank screen. Refreshes are counted from the one that
  shows the first frame, so the blank ones aren't repeats, and a slow first frame isn't a freeze.
- A replay ends at the first refresh once the last frame is finished. Frames that are still queued
  then are pending, and have no delay measured.
- The first frame has no prediction, so it begins at once.
- Drawing times are read to the nearest nanosecond. Refresh n comes after exactly n / rate seconds.
- Mean delays are compared to a trillionth of a refresh, though they're printed to 0.01 ms. A tie
  goes to the fewest buffers, and then to the first in the report.
- A share that's exactly at the limit meets it. Shares are printed rounded up, so that one which
  misses never looks as if it met it.
- Memory is the color buffers alone: buffers x width x height x bytes in a pixel.
- A drawing time is from 0 to an hour, and a replay can last as many refreshes as 100 years have at
  10,000 Hz, so that no count overflows. Anything beyond those is refused, and so is a recording
  with no frames.
- Lines end with LF or CR LF. A comment that goes on after a lone CR is refused, since it could be
  hiding frames. Any other separator, such as U+2028, is just part of the comment.
