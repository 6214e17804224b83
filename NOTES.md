# Notes

## Open questions
None.

## Rules that must always hold
1. A buffer is never drawn into while it's on screen, or while it holds a frame that's waiting.
2. Frames never appear out of order, or before they're finished. A refresh shows one new frame at
   most.
3. Every recorded frame is counted exactly once per trial: as shown, discarded or pending.
4. The recommendation meets all my limits, memory among them, and no trial that meets them has a
   lower mean delay. If any trial meets them, I get a recommendation, and otherwise I get none.
5. A late start is planned only from frames that were already drawn, and it doesn't cost the frame
   that waits its refresh, unless that frame's time was outside the prediction.
6. A recording that can't be understood is refused. I never get a report on a part of it.
7. If I'm offered limits, running again with them recommends that same trial, and lowering any one
   of them gets no recommendation.
8. Every row of a search has exactly the figures that I get for that arrangement by running its
   settings without `--search`. Rules 1, 2, 3 and 5 hold for every trial.
9. I'm never recommended a trial that doesn't fit in `--max-memory`. The smoothest trial fits too,
   and I'm never offered more memory.
10. If every trial fits, `--max-memory` changes nothing but the closing sentence.
11. I never get a report that mixes two versions of a file, or leaves out what was added while it
    was read, beyond the limits that README.md gives.
12. A good recording that nothing changes is never refused as changed.
13. The warning about a missing line ending never alters the report or the exit code.

## Other rules
- Events at one instant happen in this order: a frame finishes, the display refreshes, a frame
  begins. So a frame that finishes exactly at a refresh makes it.
- A replay starts just after a refresh, with a blank screen. Refreshes are counted from the one that
  shows the first frame, so the blank ones aren't repeats, and a slow first frame isn't a freeze.
- A replay ends at the first refresh once the last frame is finished. Frames that are still queued
  then are pending, and have no delay measured.
- A slow frame belongs to a frame, and not to a moment: every trial draws each recorded time once,
  in order.
- A late start may cost a later frame its refresh, since a frame that waits also finishes later.
  With 400 frames of 17 ms at 60 Hz, the queue repeats 1.72%, and the late queue 19.84%.
- The first frame has no prediction, so it begins at once.
- Drawing times are read to the nearest nanosecond. Refresh n comes after exactly n / rate seconds.
- Mean delays are compared to a trillionth of a refresh, though they're printed to 0.01 ms.
  The worst delay decides nothing.
- Freeze and judder are printed to the nearest 0.01 ms, with a half rounded up, and it's the printed
  figure that has to meet a limit.
- A share that's exactly at the limit meets it. Shares are printed rounded up, so that one which
  misses never looks as if it met it.
- Memory is the color buffers alone: buffers x width x height x bytes in a pixel. It's printed to
  the nearest 0.1 MiB, with a half rounded up.
- If two buffers don't fit in `--max-memory`, that's reported before the recording is read.
- If the smoothest trial needs more than 3600000 ms of freeze or judder, no limits are offered. The
  report says `The smoothest needs more than --max-freeze allows: queue`, or names `--max-judder`.
- A drawing time is from 0 to an hour, and a replay can last as many refreshes as 100 years have at
  10,000 Hz, so that no count overflows. Anything beyond those is refused, and so is a recording
  with no frames.
- Lines end with LF or CR LF. A comment that goes on after a lone CR is refused, since it could be
  hiding frames. Any other separator, such as U+2028, is just part of the comment.
- If a file changed while it was read and has a bad line too, it's refused as changed.
- The warning about a missing line ending follows the report, and isn't given if that was lost.
