# Notes

## Open questions
None.

## Rules that must always hold
A trial is one arrangement with one choice of settings, in a plain run or in a search.

1. No trial draws into a buffer while it's on screen, or while it holds a frame that's waiting.
2. No trial shows frames out of order, or before they're finished. A refresh shows one new frame at
   most.
3. Every trial counts each recorded frame exactly once: as shown, discarded or pending.
4. The recommendation meets all my limits, `--max-memory` among them, and no trial that meets them
   has a lower mean delay. If any trial meets them, I get a recommendation. Otherwise I get none,
   the trial that's called the smoothest still fits in `--max-memory`, and I'm never offered more
   memory.
5. In every trial, a late start is planned only from frames that were already drawn. It doesn't cost
   the frame that waits its refresh, unless that frame's time was outside the prediction.
6. I never get a report on a part of a recording, or on a mix of two versions. One that can't be
   understood is refused. So is one that's changed or added to while it's read, apart from the
   changes that README.md says aren't noticed. A good recording that nothing changes is never
   refused as changed.
7. If I'm offered limits, running again with them recommends that same trial, and lowering any one
   of them gets no recommendation.
8. Every row of a search has exactly the figures that I get for that arrangement by running its
   settings without `--search`.
9. If every trial fits, `--max-memory` changes nothing but the closing sentence.
10. The warning about a missing line ending never alters the report or the exit code.

## Other rules
### Recordings
- Lines end with LF or CR LF. A comment that goes on after a lone CR is refused, since it could be
  hiding frames. Any other separator, such as U+2028, is just part of the comment.
- Drawing times are read to the nearest nanosecond.
- A drawing time is from 0 to an hour, and a replay can last as many refreshes as 100 years have at
  10,000 Hz, so that no count overflows. Anything beyond those is refused, and so is a recording
  with no frames.

### Replays
- A replay starts just after a refresh, with a blank screen. Refreshes are counted from the one that
  shows the first frame, so the blank ones aren't repeats, and a slow first frame isn't a freeze.
- Refresh n comes after exactly n / rate seconds.
- Events at one instant happen in this order: a frame finishes, the display refreshes, a frame
  begins. So a frame that finishes exactly at a refresh makes it.
- A slow frame belongs to a frame, and not to a moment: every trial draws each recorded time once,
  in order.
- The first frame has no prediction, so it begins at once.
- A replay ends at the first refresh once the last frame is finished.

### Figures
- Mean delays are compared to a trillionth of a refresh, though they're printed to 0.01 ms.
  The worst delay decides nothing.
- Freeze, judder and memory are printed to the nearest last digit, with a half rounded up. Shares
  are always rounded up, so that one which misses its limit never looks as if it met it.
- Memory is the color buffers alone: buffers x width x height x bytes in a pixel.

### Messages
- If two buffers don't fit in `--max-memory`, that's reported before the recording is read.
- If a file changed while it was read and has a bad line too, it's refused as changed.
- The warning about a missing line ending follows the report, and isn't given if that was lost.
