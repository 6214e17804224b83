# framequeue

A modeling program can report a high frame rate and still feel sluggish, because its frames wait in
buffers before they're shown. framequeue replays recorded drawing times through five arrangements of
display buffers, and recommends the one with the least pen lag that's smooth enough.

    stet build -o tmp/framequeue
    tmp/framequeue examples/sculpt.txt --limit 1

That prints:

    Recording: 400 frames, drawn in 5.32 ms on average
    Display: 60 Hz (a refresh every 16.67 ms), 1920x1080, 4 bytes a pixel

    arrangement                   delay     worst    freeze   judder   repeated   limit
    double buffer              16.88 ms  33.33 ms  33.33 ms  0.42 ms  5 (1.24%)  missed
    queue                      33.20 ms  33.33 ms  16.67 ms  0.20 ms  0 (0.00%)     met
    mailbox                     8.23 ms  27.82 ms  33.33 ms  2.79 ms  1 (0.79%)     met
    double buffer, late start  10.59 ms  41.06 ms  50.00 ms  0.55 ms  6 (1.48%)  missed
    queue, late start          13.01 ms  41.06 ms  50.00 ms  0.59 ms  5 (1.24%)  missed

    arrangement                shown  discarded  pending  buffers    memory
    double buffer                400          0        0        2  15.8 MiB
    queue                        399          0        1        3  23.7 MiB
    mailbox                      127        273        0        3  23.7 MiB
    double buffer, late start    400          0        0        2  15.8 MiB
    queue, late start            400          0        0        3  23.7 MiB

    delay     from reading the pen to showing the frame: the mean, and then the worst
    freeze    the longest that one frame stayed on screen
    judder    the mean change in delay from one shown frame to the next
    repeated  refreshes that showed no new frame

    Recommended: mailbox
    Its delay of 8.23 ms is the lowest with at most 1.00% of refreshes repeated.

A recording has one drawing time on each line, in milliseconds, and `#` begins a comment. Record how
long each frame took to draw, without any wait for the display. With no file, it reads standard
input. Ten million frames take about two seconds, and aren't kept in memory.

`--limit` is the percentage of refreshes that may repeat a frame, 2 by default. `--help` lists the
other options, for the refresh rate, the viewport's size, the queue's length and the prediction.

It exits with 0 if it recommends an arrangement, 1 if none meets the limit, 2 for a bad option or
recording, and 3 if the report couldn't be written.

## The arrangements
- **Double buffer:** one buffer is on screen, and the next frame begins when the other is free.
- **Queue:** the same with `--queue` buffers. Finished frames wait their turn.
- **Mailbox:** three buffers. Drawing never waits, and a finished frame replaces one that's waiting.
- **Late start,** with two buffers or the queue: a frame aims for the first refresh that it could
  make if it were as fast as the fastest of the last `--history` frames. It begins just early enough
  for the slowest of them plus `--margin`, or at once if that's already past.

The pen is read as a frame begins. The delay leaves out the tablet's and the panel's own lag.

## How it's checked
**Proved,** for every recording and every arrangement:
- **Buffers.** A buffer is free whenever a frame begins. It's never drawn into while it holds a
  waiting frame, or between the refresh that puts it on screen and the one that takes it off.
- **When frames appear.** They appear in order, only at refreshes, one at most at each, and no
  earlier than their start plus their drawing time. A frame that appears does so at the first
  refresh that could show it. Once that refresh has come, it has shown the frame or a newer one.
- **When frames begin.** Without a late start, a frame begins as soon as the one before it is
  finished and a buffer is free.
- **Late starts.** A prediction runs from the fastest to the slowest of the latest frames that were
  already drawn, with the margin added to the slowest. If a frame's time is within it, the frame
  gets the same refresh as it would have by beginning at once. If it began any later, the slowest
  predicted time would miss the refresh that it aims for. This covers a frame's own wait, which can
  still cost a later frame its refresh (see NOTES.md).
- **Counts.** The results have one outcome for each arrangement, whose shown, discarded and pending
  frames add up to the frames that were read.
- **Measurements.** The frames that count as shown are the ones that appeared. The mean delay is
  their mean, rounded down to a trillionth of a refresh. The repeats are the refreshes with no new
  frame, from the first of those frames to the last.
- **The recommendation.** It's chosen from all the outcomes, it meets the limit, and nothing else
  that meets it has a lower mean delay. There's one whenever any arrangement meets the limit.
  Otherwise, the smoothest arrangement's share is the lowest limit that would be met.
- **No partial report.** A report is only written once the input has been read to its end with no
  line refused. It covers as many frames as there were times parsed, and each frame was replayed
  with the time that had just been parsed. Only that report or the help goes to standard output.

src/timeline.stet defines the rules about time, and `measures` in src/meter.stet the measurements.

**Only tested.** The proofs start at the parsed times and the settings, and stop at the values that
the report is written from. Tests cover the rest:
- That every line reaches the parser, what a line means, and that a good recording is accepted.
- That the options reach the replay, the refresh rate among them, and each arrangement's number of
  buffers and way of using them.
- The worst delay, the freeze, the judder and the mean drawing time. Whole results are compared with
  a separate model that steps through every tick of a clock.
- How ties are broken, the memory figures, the exit codes and the report's text, including that the
  limit it offers is the smoothest arrangement's share.

**Checked as it runs:** that no arithmetic overflows. An overflow would stop the program with no
report, and the proofs are about the runs that have none. A script tries the longest replay that's
allowed.
