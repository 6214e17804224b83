# framequeue

A modeling program can report a high frame rate and still feel sluggish, because its frames wait in
buffers before they're shown. framequeue replays recorded drawing times through five arrangements of
display buffers, and recommends the one with the least pen lag that's smooth enough.

- A **double buffer** has one buffer on screen, and begins the next frame when the other is free.
- A **queue** does the same with more buffers, three by default. Finished frames wait their turn.
- A **mailbox** has three buffers. Drawing never waits, and a finished frame replaces one that's
  waiting.
- The double buffer and the queue are also tried with a **late start**, which predicts how long a
  frame will take and begins it as late as it can, so that the pen is read later.

## Getting a recommendation
A recording has one drawing time on each line, in milliseconds, and `#` begins a comment. Record how
long each frame took to draw, without any wait for the display.

From the project's top folder, this builds the program and runs it on a sample recording. It allows
1% of the display's refreshes to repeat a frame.

    stet build -o tmp/framequeue
    tmp/framequeue examples/sculpt.txt --limit 1

That prints:

    Recording: 400 frames, drawn in 5.32 ms on average
    Display: 60 Hz (a refresh every 16.67 ms), 1920x1080, 4 bytes a pixel

    arrangement                   delay     worst    freeze   judder   repeated   limit
    double buffer              16.88 ms  33.33 ms  33.33 ms  0.42 ms  5 (1.24%)  missed
    queue                      33.20 ms  33.33 ms  16.67 ms  0.20 ms  0 (0.00%)     met
    mailbox                     8.23 ms  27.82 ms  33.33 ms  2.79 ms  1 (0.79%)     met
    double buffer, late start  10.59 ms  41.06 ms  50.00 ms  0.55 ms  6 (1.48%)  missed
    queue, late start          13.01 ms  41.06 ms  50.00 ms  0.59 ms  5 (1.24%)  missed

    arrangement                shown  discarded  pending  buffers    memory
    double buffer                400          0        0        2  15.8 MiB
    queue                        399          0        1        3  23.7 MiB
    mailbox                      127        273        0        3  23.7 MiB
    double buffer, late start    400          0        0        2  15.8 MiB
    queue, late start            400          0        0        3  23.7 MiB

    delay     from reading the pen to showing the frame: the mean, and then the worst
    freeze    the longest that one frame stayed on screen
    judder    the mean change in delay from one shown frame to the next
    repeated  refreshes that showed no new frame

    Recommended: mailbox
    Its delay of 8.23 ms is the lowest with at most 1.00% of refreshes repeated.

The first table says how quick and how smooth each arrangement was, and whether it met your limits.
The second says what became of the frames. A frame is *discarded* if a newer one replaced it before
it was shown, and *pending* if it was still waiting when the replay ended.

With no file, framequeue reads standard input. Ten million frames take about two seconds, and aren't
kept in memory. Give your display's refresh rate with `--hz`, and your viewport's size with
`--width`, `--height` and `--pixel-bytes`. `--help` lists all the options.

It exits with 0 if it recommends an arrangement, 1 if none meets the limits, 2 for a bad option or
recording or too little memory for two buffers, and 3 if the report or the help couldn't be written.

## Setting your limits
- `--limit PERCENT` is the share of refreshes that may repeat a frame, which is 2 by default.
- `--max-freeze MS` and `--max-judder MS` limit the freeze and the judder. They're off unless given,
  and take 0 to 3600000, with two decimals at most.
- `--max-memory MIB` is the graphics memory that you can spare for the buffers. It's off unless
  given, and takes 0 to 1000000, with one decimal at most.

A *trial* is one arrangement with one choice of settings, so the run above has five. A figure meets
its limit if, as printed, it's no greater. Of the trials that meet all the limits, the one with the
lowest mean delay is recommended.

A trial *fits* if its memory, rounded to 0.1 MiB, is within `--max-memory`. A row that doesn't fit
says `too big`, however smooth it is. This rules out a mailbox of 189.8 MiB:

    tmp/framequeue examples/sculpt.txt --width 3840 --height 2160 --pixel-bytes 8 --max-memory 150

If no trial meets the limits, the report names the *smoothest*, and offers the limits that it needs
raised. That's the trial that needs the least freeze, then the least judder, then the least share of
repeats. Memory is never raised, so the smoothest is chosen from the trials that fit.

    tmp/framequeue examples/sculpt.txt --max-judder 0.1

That report ends with an offer:

    No arrangement has at most 2.00% of refreshes repeated and 0.10 ms of judder.
    The smoothest needs --max-judder 0.20: queue

## Searching for settings
There are three settings. `--queue` is the number of buffers in a queue, counting the one on screen.
`--history` and `--margin` steer a late start. A frame aims for the first refresh that it could make
if it were as fast as the fastest of the last `--history` frames. It begins just early enough for
the slowest of them plus `--margin` milliseconds, or at once if that's already past.

`--search` tries each arrangement with every combination of the settings that it uses, which makes
105 trials. A setting that you give is fixed at your value.

| Setting | Values in a search | Default otherwise |
|-|-|-|
| `--queue` | 3, 4, 5 | 3 |
| `--history` | 1, 3, 10, 30, 100 | 30 |
| `--margin` | 0, 0.5, 1, 2, 4 | 1 |

    tmp/framequeue examples/sculpt.txt --search --max-freeze 40 --max-judder 1

Each row shows its arrangement's best trial, and the last line gives the settings to use:

    Recording: 400 frames, drawn in 5.32 ms on average
    Display: 60 Hz (a refresh every 16.67 ms), 1920x1080, 4 bytes a pixel

    arrangement                   delay     worst    freeze   judder   repeated   limit
    double buffer              16.88 ms  33.33 ms  33.33 ms  0.42 ms  5 (1.24%)     met
    queue                      33.20 ms  33.33 ms  16.67 ms  0.20 ms  0 (0.00%)     met
    mailbox                     8.23 ms  27.82 ms  33.33 ms  2.79 ms  1 (0.79%)  missed
    double buffer, late start   7.35 ms  25.19 ms  33.33 ms  0.84 ms  5 (1.24%)     met
    queue, late start           7.35 ms  25.19 ms  33.33 ms  0.84 ms  5 (1.24%)     met

    arrangement                shown  discarded  pending  buffers    memory  history  margin
    double buffer                400          0        0        2  15.8 MiB        -       -
    queue                        399          0        1        3  23.7 MiB        -       -
    mailbox                      127        273        0        3  23.7 MiB        -       -
    double buffer, late start    400          0        0        2  15.8 MiB        1       2
    queue, late start            400          0        0        3  23.7 MiB        1       2

    delay     from reading the pen to showing the frame: the mean, and then the worst
    freeze    the longest that one frame stayed on screen
    judder    the mean change in delay from one shown frame to the next
    repeated  refreshes that showed no new frame

    Recommended: double buffer, late start
    Its delay of 7.35 ms is the lowest with at most 2.00% of refreshes repeated and 40.00 ms of freeze and 1.00 ms of judder.
    Settings: --history 1 --margin 2

With `--max-memory`, a row shows the best trial that fits, which may have a shorter queue. If none
of its trials fits, it shows the same one as it does without the option.

**These settings are fitted to that one recording.** They may only just meet your limits on it, and
miss them on the next. Try them on another recording, without `--search`, before you rely on them.

A search reads its input once, and its memory doesn't grow with the recording. An hour's 216,000
frames take about a second.

## Before you rely on a report
**The delay leaves out the tablet's and the panel's own lag.** It runs from the start of a frame,
which is when the pen is read, to the refresh that shows it.

**A long queue's delay looks too low on a very short recording,** because pending frames aren't
measured. With `--queue 16`, 20 frames of 5 ms show 45.83 ms, though that queue settles at 250 ms.

**The mailbox's shorter replay can overstate its share.** `--limit` is a share of each trial's own
refreshes. A mailbox never waits, so it gets through a recording in fewer of them, and the same
hitches are a larger share. That's unfair to it if your hitches come by the clock, as autosaves do.

**A late start may cost a later frame its refresh,** since a frame that waits also finishes later.
With 400 frames of 17 ms at 60 Hz, the queue repeats 1.72% of refreshes, and the late queue 19.84%.

## What's proved and what's only tested
Here the *best* trial is the one that a report recommends, or else calls the smoothest.

### Proved
These hold for every recording and every trial.
- **Buffers.** A buffer is free whenever a frame begins. It's never drawn into while it's on screen,
  or while it holds a waiting frame.
- **When frames appear.** They appear in order, only at refreshes, one at most at each, and never
  before they're finished. The first refresh that could show a frame shows it or a newer one, unless
  the replay has ended.
- **When frames begin.** Without a late start, a frame begins as soon as the one before it is
  finished and a buffer is free.
- **Late starts.** The prediction runs from the fastest of the last `--history` frames to the
  slowest plus `--margin`. A frame whose time is in that range gets the same refresh as if it had
  begun at once. If it began any later, the slowest predicted time would miss the refresh that it
  aims for. Its wait can still cost a later frame its refresh.
- **Counts.** Each trial's shown, discarded and pending frames add up to the frames that were read.
- **Measurements.** The shown count, mean delay, repeats, freeze and judder are those of the frames
  that appeared, from the first to the last. The freeze is at least one refresh.
- **The recommendation.** If any trial meets all the limits, memory among them, then the best one
  does, and no other that meets them has a lower mean delay.
- **The offer.** If the limits are raised to what the best trial needs, it's still the best, and
  meets them. If any one that was raised is then lowered, no trial meets them.
- **Memory.** The best trial always fits, and an offer never raises the limit on memory. If every
  trial fits, the best is the same one as with no limit on memory.
- **The whole input.** A report is only written once the input has been read to its end with no
  line refused, and it covers every time that was parsed. A file's end is where it was when reading
  began, and noticing a change is only tested. A recording that was cut short before it was read
  gets a report on what's left.
- **Output.** Only that report or the help goes to standard output, and the exit code is 3 just when
  writing it failed.

src/timeline.stet defines the rules about time, and `measures` in src/meter.stet the measurements.

### Only tested
The proofs start at the parsed times and the settings, and stop at the values that the report is
written from. Tests cover the rest.
- **Reading.** Every line reaches the parser and is rightly understood, and a good recording is
  accepted. A file that changes while it's read is refused, and one that doesn't is accepted. A
  missing line ending gets its warning, which changes nothing else.
- **Options.** They reach the limits and the replay, the refresh rate among them. Each arrangement
  has the right number of buffers, and uses them in the right way.
- **Other figures.** The worst delay, the mean drawing time and the memory are right. A replay's
  whole results are compared with a separate model that steps through every tick of a clock.
- **Searches.** A search tries every combination and keeps the settings that were given. Each row is
  its arrangement's best trial, and has the figures that its settings give without a search.
- **The report.** Limits and ties rank in the order that this page gives, and the report's text and
  the other exit codes are right. It recommends the best trial just when that meets the limits, and
  otherwise prints the ones that it needs.
- **The limit on memory.** `--max-memory` is accepted if two buffers fit, the right rows say
  `too big`, and only the closing sentence changes if every trial fits.

### Checked as it runs
The program checks that no arithmetic overflows, and that each late start has a record of its latest
frames. If a check failed, it would stop with no report. The proofs are about the runs in which none
fails. A script tries the longest replay that's allowed.

### Running the checks
`stet prove --thorough` checks the proofs, and `stet test --thorough --scripts` runs the tests. Most
modules have their tests beside them. Those of the whole command are in src/command/, by subject,
and the scripts in test/ try the built program.

## Rare cases
### Ties, and limits that can't be met
Ties go to the lowest mean delay, then the fewest buffers, the first arrangement, the shortest
history and the smallest margin.

If the smoothest trial needs more than 3600000 ms of freeze or judder, no limits are offered. The
report says `The smoothest needs more than --max-freeze allows: queue`, or names `--max-judder`.

If even two buffers don't fit, there's no report, and the message says what they take.

### A recording that isn't whole
A file that's saved over, added to, shortened or emptied while it's read is refused, whether it's
named or redirected with `<`:

    framequeue: the recording changed while it was read

One that's replaced by `mv` gets the report on the whole old recording. Pipes and terminals are read
to their end.

A change is noticed by the file's size and modification time, from just before it's read to just
after. So `touch` counts as a change, and a change isn't noticed in these cases:
- It leaves both as they were. That can be so of a `cp -p` from a file with the same size and time,
  a write through a memory mapping, a write that was already under way, or one within a tick of the
  disk's clock after the last (a few milliseconds, or 2 s on FAT).
- It was made on another machine, and the network disk hasn't yet heard about it.
- The file reaches framequeue through a pipe, as from `cat`.
- The system has no /dev/stdin, and a redirected file was already partly read, or is open for
  writing too.

A recorder that's still running isn't noticed either, unless it writes while the file is read. To
get a report on what it has written so far, pipe in the lines that it has finished:

    head -n "$(wc -l < take.txt)" take.txt | tmp/framequeue

If a recording gets a report and its last byte isn't LF, this goes to standard error:

    framequeue: warning: the last line has no line ending, so the recording may be cut short

The last line still counts, and the report and the exit code are the same. A cut between lines isn't
noticed.
