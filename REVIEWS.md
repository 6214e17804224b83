# Reviews

## 2027-01-07, at 1493e6b

**No bug was found.**

### What was tried
- 12,000 random runs of the built program, against a model written for this review. They mixed
  searches, fixed settings, rates from 1 to 10,000 Hz, frames of 0 ms, of an hour and of exactly a
  refresh, and all four limits at and beside a trial's figure. Every row, closing sentence and exit
  code matched. At first 24 differed, until the model rounded mean delays to a trillionth of a
  refresh, as NOTES.md says.
- Odd recordings: a byte-order mark, UTF-16, CR alone, NUL, `nan`, `4,25`, a line of 200 MB, the
  same recording twice, and a report piped back in. Odd values of `--max-memory`, and its edges.
- A link, a named pipe, a pipe that stalls for 35 s, and a full disk for the report. A file that's
  emptied while it's read is refused. One that's replaced or added to is reported as it first was.
- Ten million frames took 3 s, and 62 s with a search. An hour's search took 1.4 s. Each used 13 MB.

### For the owner to decide
None of these breaks README.md or NOTES.md, but each could mislead a user.
1. **A search's row can change its figures under `--max-memory`,** though the ticket says that the
   tables keep them. This is the open question in NOTES.md. Take 400 frames of 5 ms, with 45 ms for
   the 26th and every 50th after it. `--search --limit 0` shows the queue with 4 buffers, 48.83 ms
   and `met`. Adding `--max-memory 24` shows it with 3 buffers, 33.38 ms and `missed`. No row says
   `too big`, so nothing tells the user that memory ruled out a trial.
2. **A recording that was already cut short gets a report, with no warning.** 400 lines of `5` and
   then `400` miss `--max-freeze 50`. Cut the last line to `4`, with no line ending, and a late
   start is recommended. A warning about a missing line ending would catch this cut, but not one
   between lines.
3. **A long queue's delay is understated on a short recording,** since pending frames aren't
   measured. 20 frames of 5 ms with `--queue 16` show 45.83 ms, from the 6 that appeared. That queue
   settles at 250 ms.

These were seen too, and earlier tickets chose them: a first frame of 400 ms passes
`--max-freeze 20`, buffers of 189.84 MiB fit `--max-memory 189.8`, and 400 frames of 17 ms repeat
19.84% in the late queue against 1.72% in the plain one.

## 2027-01-07, at 37db90e

**One bug was found.**

### 1. A recording that's saved over while it's read gets a report on parts of both
**Input.** Two recordings of an hour, each with one frame of a second. The second is copied over the
first during a search, which takes about a second. On a faster machine, shorten the `sleep`.

    (yes 5.25 | head -n 215999; echo 1000) > take.txt
    (echo 5.25; echo 1000; yes 5.25 | head -n 215998) > next.txt
    (sleep 0.4; cp next.txt take.txt) &
    tmp/main --search --max-freeze 50 take.txt

**Right answer.** A refusal with exit code 2, as a file that's emptied gets, or else the report on
one whole recording. Rule 6 of NOTES.md says "I never get a report on a part of it". Alone, each
recording gets no recommendation and exit code 1, and needs 950 or 1000 ms of freeze.

**What it did.** In 10 runs of 10, it exited with 0 and no warning, and recommended `double buffer,
late start`. Every row said `met`, with a freeze of 16.67 ms. The report is on the start of the old
recording and the end of the new one, so it has neither slow frame.

The sizes needn't match. 216,000 frames of 5.25 ms, saved over with 300,000 of 9.75 ms and one of
1000 ms, gave "216,000 frames, drawn in 7.21 ms on average". It happens with `< take.txt` too. Some
runs are refused by luck, where the join makes a bad line. The last review's "replaced" holds for a
file that's replaced by `mv`, but not by `cp` or `>`.

### What else was tried
- 2,000 recordings shaped like real ones (ramps, phases, alternating times, rare long frames), at 24
  to 240 Hz. Without the newer options, the output was the same as that of 15ce741 and 17c5ff3.
  6,750 rows of searches, 774 `Settings` lines and 1,003 offers were run again, and each offered
  limit was lowered by 0.01. All kept rules 7 and 8. The 16 given cases match.
- About 55 odd command lines and 35 odd spellings of a time. Each was read rightly or refused.
- Input a byte at a time, from a non-blocking pipe, from a terminal and from the middle of a file.
  Signals, a reset socket and a terminal that hangs up gave no report on a part.
- An hour of rising, falling, zero or hour-long times, searched with and without
  `--history 1000000`. None took over a second.

### For the owner to decide
1. **Frames that are added to a file while it's read are left out, with no warning.** The last
   review saw this too. A frame of 400 ms, added during a search of 216,000 frames of 5.25 ms,
   passes `--max-freeze 50`. Reporting on the file as it first was is fair, but README.md says that
   the input is "read to its end", and nothing says that a recording was still growing.
2. **`--help` to a full disk exits with 101,** which README.md doesn't list. A report exits with 3.
