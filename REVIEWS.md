# Reviews

## 2027-01-07, at 1493e6b

**No bug was found.**

### What was tried
- 12,000 random runs of the built program, against a model written for this review. They mixed
  searches, fixed settings, rates from 1 to 10,000 Hz, frames of 0 ms, of an hour and of exactly a
  refresh, and all four limits at and beside a trial's figure. Every row, closing sentence and exit
  code matched. At first 24 differed, until the model rounded mean delays to a trillionth of a
  refresh, as NOTES.md says.
- Odd recordings: a byte-order mark, UTF-16, CR alone, NUL, `nan`, `4,25`, a line of 200 MB, the
  same recording twice, and a report piped back in. Odd values of `--max-memory`, and its edges.
- A link, a named pipe, a pipe that stalls for 35 s, and a full disk for the report. A file that's
  emptied while it's read is refused. One that's replaced or added to is reported as it first was.
- Ten million frames took 3 s, and 62 s with a search. An hour's search took 1.4 s. Each used 13 MB.

### For the owner to decide
None of these breaks README.md or NOTES.md, but each could mislead a user.
1. **A search's row can change its figures under `--max-memory`,** though the ticket says that the
   tables keep them. This is the open question in NOTES.md. Take 400 frames of 5 ms, with 45 ms for
   the 26th and every 50th after it. `--search --limit 0` shows the queue with 4 buffers, 48.83 ms
   and `met`. Adding `--max-memory 24` shows it with 3 buffers, 33.38 ms and `missed`. No row says
   `too big`, so nothing tells the user that memory ruled out a trial.
2. **A recording that was already cut short gets a report, with no warning.** 400 lines of `5` and
   then `400` miss `--max-freeze 50`. Cut the last line to `4`, with no line ending, and a late
   start is recommended. A warning about a missing line ending would catch this cut, but not one
   between lines.
3. **A long queue's delay is understated on a short recording,** since pending frames aren't
   measured. 20 frames of 5 ms with `--queue 16` show 45.83 ms, from the 6 that appeared. That queue
   settles at 250 ms.

These were seen too, and earlier tickets chose them: a first frame of 400 ms passes
`--max-freeze 20`, buffers of 189.84 MiB fit `--max-memory 189.8`, and 400 frames of 17 ms repeat
19.84% in the late queue against 1.72% in the plain one.
