// A report's layout, and the timing behind its figures.
import server/scenarios
import ../main { ShortMs, recording_of, reported, row_words, run }

// The numbers here were worked out by hand.
test "the whole report" with scenarios {
  advice = """
    Recommended: double buffer, late start
    Its delay of 9.83 ms is the lowest with at most 25.00% of refreshes repeated.
    """

  options = "--limit 25 --hz 100 --width 1024 --height 512 --pixel-bytes 8"
  expect run(options, recording_of([2, 2, 2, 15, 2, 2])) == reported("by_hand.txt", advice)
}

test "one frame is enough for a report, and a slow first frame isn't a freeze" with scenarios {
  advice = """
    Recommended: double buffer
    Its delay of 400.00 ms is the lowest with at most 2.00% of refreshes repeated and 20.00 ms of freeze.
    """

  expect run("--pixel-bytes 1 --max-freeze 20", "400\n") == reported("one_frame.txt", advice)
}

test "a long queue's delay looks too low on a short recording" with scenarios {
  advice = """
    Recommended: double buffer, late start
    Its delay of 6.06 ms is the lowest with at most 2.00% of refreshes repeated.
    """

  options = "--queue 16 --history 1 --margin 0.5"
  short = run("{options} short.txt", files: [("short.txt", "5\n".repeat(20))])
  expect short == reported("short_recording.txt", advice)
  expect row_words(short.stdout, 1).join(" ").starts_with("queue 45.83 ms 75.00 ms")

  // README.md says where it settles, which is its worst delay here.
  long = run(options, "5\n".repeat(400))
  expect row_words(long.stdout, 1).join(" ").starts_with("queue 243.65 ms 250.00 ms")
}

test "a frame that takes a whole number of refreshes doesn't need one more" with scenarios {
  // Three refreshes take exactly 25 ms, though one isn't a whole number of nanoseconds.
  report = run("--hz 120 --limit 60", "25\n".repeat(4)).stdout
  expect report.contains("Recommended: double buffer\nIts delay of 25.00 ms")
}

test "a late start that finishes exactly at an earlier refresh makes it" with scenarios {
  // The second frame is given 53 ms, so it finishes exactly three refreshes early.
  report = run("--hz 60 --margin 1", "52\n3\n").stdout
  expect report.contains("double buffer, late start  34.83 ms")
}

type Speedup = Int where 2 <= it <= 24

// The words of a report, without its heading and its lengths of time.
fn untimed_words(hz: Int, margin: Int, times: [Int]) -> List<Text> {
  report = run("--hz {hz} --margin {margin} --history 2", recording_of(times)).stdout
  words = report.lines()[2..].join(" ").replace(" ms", "ms").words().map(word => "{word}")
  words.filter(word => not word.ends_with("ms"))
}

test "speeding up the display and the drawing alike changes no count or verdict" (
  speedup: Speedup,
  margin: ShortMs,
  first: ShortMs,
  rest: List<ShortMs>,
) with scenarios {
  times: List<Int> = [Int(first)] + rest.map(time => Int(time))

  // At 10 Hz a refresh takes 100 ms, so there's nothing to round.
  expect untimed_words(10 * speedup, margin, times)
    == untimed_words(10, margin * speedup, times.map(time => time * speedup))
}
