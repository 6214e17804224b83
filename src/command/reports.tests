// A report's layout, and the timing behind its figures.
import server/scenarios
import ../main { ShortMs, recording_of, reported, run }

// The numbers here were worked out by hand.
test "the whole report" with scenarios {
  advice = """
    Recommended: double buffer, late start
    Its delay of 9.83 ms is the lowest with at most 25.00% of refreshes repeated.
    """

  options = "--limit 25 --hz 100 --width 1024 --height 512 --pixel-bytes 8"
  expect run(options, recording_of([2, 2, 2, 15, 2, 2])) == reported("by_hand.txt", advice)
}

test "a frame that takes a whole number of refreshes doesn't need one more" with scenarios {
  // Three refreshes take exactly 25 ms, though one isn't a whole number of nanoseconds.
  report = run("--hz 120 --limit 60", "25\n".repeat(4)).stdout
  expect report.contains("Recommended: double buffer\nIts delay of 25.00 ms")
}

test "a late start that finishes exactly at an earlier refresh makes it" with scenarios {
  // The second frame is given 53 ms, so it finishes exactly three refreshes early.
  report = run("--hz 60 --margin 1", "52\n3\n").stdout
  expect report.contains("double buffer, late start  34.83 ms")
}

type Speedup = Int where 2 <= it <= 24

// The words of a report, without its heading and its lengths of time.
fn untimed_words(hz: Int, margin: Int, times: [Int]) -> List<Text> {
  report = run("--hz {hz} --margin {margin} --history 2", recording_of(times)).stdout
  words = report.lines()[2..].join(" ").replace(" ms", "ms").words().map(word => "{word}")
  words.filter(word => not word.ends_with("ms"))
}

test "speeding up the display and the drawing alike changes no count or verdict" (
  speedup: Speedup,
  margin: ShortMs,
  first: ShortMs,
  rest: List<ShortMs>,
) with scenarios {
  times: List<Int> = [Int(first)] + rest.map(time => Int(time))

  // At 10 Hz a refresh takes 100 ms, so there's nothing to round.
  expect untimed_words(10 * speedup, margin, times)
    == untimed_words(10, margin * speedup, times.map(time => time * speedup))
}
