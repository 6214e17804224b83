// --max-memory, in a plain run and then in a search.
import server/scenarios { CommandResult }
import ../main { ShortMs, recording_of, refusal, reported, row_words, run }

const strokes: Text = recording_of([3, 9, 2, 4, 3, 8, 2, 3, 4, 2, 3, 9, 2, 3, 4, 3])

test "a limit on memory rules out the mailbox" with scenarios {
  advice = """
    Recommended: double buffer
    Its delay of 16.67 ms is the lowest with at most 2.00% of refreshes repeated and 20.0 MiB of memory.
    """

  expect run("--max-memory 20", strokes) == reported("two_buffers_fit.txt", advice)
}

test "memory comes last among the limits" with scenarios {
  advice = """
    Recommended: double buffer
    Its delay of 16.67 ms is the lowest with at most 2.00% of refreshes repeated and 20.00 ms of freeze and 1.00 ms of judder and 15.8 MiB of memory.
    """

  options = "--max-memory 15.8 --max-freeze 20 --max-judder 1"
  expect run("{options} strokes.txt", files: [("strokes.txt", strokes)])
    == reported("two_buffers_fit.txt", advice)
}

test "three buffers fit in the memory that's printed for them" with scenarios {
  advice = """
    Recommended: mailbox
    Its delay of 6.17 ms is the lowest with at most 2.00% of refreshes repeated and 23.7 MiB of memory.
    """

  expect run("--max-memory 23.7", strokes) == reported("three_buffers_fit.txt", advice)
}

test "a longer queue can be too big where the mailbox fits" with scenarios {
  advice = """
    Recommended: double buffer
    Its delay of 16.67 ms is the lowest with at most 2.00% of refreshes repeated and 0.50 ms of judder and 31.5 MiB of memory.
    """

  expect run("--max-memory 31.5 --queue 4 --max-judder 0.5", strokes)
    == reported("queue_too_big.txt", advice)
}

test "a report with no recommendation gives the limit on memory" with scenarios {
  advice = """
    No arrangement has at most 2.00% of refreshes repeated and 100.0 MiB of memory.
    The smoothest needs --limit 22.23: queue
    """

  expect run("--max-memory 100", recording_of([5, 5, 5, 60, 5, 5, 5, 5]))
    == reported("hitch_of_60_ms.txt", advice, exit_code: 1)
}

test "there's no report if two buffers don't fit" with scenarios {
  too_small = refusal("--max-memory is too small: two buffers take 15.8 MiB")
  expect run("--max-memory 15.7", strokes) == too_small
  expect run("--max-memory 0 --search", strokes) == too_small
  expect run("--max-memory 15.7", "not a time\n") == too_small
  expect run("--max-memory 7.9 --width 1024 --height 1024", strokes)
    == refusal("--max-memory is too small: two buffers take 8.0 MiB")
}

test "a limit on memory is from 0 to 1000000, with one decimal" with scenarios {
  expect run("--max-memory 0 --width 1", strokes).stdout.ends_with(" and 0.0 MiB of memory.\n")
  expect run("--max-memory 1000000", strokes).stdout.contains(" and 1000000.0 MiB of memory.")

  out_of_range = refusal("--max-memory must be 0 to 1000000 (see --help)")
  expect run("--max-memory -0.1", strokes) == out_of_range
  expect run("--max-memory 1000000.1", strokes) == out_of_range
  expect run("--max-memory 20.05", "5\n5\n")
    == refusal("--max-memory has to be a number with at most 1 decimal places (see --help)")
}

test "if every trial fits, only the closing sentence changes" (
  times: List<ShortMs>,
  is_search: Bool,
) with scenarios {
  input = "4\n" + recording_of(times)
  (options, memory) = if is_search { ("--search", "39.6") } else { ("--queue 3", "23.7") }
  without = run(options, input)
  stdout = without.stdout.replace(" repeated.\n", " repeated and {memory} MiB of memory.\n")
  expect run("{options} --max-memory {memory}", input) == CommandResult { ..without, stdout }
}

test "a search keeps within the memory" with scenarios {
  advice = """
    Recommended: double buffer, late start
    Its delay of 10.15 ms is the lowest with at most 10.00% of refreshes repeated and 150.0 MiB of memory.
    Settings: --history 10 --margin 0
    """

  options = "--max-memory 150 --search --limit 10 --width 3840 --height 2160 --pixel-bytes 8"
  expect run(options, strokes) == reported("search_two_buffers_fit.txt", advice)
}

test "a search's row shows a shorter queue if the longer ones don't fit" with scenarios {
  advice = """
    No arrangement has at most 0.00% of refreshes repeated and 24.0 MiB of memory.
    The smoothest needs --limit 6.25: queue
    Settings: --queue 3
    """

  recorded = recording_of([5, 5, 5, 5, 5, 5, 5, 5, 45, 5, 5, 5, 5, 5, 5, 5])
  expect run("--search --limit 0 --max-memory 24 take.txt", files: [("take.txt", recorded)])
    == reported("search_shorter_queue.txt", advice, exit_code: 1)
}

// Each buffer that's added to the queue hides one more refresh of this hitch, at 100 Hz.
const long_hitch: Text = recording_of([2, 2, 2, 2, 2, 2, 55, 2, 2, 2, 2, 2])

test "the offer is for the smoothest trial that fits" with scenarios {
  for (memory, exit_code, ending) in [
    ("39.6", 0, " and 39.6 MiB of memory.\nSettings: --queue 5\n"),
    ("39.5", 1, "needs --limit 23.08: queue\nSettings: --queue 4\n"),
    ("23.7", 1, "needs --limit 26.67: queue\nSettings: --queue 3\n"),
    ("23.6", 1, "--limit 29.42: double buffer, late start\nSettings: --history 1 --margin 4\n"),
  ] {
    search = run("--search --hz 100 --limit 20 --max-memory {memory}", long_hitch)
    expect search.exit_code == exit_code and search.stdout.ends_with(ending)
  }
}

test "a search's row is the best trial that fits, and keeps its figures if none does"
    with scenarios {
  for (memory, row) in [
    ("31.6", "queue 27.20 ms 60.00 ms 40.00 ms 12.22 ms 3 (23.08%) missed"),
    ("23.6", "queue 29.56 ms 60.00 ms 30.00 ms 12.88 ms 2 (18.19%) too big"),
  ] {
    search = run("--search --hz 100 --limit 20 --max-memory {memory}", long_hitch)
    expect row_words(search.stdout, 1).join(" ").starts_with(row)
  }
}
