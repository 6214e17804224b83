// --search, its rows and the settings that it gives. memory.tests has searches under --max-memory.
import server/scenarios
import ../main { ShortMs, SomeMib, recording_of, reported, row_words, run }

test "a search finds the settings for a late start" with scenarios {
  advice = """
    Recommended: double buffer, late start
    Its delay of 5.31 ms is the lowest with at most 0.00% of refreshes repeated and 1.00 ms of judder.
    Settings: --history 1 --margin 0.5
    """

  input = "9\n4\n4.4\n4\n4.3\n4\n4.4\n4\n4.2\n4\n4.4\n4\n4.3\n4\n4.4\n4\n"
  expect run("--search --hz 100 --limit 0 --max-judder 1", input)
    == reported("search_late_start.txt", advice)
}

test "a search keeps the settings that are given" with scenarios {
  advice = """
    Recommended: queue
    Its delay of 17.78 ms is the lowest with at most 0.00% of refreshes repeated and 2.00 ms of judder.
    Settings: --queue 3
    """

  options = "--search --hz 100 --limit 0 --history 30 --margin 2.250 --max-judder 2"
  strokes = "# one stroke\n" + recording_of([6, 6, 7, 6, 12, 6, 7, 6, 6, 7])
  expect run("{options} strokes.txt", files: [("strokes.txt", strokes)])
    == reported("search_fixed_settings.txt", advice)
}

test "a search that meets no limit gives the smoothest trial's settings" with scenarios {
  advice = """
    No arrangement has at most 20.00% of refreshes repeated and 10.00 ms of freeze.
    The smoothest needs --max-freeze 30.00: queue
    Settings: --queue 5
    """

  input = recording_of([2, 2, 2, 2, 2, 2, 55, 2, 2, 2, 2, 2])
  expect run("--search --hz 100 --limit 20 --max-freeze 10", input)
    == reported("search_missed.txt", advice, exit_code: 1)
}

test "a search's offer can come with all three settings" with scenarios {
  advice = """
    No arrangement has at most 0.00% of refreshes repeated and 1.00 ms of judder.
    The smoothest needs --max-judder 3.21: queue, late start
    Settings: --queue 3 --history 3 --margin 0
    """

  expect run("--search --hz 100 --limit 0 --max-judder 1", "15\n2\n2\n".repeat(10))
    == reported("search_late_queue.txt", advice, exit_code: 1)
}

test "a search gives no settings for an arrangement that uses none" with scenarios {
  advice = """
    Recommended: mailbox
    Its delay of 2.00 ms is the lowest with at most 2.00% of refreshes repeated.
    """

  input = recording_of([1, 2, 1, 3, 1, 2, 1, 6, 1, 2])
  expect run("--search --hz 100", input) == reported("search_mailbox.txt", advice)
}

test "settings are written exactly" with scenarios {
  for (given, written) in [("0.0", "0"), ("0.000001", "0.000001"), ("100.0", "100")] {
    options = "--search --hz 1.001 --history 1000000 --margin {given}"
    expect run(options, "700\n".repeat(40)).stdout
      .ends_with("\nSettings: --history 1000000 --margin {written}\n")
  }

  // Only a queue can begin early enough for these hitches.
  input = "1500\n200\n200\n".repeat(10)
  report = run("--search --hz 1 --max-judder 99 --queue 16 --margin 1000", input)
  expect report.stdout.ends_with("\nSettings: --queue 16 --history 3 --margin 1000\n")
}

test "a search's rows are the ones that their settings give without a search" (
  times: List<ShortMs>,
  judder: ShortMs,
  memory: SomeMib?,
) with scenarios {
  input = "4\n" + recording_of(times)
  var options = "--hz 59.94 --max-freeze 20 --max-judder {judder}"
  if memory is some(mib) { options += " --max-memory {mib}" }

  searched = run("--search {options}", input).stdout
  for at in 0..5 {
    row = row_words(searched, at)
    [buffers, _, _, history, margin] = row.last_items(5) else panic("the row is whole")
    var settings = ""
    if buffers != "2" { settings += " --queue {buffers}" }
    if history != "-" { settings += " --history {history} --margin {margin}" }

    alone = run("{options}{settings}", input).stdout
    expect row_words(alone, at) == row[..row.size - 2]
  }
}
