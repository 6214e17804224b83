// A recording that was cut short, or that changes while it's read. test/changed.sh changes real
// files too.
import sim
import server/scenarios { CommandResult, run_command, write_file }
import ../main { ShortMs, refusal, reported, run, with_tool }

const cut_warning =
  "framequeue: warning: the last line has no line ending, so the recording may be cut short\n"

test "a recording that's cut in a number gets its report, and a warning" with scenarios {
  advice = """
    Recommended: double buffer, late start
    Its delay of 6.51 ms is the lowest with at most 2.00% of refreshes repeated and 50.00 ms of freeze.
    """

  expect run("--max-freeze 50", "5\n".repeat(20) + "4")
    == reported("last_hitch_cut.txt", advice, stderr: cut_warning)
}

test "the same recording gets no warning when it's whole" with scenarios {
  advice = """
    No arrangement has at most 2.00% of refreshes repeated and 50.00 ms of freeze.
    The smoothest needs --max-freeze 383.33 --limit 51.17: queue
    """

  expect run("--max-freeze 50", "5\n".repeat(20) + "400\n")
    == reported("last_hitch_whole.txt", advice, exit_code: 1)
}

test "a file that's cut between CR and LF gets a warning" with scenarios {
  advice = """
    No arrangement has at most 2.00% of refreshes repeated.
    The smoothest needs --limit 22.23: queue
    """

  expect run("take.txt", files: [("take.txt", "5\r\n5\r\n5\r\n60\r\n5\r\n5\r\n5\r\n5\r")])
    == reported("hitch_of_60_ms.txt", advice, exit_code: 1, stderr: cut_warning)
}

test "a file that's cut in a comment gets a warning" with scenarios {
  advice = """
    Recommended: mailbox
    Its delay of 8.33 ms is the lowest with at most 2.00% of refreshes repeated.
    """

  cut = "3\n9\n2\n4\n3\n8\n# second str"
  expect run("--search --hz 100 take.txt", files: [("take.txt", cut)])
    == reported("search_cut_comment.txt", advice, stderr: cut_warning)
}

test "a refusal comes with no warning" with scenarios {
  expect run("", "5\n5\n4e")
    == refusal("line 3: expected one drawing time in milliseconds, such as 4.25")
}

test "wherever a recording is cut, a report is warned about just if a line is unfinished"
    with scenarios {
  whole = "\u{feff}# é\n4\r\n\n \t\r\n12.5 # a\r\n4e1\n  \n400\n".bytes
  cut = whole[..each(0..=whole.size)]
  with_ending = run("", concat([cut, "\n"]))
  is_reported = with_ending.exit_code != 2
  if is_reported { expect with_ending.stderr == "" }
  stderr = if is_reported and not cut.ends_with("\n") { cut_warning } else { with_ending.stderr }

  expect run("take.txt", files: [("take.txt", cut)]) == CommandResult { ..with_ending, stderr }
  expect run("", cut) == CommandResult { ..with_ending, stderr }
}

// The lines are long, so that a few frames take several reads.
fn padded_recording(times: [Int]) -> Text {
  times.map(time => "{time}".pad_end(2047) + "\n").join("")
}

test "a report is on the whole of the file's latest version, whenever and however it changes" (
  first: List<ShortMs>,
  second: List<ShortMs>,
) with scenarios {
  times: List<Int> = [4, 9, 4] + first.first_items(9).map(time => Int(time))
  others = second.first_items(12).map(time => Int(time))
  earlier = padded_recording(times)
  later = padded_recording(
    each(others, times + others, times.map(time => time + 1), copy times[..2], List<Int>())
  )

  with_tool(() => {
    on_later = run_command("", input: later)
    for operation in 1..100 {
      write_file("take.txt", earlier)
      (ended, change) = sim.pause_at_file_operation(
        operation,
        1m,
        () => run_command("take.txt"),
        _ => write_file("take.txt", later),
      )

      // The program ended before that operation, so every earlier one has been tried.
      if change is none {
        expect operation > 1 and ended == run_command("", input: earlier)
        return
      }

      expect ended == on_later or ended == refusal("the recording changed while it was read")
    }

    panic("a small file takes only a few operations")
  })
}
