// Helpers for the tests in command/, which run the real main on a simulated machine.
import sim
import server/scenarios { CommandResult, run_command, start_command, write_file }

pub fn with_tool(scene: fn()) {
  scenarios.run(main, autostart: false, files: [("in", "# a stroke\r\n4\r\n\r\n12.5\r\n3")], scene)
}

// Runs the command once, on a new machine that has only these files.
pub fn run(arguments: Str, input: [u8] = [], files: [(Str, [u8])] = []) -> CommandResult {
  var ended = CommandResult {}
  scenarios.run(main, autostart: false, files: files, () => {
    ended = run_command(arguments, input: input)
  })

  ended
}

pub fn recording_of(times: [Int]) -> Text { times.map(time => "{time}\n").join("") }

pub type ShortMs = Int where 0 <= it <= 40

pub fn refusal(message: Str) -> CommandResult {
  CommandResult { exit_code: 2, stderr: "framequeue: {message}\n" }
}

// Each of these has the heading and the two tables of a report.
const figure_files = embed "command/figures/"

const legend = """
  delay     from reading the pen to showing the frame: the mean, and then the worst
  freeze    the longest that one frame stayed on screen
  judder    the mean change in delay from one shown frame to the next
  repeated  refreshes that showed no new frame
  """

// A run that prints a whole report: the file that `figures` names, the legend, and then the advice.
pub fn reported(figures: Str, advice: Str, exit_code: Int = 0, stderr: Str = "") -> CommandResult {
  (_, tables) = figure_files.first_where(file => file.0 == figures) else panic("no such figures")
  CommandResult { exit_code, stdout: "{tables.utf8_lossy()}\n{legend}\n\n{advice}\n", stderr }
}

test "a recording comes from a file or from standard input" with scenarios {
  with_tool(() => {
    from_file = run_command("in")
    expect from_file.stdout.starts_with("Recording: 3 frames, drawn in 6.50 ms on average\n")
    expect run_command("", input: "4\n12.5\n3") == from_file
    expect run_command("-", input: "4\n12.5\n3") == from_file
  })
}

test "a bad recording gets no report" with scenarios {
  with_tool(() => {
    expect run_command("x") == refusal("\"x\": no such file or folder")
    expect run_command("", input: "# nothing\n") == refusal("the recording has no drawing times")
    expect run_command("", input: "4\n\n4,5\n4\n")
      == refusal("line 3: expected one drawing time in milliseconds, such as 4.25")
    expect run_command("", input: "4\n-4\n")
      == refusal("line 2: a drawing time has to be from 0 to 3600000 ms")
    expect run_command("", input: "4 # a stroke\r50\r60\r")
      == refusal("line 1: lines have to end with LF or CR LF, and not with CR alone")
  })
}

test "a long line is read to its end" with scenarios {
  with_tool(() => {
    gap = " ".repeat(200_000)
    expect run_command("", input: "4 #{gap}9\n{gap}12.5\n3") == run_command("in")
    expect run_command("", input: "4\n5{gap}6")
      == refusal("line 2: expected one drawing time in milliseconds, such as 4.25")
  })
}

// At the default size, this runs from room for two buffers to room for five.
pub type SomeMib = Int where 16 <= it <= 40

// The words of an arrangement's rows, in both of a report's tables.
pub fn row_words(report: Str, at: Int) -> List<Text> {
  lines = report.lines()
  "{lines[4 + at]} {lines[11 + at]}".words().map(word => "{word}")
}

// The lines are long, so that a few frames take several reads.
fn padded_recording(times: [Int]) -> Text {
  times.map(time => "{time}".pad_end(2047) + "\n").join("")
}

test "a report is on the whole of the file's latest version, whenever and however it changes" (
  first: List<ShortMs>,
  second: List<ShortMs>,
) with scenarios {
  times: List<Int> = [4, 9, 4] + first.first_items(9).map(time => Int(time))
  others = second.first_items(12).map(time => Int(time))
  earlier = padded_recording(times)
  later = padded_recording(
    each(others, times + others, times.map(time => time + 1), copy times[..2], List<Int>())
  )

  with_tool(() => {
    on_later = run_command("", input: later)
    for operation in 1..100 {
      write_file("in", earlier)
      (run, change) = sim.pause_at_file_operation(
        operation,
        1m,
        () => run_command("in"),
        _ => write_file("in", later),
      )

      // The program ended before that operation, so every earlier one has been tried.
      if change is none {
        expect operation > 1 and run == run_command("", input: earlier)
        return
      }

      expect run == on_later or run == refusal("the recording changed while it was read")
    }

    panic("a small file takes only a few operations")
  })
}

const cut_warning =
  "framequeue: warning: the last line has no line ending, so the recording may be cut short\n"

test "a recording that's cut in a number gets its report, and a warning" with scenarios {
  expected = """
    Recording: 21 frames, drawn in 4.95 ms on average
    Display: 60 Hz (a refresh every 16.67 ms), 1920x1080, 4 bytes a pixel

    arrangement                   delay     worst    freeze   judder   repeated  limit
    double buffer              16.67 ms  16.67 ms  16.67 ms  0.00 ms  0 (0.00%)    met
    queue                      32.25 ms  33.33 ms  16.67 ms  0.88 ms  0 (0.00%)    met
    mailbox                     8.10 ms  16.67 ms  16.67 ms  3.89 ms  0 (0.00%)    met
    double buffer, late start   6.51 ms  16.67 ms  16.67 ms  0.53 ms  0 (0.00%)    met
    queue, late start           6.51 ms  16.67 ms  16.67 ms  0.53 ms  0 (0.00%)    met

    arrangement                shown  discarded  pending  buffers    memory
    double buffer                 21          0        0        2  15.8 MiB
    queue                         20          0        1        3  23.7 MiB
    mailbox                        7         14        0        3  23.7 MiB
    double buffer, late start     21          0        0        2  15.8 MiB
    queue, late start             21          0        0        3  23.7 MiB

    delay     from reading the pen to showing the frame: the mean, and then the worst
    freeze    the longest that one frame stayed on screen
    judder    the mean change in delay from one shown frame to the next
    repeated  refreshes that showed no new frame

    Recommended: double buffer, late start
    Its delay of 6.51 ms is the lowest with at most 2.00% of refreshes repeated and 50.00 ms of freeze.
    """

  with_tool(() => {
    expect run_command("--max-freeze 50", input: "5\n".repeat(20) + "4")
      == CommandResult { stdout: "{expected}\n", stderr: cut_warning }
  })
}

test "the same recording gets no warning when it's whole" with scenarios {
  expected = """
    Recording: 21 frames, drawn in 23.81 ms on average
    Display: 60 Hz (a refresh every 16.67 ms), 1920x1080, 4 bytes a pixel

    arrangement                   delay      worst     freeze    judder     repeated   limit
    double buffer              34.92 ms  400.00 ms  400.00 ms  19.17 ms  23 (52.28%)  missed
    queue                      49.76 ms  400.00 ms  383.33 ms  19.17 ms  22 (51.17%)  missed
    mailbox                    62.86 ms  400.00 ms  400.00 ms  67.78 ms  23 (76.67%)  missed
    double buffer, late start  25.56 ms  406.00 ms  416.67 ms  20.53 ms  24 (53.34%)  missed
    queue, late start          25.56 ms  406.00 ms  416.67 ms  20.53 ms  24 (53.34%)  missed

    arrangement                shown  discarded  pending  buffers    memory
    double buffer                 21          0        0        2  15.8 MiB
    queue                         21          0        0        3  23.7 MiB
    mailbox                        7         14        0        3  23.7 MiB
    double buffer, late start     21          0        0        2  15.8 MiB
    queue, late start             21          0        0        3  23.7 MiB

    delay     from reading the pen to showing the frame: the mean, and then the worst
    freeze    the longest that one frame stayed on screen
    judder    the mean change in delay from one shown frame to the next
    repeated  refreshes that showed no new frame

    No arrangement has at most 2.00% of refreshes repeated and 50.00 ms of freeze.
    The smoothest needs --max-freeze 383.33 --limit 51.17: queue
    """

  with_tool(() => {
    expect run_command("--max-freeze 50", input: "5\n".repeat(20) + "400\n")
      == CommandResult { exit_code: 1, stdout: "{expected}\n" }
  })
}

test "a file that's cut between CR and LF gets a warning" with scenarios {
  expected = """
    Recording: 8 frames, drawn in 11.88 ms on average
    Display: 60 Hz (a refresh every 16.67 ms), 1920x1080, 4 bytes a pixel

    arrangement                   delay     worst    freeze    judder    repeated   limit
    double buffer              22.92 ms  66.67 ms  66.67 ms  14.29 ms  3 (27.28%)  missed
    queue                      33.57 ms  66.67 ms  50.00 ms  17.22 ms  2 (22.23%)  missed
    mailbox                     8.33 ms  10.00 ms  66.67 ms   1.67 ms  3 (50.00%)  missed
    double buffer, late start  21.00 ms  72.67 ms  83.33 ms  19.05 ms  4 (33.34%)  missed
    queue, late start          28.19 ms  72.67 ms  83.33 ms  20.78 ms  4 (36.37%)  missed

    arrangement                shown  discarded  pending  buffers    memory
    double buffer                  8          0        0        2  15.8 MiB
    queue                          7          0        1        3  23.7 MiB
    mailbox                        3          5        0        3  23.7 MiB
    double buffer, late start      8          0        0        2  15.8 MiB
    queue, late start              7          0        1        3  23.7 MiB

    delay     from reading the pen to showing the frame: the mean, and then the worst
    freeze    the longest that one frame stayed on screen
    judder    the mean change in delay from one shown frame to the next
    repeated  refreshes that showed no new frame

    No arrangement has at most 2.00% of refreshes repeated.
    The smoothest needs --limit 22.23: queue
    """

  with_tool(() => {
    write_file("take.txt", "5\r\n5\r\n5\r\n60\r\n5\r\n5\r\n5\r\n5\r")
    expect run_command("take.txt")
      == CommandResult { exit_code: 1, stdout: "{expected}\n", stderr: cut_warning }
  })
}

test "a file that's cut in a comment gets a warning" with scenarios {
  expected = """
    Recording: 6 frames, drawn in 4.83 ms on average
    Display: 100 Hz (a refresh every 10.00 ms), 1920x1080, 4 bytes a pixel

    arrangement                   delay     worst    freeze   judder    repeated   limit
    double buffer              10.00 ms  10.00 ms  10.00 ms  0.00 ms   0 (0.00%)     met
    queue                      15.00 ms  18.00 ms  10.00 ms  4.00 ms   0 (0.00%)     met
    mailbox                     8.33 ms  10.00 ms  10.00 ms  3.50 ms   0 (0.00%)     met
    double buffer, late start   9.83 ms  13.00 ms  20.00 ms  1.40 ms  1 (14.29%)  missed
    queue, late start           9.83 ms  13.00 ms  20.00 ms  1.40 ms  1 (14.29%)  missed

    arrangement                shown  discarded  pending  buffers    memory  history  margin
    double buffer                  6          0        0        2  15.8 MiB        -       -
    queue                          3          0        3        5  39.6 MiB        -       -
    mailbox                        3          3        0        3  23.7 MiB        -       -
    double buffer, late start      6          0        0        2  15.8 MiB       10       0
    queue, late start              6          0        0        3  23.7 MiB       10       0

    delay     from reading the pen to showing the frame: the mean, and then the worst
    freeze    the longest that one frame stayed on screen
    judder    the mean change in delay from one shown frame to the next
    repeated  refreshes that showed no new frame

    Recommended: mailbox
    Its delay of 8.33 ms is the lowest with at most 2.00% of refreshes repeated.
    """

  with_tool(() => {
    write_file("take.txt", "3\n9\n2\n4\n3\n8\n# second str")
    expect run_command("--search --hz 100 take.txt")
      == CommandResult { stdout: "{expected}\n", stderr: cut_warning }
  })
}

test "a refusal comes with no warning" with scenarios {
  with_tool(() => {
    expect run_command("", input: "5\n5\n4e")
      == refusal("line 3: expected one drawing time in milliseconds, such as 4.25")
  })
}

test "wherever a recording is cut, a report is warned about just if a line is unfinished"
    with scenarios {
  whole = "\u{feff}# é\n4\r\n\n \t\r\n12.5 # a\r\n4e1\n  \n400\n".bytes
  cut = whole[..each(0..=whole.size)]
  is_unfinished = not cut.ends_with("\n")
  with_tool(() => {
    finished = run_command("", input: concat([cut, "\n"]))
    is_reported = finished.exit_code != 2
    if is_reported { expect finished.stderr == "" }
    stderr = if is_reported and is_unfinished { cut_warning } else { finished.stderr }

    write_file("in", cut)
    expect run_command("in") == CommandResult { ..finished, stderr }
    expect run_command("", input: cut) == CommandResult { ..finished, stderr }
  })
}

test "a byte-order mark is skipped, but only at the start" with scenarios {
  with_tool(() => {
    expect run_command("", input: "\u{feff}4\n5\n") == run_command("", input: "4\n5\n")
    expect run_command("", input: "4\n\u{feff}5\n")
      == refusal("line 2: expected one drawing time in milliseconds, such as 4.25")
  })
}
