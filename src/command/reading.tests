// Where a recording comes from, and which ones are refused.
import server/scenarios
import ../main { refusal, reported, run }

const not_a_number = "expected one drawing time in milliseconds, such as 4.25"

test "a recording comes from a file or from standard input" with scenarios {
  last_ending = each("\n", "")
  annotated = "# a stroke\r\n4\r\n\r\n12.5\r\n3{last_ending}"
  from_file = run("take.txt", files: [("take.txt", annotated)])
  expect from_file.stdout.starts_with("Recording: 3 frames, drawn in 6.50 ms on average\n")
  expect run("", "4\n12.5\n3{last_ending}") == from_file
  expect run("-", "4\n12.5\n3{last_ending}") == from_file
}

test "a recording can mix comments, blank lines, CR LF, exponents and zeros" with scenarios {
  advice = """
    Recommended: mailbox
    Its delay of 6.28 ms is the lowest with at most 2.00% of refreshes repeated.
    """

  input = "\u{feff}# a stroke\r\n4.25\r\n\r\n 1.2e1\t# a remesh\r\n0\r\n5\r\n4.5\r\n"
  expect run("--hz 59.94 -", input) == reported("mixed_lines.txt", advice)
}

test "a long line is read to its end" with scenarios {
  last_ending = each("\n", "")
  gap = " ".repeat(200_000)
  expect run("", "4 #{gap}9\n{gap}12.5\n3{last_ending}") == run("", "4\n12.5\n3{last_ending}")
  expect run("", "4\n5{gap}6{last_ending}") == refusal("line 2: {not_a_number}")
}

test "a byte-order mark is skipped, but only at the start" with scenarios {
  expect run("", "\u{feff}4\n5\n") == run("", "4\n5\n")
  expect run("", "4\n\u{feff}5\n") == refusal("line 2: {not_a_number}")
}

test "a bad recording gets no report" with scenarios {
  expect run("x") == refusal("\"x\": no such file or folder")

  no_times = "the recording has no drawing times"
  out_of_range = "a drawing time has to be from 0 to 3600000 ms"
  lone_return = "lines have to end with LF or CR LF, and not with CR alone"
  expect run("", "# nothing\n") == refusal(no_times)
  expect run("", "# nothing yet\n\n") == refusal(no_times)
  expect run("", "4\n\n4,5\n4\n") == refusal("line 3: {not_a_number}")
  expect run("", "4\n-4\n") == refusal("line 2: {out_of_range}")
  expect run("", "4\n\n3600000.01\n") == refusal("line 3: {out_of_range}")
  expect run("", "4 # a stroke\r50\r60\r") == refusal("line 1: {lone_return}")
  expect run("", "4\n5 # a stroke\r50\r60\n") == refusal("line 2: {lone_return}")
}
