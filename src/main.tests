// These tests run the real main on a simulated machine.
import server/scenarios { CommandResult, run_command, start_command }

fn with_tool(scene: fn()) {
  scenarios.run(main, autostart: false, files: [("in", "# a stroke\r\n4\r\n\r\n12.5\r\n3")], scene)
}

fn refusal(message: Str) -> CommandResult {
  CommandResult { exit_code: 2, stderr: "framequeue: {message}\n" }
}

test "a recording comes from a file or from standard input" with scenarios {
  with_tool(() => {
    from_file = run_command("in")
    expect from_file == CommandResult { stdout: "3 frames, the slowest in 12.50 ms\n" }
    expect run_command("", input: "4\n12.5\n3\n") == from_file
    expect run_command("-", input: "4\n12.5\n3\n") == from_file
  })
}

test "a bad recording gets no report" with scenarios {
  with_tool(() => {
    expect run_command("x") == refusal("\"x\": no such file or folder")
    expect run_command("", input: "# nothing\n") == refusal("the recording has no drawing times")
    expect run_command("", input: "4\n\n4,5\n4\n")
      == refusal("line 3: expected one drawing time in milliseconds, such as 4.25")
    expect run_command("", input: "4\n-4\n")
      == refusal("line 2: a drawing time has to be from 0 to 3600000 ms")
  })
}

test "a report that can't be written is an error" with scenarios {
  with_tool(() => {
    process = start_command("in")
    process.close_output()
    expect process.wait_for_exit(1m) == 3
  })
}
