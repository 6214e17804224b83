// Output that can't be written. test/run.sh tries a full disk too.
import server/scenarios { start_command, write_file }
import ../main { with_tool }

test "a report that can't be written is an error" with scenarios {
  with_tool(() => {
    write_file("cut.txt", "4\n12.5\n3")
    process = start_command("cut.txt")
    process.close_output()
    expect process.wait_for_exit(1m) == 3

    // There's no report to warn about, though the last line has no ending.
    expect process.stderr().starts_with("framequeue: the report was lost: ")
    expect process.stderr().lines().size == 1
  })
}

test "help that can't be written is an error" with scenarios {
  with_tool(() => {
    process = start_command(each("--help", "-h"))
    process.close_output()
    expect process.wait_for_exit(1m) == 3
    expect process.stderr().starts_with("framequeue: the help was lost: ")
  })
}
