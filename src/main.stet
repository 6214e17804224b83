// The command. This is the only module that reads or prints anything.
import cli
import io
import ./recording
import ./units { DrawTime, ms_text }

// Replays a viewport's drawing times through several display buffer arrangements.
data Options {
  file: cli.FileOrDash?,  // one drawing time on each line, in ms (default: standard input)
}

Options is cli.Cli { file as "FILE" }

type Refused { line_number: Int, reason: recording.BadLine }

fn each_draw_time<E>(file: cli.FileOrDash?, handle: fn(DrawTime) fails E) {
  var line_number = 0
  io.reader_or_stdin(file?.path()).each_line(line => {
    line_number += 1
    parsed = recording.parse_line(line) catch reason { fail Refused { line_number, reason } }
    if parsed is some(time) { handle(time) }
  })
}

fn main() -> u8 {
  options = cli.read<Options>("framequeue") catch e { return cli.report(e) }
  var frames = 0, slowest = 0
  each_draw_time(options.file, time => {
    frames += 1
    slowest = max(slowest, time)
  }) catch e {
    return match e {
      Refused(bad) => io.report(2, "framequeue: line {bad.line_number}: {bad.reason.message}")
      io.Error(reason) => io.report(2, "framequeue: {reason}")
    }
  }

  if frames == 0 {
    return io.report(2, "framequeue: the recording has no drawing times")
  }

  io.write_stdout("{frames} frames, the slowest in {ms_text(slowest)}\n") catch e {
    return io.report(3, "framequeue: the report was lost: {e}")
  }

  0
}
