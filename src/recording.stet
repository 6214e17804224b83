// A recording has one drawing time on each line, in milliseconds. Blank lines are skipped, and so
// is anything after a #.
import ./source { Source }
import ./units { RecordedTime, max_recorded_time, millisecond }

const byte_order_mark = "\u{feff}"

pub table BadLine | message: LogLine {
  not_a_number    | "expected one drawing time in milliseconds, such as 4.25"
  out_of_range    | "a drawing time has to be from 0 to 3600000 ms"
  lone_return     | "lines have to end with LF or CR LF, and not with CR alone"
}

pub type Refusal = bad_line(number: Int, reason: BadLine) | changed | empty

pub Refusal is Shown {
  fn text(self) -> LogLine {
    match self {
      :bad_line(number, reason) => "line {number}: {reason.message}"
      :changed => "the recording changed while it was read"
      :empty => "the recording has no drawing times"
    }
  }
}

pub const cut_warning: LogLine =
  "the last line has no line ending, so the recording may be cut short"

// Passes on each time in the file, or in standard input if there's no path. Returns whether the
// recording ends with LF. If this fails, the times that were passed on can't be trusted.
pub fn each_time<E>(path: Path?, handle: fn(RecordedTime) fails E) -> Bool {
  input = source.open(path)
  ends_with_lf = parse_lines(input, handle) catch e {
    // A change can cause any other failure, as by making a bad line or shortening the file.
    refuse_if_changed(input)
    fail e
  }

  refuse_if_changed(input)
  ends_with_lf
}

fn refuse_if_changed(input: Source) {
  if input.has_changed() { fail Refusal.changed }
}

fn parse_lines<E>(input: Source, handle: fn(RecordedTime) fails E) -> Bool {
  var line_number = 0
  input.split_at_lf(line => {
    line_number += 1
    text = if line_number == 1 { line.strip_prefix(byte_order_mark) else line } else { line }
    parsed = parse_line(text) catch reason { fail Refusal.bad_line(line_number, reason) }
    if parsed is some(time) { handle(time) }
  })
}

// Returns the line's time to the nearest nanosecond, or none if it's blank or only a comment.
pub fn parse_line(line: [u8]) -> RecordedTime? {
  (before, comment) = line.cut('#')

  // If lines end with CR alone, a comment would hide all the frames after it.
  if comment is some(text) and text.trim_end().has('\r') { fail BadLine.lone_return }

  number = before.trim()
  if number.is_empty() { return none }

  ms = number.to_float() else fail BadLine.not_a_number
  if ms < 0.0 { fail BadLine.out_of_range }
  nanoseconds =
    (ms * F64(millisecond)).round().to_int(0, max_recorded_time) else fail BadLine.out_of_range
  nanoseconds
}
