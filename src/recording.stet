// A recording has one drawing time on each line, in milliseconds. Blank lines are skipped, and so
// is anything after a #.
import ./units { RecordedTime, max_recorded_time, millisecond }

pub table BadLine | message: LogLine {
  not_a_number    | "expected one drawing time in milliseconds, such as 4.25"
  out_of_range    | "a drawing time has to be from 0 to 3600000 ms"
  lone_return     | "lines have to end with LF or CR LF, and not with CR alone"
}

// Returns the line's time to the nearest nanosecond, or none if it's blank or only a comment.
pub fn parse_line(line: [u8]) -> RecordedTime? {
  (before, comment) = line.cut('#')

  // If lines end with CR alone, a comment would hide all the frames after it.
  if comment is some(text) and text.trim_end().has('\r') { fail BadLine.lone_return }

  number = before.trim()
  if number.is_empty() { return none }

  ms = number.to_float() else fail BadLine.not_a_number
  if ms < 0.0 { fail BadLine.out_of_range }
  nanoseconds =
    (ms * F64(millisecond)).round().to_int(0, max_recorded_time) else fail BadLine.out_of_range
  nanoseconds
}
