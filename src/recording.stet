// A recording has one drawing time on each line, in milliseconds. Blank lines are skipped, and so
// is anything after a #.
import ./units { DrawTime, max_draw_time, millisecond }

pub table BadLine | message: LogLine {
  not_a_number    | "expected one drawing time in milliseconds, such as 4.25"
  out_of_range    | "a drawing time has to be from 0 to 3600000 ms"
}

// Returns the line's time to the nearest nanosecond, or none if it's blank or only a comment.
pub fn parse_line(line: [u8]) -> DrawTime? {
  number = line[..line.find_or_end('#')].trim()
  if number.is_empty() { return none }

  ms = number.to_float() else fail BadLine.not_a_number
  if ms < 0.0 { fail BadLine.out_of_range }
  nanoseconds =
    (ms * F64(millisecond)).round().to_int(0, max_draw_time) else fail BadLine.out_of_range
  nanoseconds
}
