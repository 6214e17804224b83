// Words the results of a comparison for a person to read.
import unicode { Align }
import ./comparison { Results }
import ./display { Display }
import ./recommend { Limits, Verdict, max_time_limit, needs, repeated_share, verdict }
import ./replay { Outcome }
import ./trial { Trial }
import ./units { Milliseconds, Ticks, ticks_per_refresh }

const legend = """
  delay     from reading the pen to showing the frame: the mean, and then the worst
  freeze    the longest that one frame stayed on screen
  judder    the mean change in delay from one shown frame to the next
  repeated  refreshes that showed no new frame
  """

data Column { heading: Text, cells: List<Text> }

pub fn text(
  results: Results,
  display: Display,
  limits: Limits,
  best: Outcome,
  is_search: Bool,
) -> Text {
  proved require recommend.has_every_arrangement(results.outcomes)

  rows = recommend.best_of_each(results.outcomes, limits, display)
  var frames = frame_columns(rows, display), closing = advice(best, display, limits)
  if is_search {
    frames += late_start_columns(rows, display)
    closing += settings_line(best.trial, display)
  }

  parts = [
    heading(results, display),
    table_text(rows, smoothness_columns(rows, display, limits)),
    table_text(rows, frames),
    "{legend}\n",
    closing,
  ]

  parts.join("\n")
}

fn heading(results: Results, display: Display) -> Text {
  frames = results.frames.with_noun("frame", "frames")
  hz = display.hz.text().without_trailing_zeros()
  "Recording: {frames}, drawn in {time_text(results.mean_draw_time, display)} on average\n"
    + "Display: {hz} Hz (a refresh every {time_text(ticks_per_refresh, display)}), "
    + "{display.width}x{display.height}, {display.pixel_bytes.with_noun("byte", "bytes")} a pixel\n"
}

fn smoothness_columns(rows: [Outcome], display: Display, limits: Limits) -> List<Column> {
  [
    column("delay", rows, row => time_text(row.seen.mean_delay, display)),
    column("worst", rows, row => time_text(row.seen.worst_delay, display)),
    column("freeze", rows, row => time_text(row.seen.freeze, display)),
    column("judder", rows, row => time_text(row.seen.judder, display)),
    column("repeated", rows, row => "{row.seen.repeats} ({repeated_share(row.seen)}%)"),
    column("limit", rows, row => verdict_text(verdict(row, limits, display))),
  ]
}

table verdict_text(judged: Verdict) -> Str {
  :met     => "met"
  :missed  => "missed"
  :too_big => "too big"
}

fn frame_columns(rows: [Outcome], display: Display) -> List<Column> {
  [
    column("shown", rows, row => "{row.shown}"),
    column("discarded", rows, row => "{row.discarded}"),
    column("pending", rows, row => "{row.pending}"),
    column("buffers", rows, row => "{row.trial.buffers}"),
    column("memory", rows, row => "{display.printed_memory(row.trial.buffers)} MiB"),
  ]
}

fn late_start_columns(rows: [Outcome], display: Display) -> List<Column> {
  [
    column("history", rows, row => {
      if row.trial.late is some(late) { "{late.history}" } else { "-" }
    }),
    column("margin", rows, row => {
      if row.trial.late is some(late) { margin_text(late.margin, display) } else { "-" }
    }),
  ]
}

fn column(title: Str, rows: [Outcome], cell: fn(Outcome) -> Text) -> Column {
  Column { heading: title, cells: rows.map(row => cell(row)) }
}

// Lays out the columns, after one that names each row's arrangement.
fn table_text(rows: [Outcome], figures: [Column]) -> Text {
  var columns: List<Column> = [column("arrangement", rows, row => row.trial.arrangement.title)]
  columns.extend(figures)

  var lines: List<List<Text>> = [columns.map(each => each.heading)]
  for at in 0..rows.size { lines.push(columns.map(each => each.cells[at])) }

  alignments = List.filled_by(columns.size, at => if at == 0 { Align.left } else { Align.right })
  unicode.format_table(lines, alignments)
}

fn advice(best: Outcome, display: Display, limits: Limits) -> Text {
  if verdict(best, limits, display) is :met {
    recommendation_text(best, display, limits)
  } else {
    smoothest_text(best, display, limits)
  }
}

fn recommendation_text(chosen: Outcome, display: Display, limits: Limits) -> Text {
  "Recommended: {chosen.trial.arrangement.title}\n"
    + "Its delay of {time_text(chosen.seen.mean_delay, display)} is the lowest "
    + "with {limits_text(limits)}.\n"
}

fn smoothest_text(smoothest: Outcome, display: Display, limits: Limits) -> Text {
  "No arrangement has {limits_text(limits)}.\n"
    + "The smoothest needs {offer(limits, needs(smoothest.seen, limits, display))}: "
    + "{smoothest.trial.arrangement.title}\n"
}

fn limits_text(limits: Limits) -> Text {
  var words = "at most {limits.share}% of refreshes repeated"
  if limits.freeze is some(freeze) { words += " and {freeze} ms of freeze" }
  if limits.judder is some(judder) { words += " and {judder} ms of judder" }
  if limits.memory is some(memory) { words += " and {memory} MiB of memory" }

  words
}

// The options that have to be raised. None is offered if one of them would be refused.
fn offer(given: Limits, needed: Limits) -> Text {
  var options = List<Text>()
  for (option, limit, need) in [
    ("--max-freeze", given.freeze, needed.freeze),
    ("--max-judder", given.judder, needed.judder),
  ] {
    if need != limit and need is some(ms) {
      if ms > max_time_limit { return "more than {option} allows" }
      options.push("{option} {ms}")
    }
  }

  if needed.share != given.share { options.push("--limit {needed.share}") }

  options.join(" ")
}

// The options that run this trial without a search. It's empty if the trial uses none.
fn settings_line(trial: Trial, display: Display) -> Text {
  var options = List<Text>()
  if trial.arrangement.uses_queue_setting() { options.push("--queue {trial.buffers}") }
  if trial.late is some(late) {
    options.push("--history {late.history}")
    options.push("--margin {margin_text(late.margin, display)}")
  }

  if options.is_empty() { "" } else { "Settings: {options.join(" ")}\n" }
}

fn time_text(time: Ticks, display: Display) -> Text { "{display.printed(time)} ms" }

// This is exact, since a margin is a whole number of nanoseconds.
fn margin_text(margin: Ticks, display: Display) -> Text {
  Milliseconds.units(display.nanoseconds(margin)).text().without_trailing_zeros()
}
