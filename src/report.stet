// Words the results of a comparison for a person to read.
import unicode { Align }
import ./comparison { Results }
import ./display { Display }
import ./recommend { Limits, Verdict, max_time_limit, needs, repeated_share, verdict }
import ./replay { Outcome }
import ./trial { Trial }
import ./units { Milliseconds, Ticks, ticks_per_refresh }

const legend = """
  delay     from reading the pen to showing the frame: the mean, and then the worst
  freeze    the longest that one frame stayed on screen
  judder    the mean change in delay from one shown frame to the next
  repeated  refreshes that showed no new frame
  """

pub fn text(
  results: Results,
  display: Display,
  limits: Limits,
  best: Outcome,
  is_search: Bool,
) -> Text {
  proved require recommend.has_every_arrangement(results.outcomes)

  rows = recommend.best_of_each(results.outcomes, limits, display)
  parts = [
    heading(results, display),
    smoothness_table(rows, display, limits),
    frames_table(rows, display, is_search),
    "{legend}\n",
    if verdict(best, limits, display) is :met {
      recommendation(best, display, limits)
    } else {
      nearest_miss(best, display, limits)
    },
  ]

  parts.join("\n") + if is_search { settings_line(best.trial, display) } else { "" }
}

fn heading(results: Results, display: Display) -> Text {
  frames = results.frames.with_noun("frame", "frames")
  hz = display.hz.text().without_trailing_zeros()
  "Recording: {frames}, drawn in {time_text(results.mean_draw_time, display)} on average\n"
    + "Display: {hz} Hz (a refresh every {time_text(ticks_per_refresh, display)}), "
    + "{display.width}x{display.height}, {display.pixel_bytes.with_noun("byte", "bytes")} a pixel\n"
}

fn smoothness_table(outcomes: [Outcome], display: Display, limits: Limits) -> Text {
  header: List<Text> = ["arrangement", "delay", "worst", "freeze", "judder", "repeated", "limit"]
  format(header, outcomes, outcome => {
    seen = outcome.seen
    [
      time_text(seen.mean_delay, display),
      time_text(seen.worst_delay, display),
      time_text(seen.freeze, display),
      time_text(seen.judder, display),
      "{seen.repeats} ({repeated_share(seen)}%)",
      verdict_text(verdict(outcome, limits, display)),
    ]
  })
}

table verdict_text(judged: Verdict) -> Str {
  :met     => "met"
  :missed  => "missed"
  :too_big => "too big"
}

fn frames_table(outcomes: [Outcome], display: Display, is_search: Bool) -> Text {
  var header: List<Text> = ["arrangement", "shown", "discarded", "pending", "buffers", "memory"]
  if is_search { header += ["history", "margin"] }

  format(header, outcomes, outcome => {
    cells: List<Text> = [
      "{outcome.shown}",
      "{outcome.discarded}",
      "{outcome.pending}",
      "{outcome.trial.buffers}",
      "{display.printed_memory(outcome.trial.buffers)} MiB",
    ]

    if is_search { cells + late_start_cells(outcome.trial, display) } else { cells }
  })
}

fn late_start_cells(trial: Trial, display: Display) -> List<Text> {
  late = trial.late else return ["-", "-"]
  ["{late.history}", margin_text(late.margin, display)]
}

fn recommendation(chosen: Outcome, display: Display, limits: Limits) -> Text {
  "Recommended: {chosen.trial.arrangement.title}\n"
    + "Its delay of {time_text(chosen.seen.mean_delay, display)} is the lowest "
    + "with {limits_text(limits)}.\n"
}

fn nearest_miss(smoothest: Outcome, display: Display, limits: Limits) -> Text {
  "No arrangement has {limits_text(limits)}.\n"
    + "The smoothest needs {offer(limits, needs(smoothest.seen, limits, display))}: "
    + "{smoothest.trial.arrangement.title}\n"
}

fn limits_text(limits: Limits) -> Text {
  var words = "at most {limits.share}% of refreshes repeated"
  if limits.freeze is some(freeze) { words += " and {freeze} ms of freeze" }
  if limits.judder is some(judder) { words += " and {judder} ms of judder" }
  if limits.memory is some(memory) { words += " and {memory} MiB of memory" }

  words
}

// The options that have to be raised. None is offered if one of them would be refused.
fn offer(given: Limits, needed: Limits) -> Text {
  var options = List<Text>()
  if needed.freeze != given.freeze and needed.freeze is some(freeze) {
    if freeze > max_time_limit { return "more than --max-freeze allows" }
    options.push("--max-freeze {freeze}")
  }

  if needed.judder != given.judder and needed.judder is some(judder) {
    if judder > max_time_limit { return "more than --max-judder allows" }
    options.push("--max-judder {judder}")
  }

  if needed.share != given.share { options.push("--limit {needed.share}") }

  options.join(" ")
}

// The options that run this trial without a search. It's empty if the trial uses none.
fn settings_line(trial: Trial, display: Display) -> Text {
  var options = ""
  if trial.arrangement.buffers is none { options += " --queue {trial.buffers}" }
  if trial.late is some(late) {
    options += " --history {late.history} --margin {margin_text(late.margin, display)}"
  }

  if options.is_empty() { "" } else { "Settings:{options}\n" }
}

// Lays out a row for each outcome, which begins with its arrangement's title.
fn format(take header: List<Text>, outcomes: [Outcome], cells: fn(Outcome) -> List<Text>) -> Text {
  alignments = List.filled_by(header.size, at => if at == 0 { Align.left } else { Align.right })
  var rows: List<List<Text>> = [header]
  for outcome in outcomes {
    rows.push(["{outcome.trial.arrangement.title}"] + cells(outcome))
  }

  unicode.format_table(rows, alignments)
}

fn time_text(time: Ticks, display: Display) -> Text { "{display.printed(time)} ms" }

// This is exact, since a margin is a whole number of nanoseconds.
fn margin_text(margin: Ticks, display: Display) -> Text {
  Milliseconds.units(display.nanoseconds(margin)).text().without_trailing_zeros()
}
