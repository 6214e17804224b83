// Words the results of a comparison for a person to read.
import unicode { Align }
import ./comparison { Results }
import ./display { Display }
import ./recommend { Limit, meets, repeated_share }
import ./replay { Outcome }
import ./units { Ticks, ms_text, ticks_per_refresh }

const legend = """
  delay     from reading the pen to showing the frame: the mean, and then the worst
  freeze    the longest that one frame stayed on screen
  judder    the mean change in delay from one shown frame to the next
  repeated  refreshes that showed no new frame
  """

pub fn text(results: Results, display: Display, limit: Limit, best: Outcome?) -> Text {
  parts = [
    heading(results, display),
    smoothness_table(results.outcomes, display, limit),
    frames_table(results.outcomes, display),
    "{legend}\n",
    if best is some(chosen) {
      recommendation(chosen, display, limit)
    } else {
      nearest_miss(results.outcomes, limit)
    },
  ]

  parts.join("\n")
}

fn heading(results: Results, display: Display) -> Text {
  frames = results.frames.with_noun("frame", "frames")
  hz = display.hz.text().without_trailing_zeros()
  "Recording: {frames}, drawn in {time_text(results.mean_draw_time, display)} on average\n"
    + "Display: {hz} Hz (a refresh every {time_text(ticks_per_refresh, display)}), "
    + "{display.width}x{display.height}, {display.pixel_bytes.with_noun("byte", "bytes")} a pixel\n"
}

fn smoothness_table(outcomes: [Outcome], display: Display, limit: Limit) -> Text {
  header: List<Text> = ["arrangement", "delay", "worst", "freeze", "judder", "repeated", "limit"]
  format(header, outcomes, outcome => {
    seen = outcome.seen
    [
      time_text(seen.mean_delay, display),
      time_text(seen.worst_delay, display),
      time_text(seen.longest_hold, display),
      time_text(seen.judder, display),
      "{seen.repeats} ({repeated_share(seen)}%)",
      if meets(seen, limit) { "met" } else { "missed" },
    ]
  })
}

fn frames_table(outcomes: [Outcome], display: Display) -> Text {
  format(
    ["arrangement", "shown", "discarded", "pending", "buffers", "memory"],
    outcomes,
    outcome => [
      "{outcome.shown}",
      "{outcome.discarded}",
      "{outcome.pending}",
      "{outcome.buffers}",
      mebibytes_text(display.memory(outcome.buffers)),
    ],
  )
}

fn recommendation(chosen: Outcome, display: Display, limit: Limit) -> Text {
  "Recommended: {chosen.arrangement.title}\n"
    + "Its delay of {time_text(chosen.seen.mean_delay, display)} is the lowest "
    + "with at most {limit}% of refreshes repeated.\n"
}

fn nearest_miss(outcomes: [Outcome], limit: Limit) -> Text {
  smoothest = recommend.smoothest(outcomes) else panic("every arrangement has an outcome")
  "No arrangement has at most {limit}% of refreshes repeated.\n"
    + "The smoothest needs --limit {repeated_share(smoothest.seen)}: "
    + "{smoothest.arrangement.title}\n"
}

// Lays out a row for each outcome, which begins with its arrangement's title.
fn format(take header: List<Text>, outcomes: [Outcome], cells: fn(Outcome) -> List<Text>) -> Text {
  alignments = List.filled_by(header.size, at => if at == 0 { Align.left } else { Align.right })
  var rows: List<List<Text>> = [header]
  for outcome in outcomes { rows.push(["{outcome.arrangement.title}"] + cells(outcome)) }

  unicode.format_table(rows, alignments)
}

fn time_text(time: Ticks, display: Display) -> Text { ms_text(display.nanoseconds(time)) }

fn mebibytes_text(bytes: Int) -> Text { "{(F64(bytes) / 1_048_576.0).to_fixed(1)} MiB" }
