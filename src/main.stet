// The command. This is the only module that prints anything.
import cli
import io
import system
import ./comparison { Comparison }
import ./display { Display, Hertz, PixelBytes, Pixels }
import ./forecast { History }
import ./recommend { ShareLimit, Limits, MemoryLimit, TimeLimit }
import ./recording
import ./report
import ./search { Choices, Margin, QueueBuffers }
import ./units { ticks_per_refresh }

const program_name = "framequeue"

table Exit      | code: u8 {
  success       | 0
  limits_missed | 1
  refused       | 2  // cli.report gives this for a bad option too.
  output_lost   | 3
}

// Replays a viewport's drawing times through several display buffer arrangements, and recommends
// the one with the least pen lag that's smooth enough. Exits with 1 if none is.
data Options {
  file: cli.FileOrDash?,  // one drawing time on each line, in ms (default: standard input)
  limit: ShareLimit = 2,  // the share of refreshes that may repeat a frame
  max_freeze: TimeLimit?,  // the longest that a frame may stay on screen (off by default)
  max_judder: TimeLimit?,  // the most that the delay may change, on average (off by default)
  max_memory: MemoryLimit?,  // the most memory that the buffers may take (off by default)
  hz: Hertz = 60,  // the display's refresh rate
  search: Bool,  // find the best --queue, --history and --margin, keeping any that are given
  queue: QueueBuffers?,  // buffers in the longer queue, counting the one on screen (3 by default)
  history: History?,  // how many frames a late start's prediction looks back (30 by default)
  margin: Margin?,  // ms that a late start adds to the slowest of those frames (1 by default)
  width: Pixels = 1920,  // the viewport's width in pixels
  height: Pixels = 1080,  // the viewport's height in pixels
  pixel_bytes: PixelBytes = 4,  // bytes in a pixel
}

Options is cli.Cli {
  file as "FILE",
  limit as "--limit PERCENT",
  max_freeze as "--max-freeze MS",
  max_judder as "--max-judder MS",
  max_memory as "--max-memory MIB",
  margin as "--margin MS"
}

fn Options.display(self) -> Display {
  Display { hz: @hz, width: @width, height: @height, pixel_bytes: @pixel_bytes }
}

fn Options.limits(self) -> Limits {
  Limits { freeze: @max_freeze, judder: @max_judder, share: @limit, memory: @max_memory }
}

fn Options.choices(self) -> Choices {
  choices = if @search { search.searched } else { search.defaults }
  choices.fixing(@queue, @history, @margin)
}

// There's no report on part of a recording: it's made only once all of the input has been read,
// with every line understood and no frame refused.
claim before report.text(_, _, _, _, _) {
  last io.Reader.fill(_, wanted) returned buffered
    and buffered < wanted
    and recording.parse_line never failed
    and Comparison.add never failed
}

// What's written is that report or the help, and nothing else reaches standard output.
claim before io.write_stdout(written) {
  (last report.text returned text and text.bytes == written)
    or (last help_text returned help and help.bytes == written)
}

claim never uses Console except [io.write_stdout, cli.read, cli.report]

// The library never prints the help, since it would exit with its own code if that failed.
claim before cli.read<Options>(prints_help: prints) { not prints }
claim before cli.report(stop) { stop.reason is not :help }

// A frame is replayed with the time that was just read, and the report covers as many as were read.
claim before Comparison.add(_, time) {
  last recording.parse_line returned parsed
    and last Display.ticks(_, nanoseconds) returned ticks
    and nanoseconds == parsed
    and ticks == time
}

claim before io.write_stdout(_) { Comparison.add.calls.size == times_read() }
claim before report.text(results, _, _, _, _) { results.frames == times_read() }

// Those results are for all the trials that were chosen.
claim before report.text(results, _, _, _, _) {
  last search.Choices.trials returned trials
    and results.outcomes.map(outcome => outcome.trial) == trials
}

// The report is given those results, and the best of all their outcomes for the limits that it
// states.
claim before report.text(results, display, limits, best, _) {
  (last Comparison.finish returned finished and finished == results)
    and last recommend.best(outcomes, asked, judged_on) returned chosen
    and outcomes == results.outcomes
    and asked == limits
    and judged_on == display
    and chosen == best
}

// The trial that a report recommends, or calls the smoothest, fits in the memory that it states.
claim before report.text(_, display, limits, best, _) {
  recommend.has_room_for(best.trial.buffers, limits, display)
}

spec fn times_read() -> Int {
  recording.parse_line.calls.count(call => call.result is some(some(_)))
}

fn main() -> u8 {
  // Output that's lost always gives its own exit code.
  claim (result == 3) == (io.write_stdout failed)

  options = cli.read<Options>(program_name, prints_help: false) catch stop {
    return if stop.reason is :help { print_help(stop).code } else { cli.report(stop) }
  }

  exit = print_report(options) catch refusal {
    complain("{refusal}")
    Exit.refused
  }

  exit.code
}

fn print_help(request: cli.Error) -> Exit {
  if print("help", help_text(request)) { :success } else { :output_lost }
}

fn help_text(request: cli.Error) -> Text { request.help.map(line => "{line}\n").join("") }

// If this fails, nothing has been printed, and the failure's text says why.
fn print_report(options: Options) -> Exit {
  display = options.display()
  limits = options.limits()
  recommend.check_memory(limits, display)

  var comparison = Comparison(options.choices().trials(display), ticks_per_refresh)
  ends_with_lf = add_recording(edit comparison, options.file?.path(), display)
  results = comparison.finish() else fail recording.Refusal.empty

  best = recommend.best(results.outcomes, limits, display)
  text = report.text(results, display, limits, best, options.search)
  if not print("report", text) { return :output_lost }
  if not ends_with_lf { complain("warning: {recording.cut_warning}") }

  if recommend.verdict(best, limits, display) is :met { :success } else { :limits_missed }
}

// Adds each frame to the comparison, and returns whether the recording ends with LF.
fn add_recording(edit comparison: Comparison, path: Path?, display: Display) -> Bool {
  claim if succeeds { comparison.frames == old comparison.frames + times_read() }

  recording.each_time(path, time => comparison.add(display.ticks(time)))
}

// Returns false if the text was lost, and says so.
fn print(what: Str, text: Str) -> Bool {
  io.write_stdout(text) catch e {
    complain("the {what} was lost: {e}")
    return false
  }

  true
}

fn complain(message: LogLine) { Log.line("{system.unquoted_line(program_name)}: {message}") }
