// Helpers for the tests in command/, which run the real main on a simulated machine.
import server/scenarios { CommandResult, run_command }

pub type ShortMs = Int where 0 <= it <= 40

// At the default size, this runs from room for two buffers to room for five.
pub type SomeMib = Int where 16 <= it <= 40

// Runs a scene on a new machine that has the command, and only these files.
pub fn with_tool(files: [(Str, [u8])] = [], scene: fn()) {
  scenarios.run(main, autostart: false, files: files, scene)
}

// Runs the command once, to its end, on a machine of its own.
pub fn run(arguments: Str, input: [u8] = [], files: [(Str, [u8])] = []) -> CommandResult {
  var ended = CommandResult {}
  with_tool(files, () => { ended = run_command(arguments, input: input) })
  ended
}

pub fn recording_of(times: [Int]) -> Text { times.map(time => "{time}\n").join("") }

pub fn refusal(message: Str) -> CommandResult {
  CommandResult { exit_code: 2, stderr: "framequeue: {message}\n" }
}

// Each of these has the heading and the two tables of a report.
const figure_files = embed "command/figures/"

const legend = """
  delay     from reading the pen to showing the frame: the mean, and then the worst
  freeze    the longest that one frame stayed on screen
  judder    the mean change in delay from one shown frame to the next
  repeated  refreshes that showed no new frame
  """

// A run that prints a whole report: the file that `figures` names, the legend, and then the advice.
pub fn reported(figures: Str, advice: Str, exit_code: Int = 0, stderr: Str = "") -> CommandResult {
  (_, tables) = figure_files.first_where(file => file.0 == figures) else panic("no such figures")
  CommandResult { exit_code, stdout: "{tables.utf8_lossy()}\n{legend}\n\n{advice}\n", stderr }
}

// The words of an arrangement's rows, in both of a report's tables.
pub fn row_words(report: Str, at: Int) -> List<Text> {
  lines = report.lines()
  "{lines[4 + at]} {lines[11 + at]}".words().map(word => "{word}")
}
