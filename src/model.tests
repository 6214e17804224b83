// A slow and obvious version of the replay, which shares no code with it. It steps through every
// tick of a clock, counts buffers without naming them, and writes down what each refresh shows.

pub data Rules { period: Int, buffers: Int, is_mailbox: Bool = false, late: Late? = none }
pub data Late { history: Int, margin: Int }

pub data Run {
  began_at: List<Int> = [],  // For each frame.
  screen: List<Int?> = [],   // The frame that each refresh showed.
  waiting: List<Int> = [],
  aims_for: Int? = none,  // The refresh that a late start has chosen for the next frame.
  discarded: List<Int> = [],
}

pub fn run(times: [Int], rules: Rules) -> Run {
  var run = Run {}, finishes_at: Int? = none, tick = 0
  loop {
    if finishes_at == tick {
      run.finish(rules)
      finishes_at = none
    }

    if tick > 0 and tick % rules.period == 0 {
      same: Int? = run.screen.last() else none
      run.screen.push(if run.waiting.is_empty() { same } else { run.waiting.remove(0) })
      if run.began_at.size == times.size and finishes_at is none { return run }
    }

    while finishes_at is none
        and run.began_at.size < times.size
        and 1 + run.waiting.size < rules.buffers {
      if run.holds_back(tick, times[..run.began_at.size], rules) { break }
      run.aims_for = none
      time = times[run.began_at.size]
      run.began_at.push(tick)
      if time == 0 { run.finish(rules) } else { finishes_at = tick + time }
    }

    tick += 1
  }
}

// Whether a late start can afford to wait for one more tick.
fn Run.holds_back(edit self, tick: Int, drawn: [Int], rules: Rules) -> Bool {
  late = rules.late else return false
  if drawn.is_empty() { return false }

  latest = drawn.last_items(late.history).sorted()
  var refresh = (@screen.size + @waiting.size + 1) * rules.period
  while refresh < tick + latest[0] { refresh += rules.period }

  target = @aims_for else refresh
  @aims_for = target
  tick + 1 < target and tick + 1 + latest[latest.size - 1] + late.margin <= target
}

fn Run.finish(edit self, rules: Rules) {
  if rules.is_mailbox { @discarded.append(replace(edit @waiting, [])) }
  @waiting.push(@began_at.size - 1)
}

// What each refresh showed, once there was anything to show.
pub fn Run.pictures(self) -> List<Int> { @screen.filter_map(frame => frame) }

// The delay of each frame that was shown.
pub fn Run.delays(self, period: Int) -> List<Int> {
  var delays = List<Int>()
  for frame, began_at in @began_at {
    if @screen.find(frame) is some(at) { delays.push((at + 1) * period - began_at) }
  }

  delays
}
