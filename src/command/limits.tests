// The limits on repeats, freeze and judder, and the ones that are offered if nothing meets them.
import server/scenarios
import ../main { ShortMs, SomeMib, recording_of, refusal, reported, run }
import ../units { PrintedMs }

test "a limit on judder rules out the mailbox" with scenarios {
  advice = """
    Recommended: double buffer
    Its delay of 16.67 ms is the lowest with at most 2.00% of refreshes repeated and 1.50 ms of judder.
    """

  input = recording_of([3, 4, 3, 9, 3, 4, 3, 5, 3, 4, 3, 4, 3, 5, 3, 4])
  expect run("--max-judder 1.5", input) == reported("judder.txt", advice)
}

test "two refreshes at 60 Hz meet a limit of 33.33 ms of freeze" with scenarios {
  advice = """
    Recommended: mailbox
    Its delay of 9.44 ms is the lowest with at most 25.00% of refreshes repeated and 33.33 ms of freeze and 10.00 ms of judder.
    """

  input = recording_of([5, 5, 5, 20, 5, 5, 5, 5])
  expect run("--limit 25 --max-freeze 33.33 --max-judder 10", input)
    == reported("freeze_at_limit.txt", advice)
}

test "a limit on freeze or judder is from 0 to 3600000, with two decimals" with scenarios {
  option = each("--max-freeze", "--max-judder")
  input = "4\n12.5\n3\n"
  expect run("{option} 0", input).stdout.contains(" and 0.00 ms of ")
  expect run("{option} 3600000", input).stdout.contains(" and 3600000.00 ms of ")

  out_of_range = refusal("{option} must be 0 to 3600000 (see --help)")
  expect run("{option} -0.01", input) == out_of_range
  expect run("{option} 3600000.01", input) == out_of_range
  expect run("--search {option} 0.125", input)
    == refusal("{option} has to be a number with at most 2 decimal places (see --help)")
}

test "if nothing is smooth enough, the report gives a limit that would be met" with scenarios {
  // With a spare buffer, these appear at 20, 30, 50 and 60.
  input = "15\n".repeat(4)
  missed = run("--hz 100", input)
  expect missed.exit_code == 1 and not missed.stdout.contains("Recommended")
  expect missed.stdout.ends_with(
    "No arrangement has at most 2.00% of refreshes repeated.\n"
      + "The smoothest needs --limit 20.00: queue\n"
  )

  met = run("--hz 100 --limit 20.00", input)
  expect met.exit_code == 0 and met.stdout.contains("Recommended: queue\n")
}

test "all three limits can be offered, freeze first" with scenarios {
  advice = """
    No arrangement has at most 2.00% of refreshes repeated and 20.00 ms of freeze and 0.50 ms of judder.
    The smoothest needs --max-freeze 40.00 --max-judder 13.33 --limit 30.00: queue
    """

  input = recording_of([4, 4, 4, 45, 4, 4, 4, 4])
  expect run("--hz 100 --max-judder 0.5 --max-freeze 20", input)
    == reported("three_limits_missed.txt", advice, exit_code: 1)
}

test "a limit that would be refused isn't offered" with scenarios {
  advice = """
    No arrangement has at most 2.00% of refreshes repeated and 50.00 ms of freeze.
    The smoothest needs more than --max-freeze allows: double buffer, late start
    """

  // An hour is a whole number of refreshes at 60 Hz, but not at this rate.
  hours = "3600000\n".repeat(6)
  expect run("--hz 59.999 --max-freeze 50", hours)
    == reported("hour_long_frames.txt", advice, exit_code: 1)

  at_most = run("--hz 60 --limit 100 --max-freeze 50", hours)
  expect at_most.stdout.ends_with("needs --max-freeze 3600000.00: double buffer\n")
}

// Checks that the offered limits recommend the trial that's named with them, and that none of them
// can be lower. Returns the offer.
fn checked_offer(options: Str, input: Str) -> Text {
  missed = run(options, input).stdout
  (_, some(ending)) = missed.cut_text("The smoothest needs ") else panic("limits are offered")
  (offer, some(trial)) = ending.cut_text(": ") else panic("a trial is named")

  // An option that's repeated has its last value.
  met = run("{options} {offer}", input)
  (_, some(advice)) = met.stdout.cut_text("Recommended: ") else panic("the offer is met")
  expect met.exit_code == 0
  expect advice.lines().filter(line => not line.starts_with("Its delay")) == trial.lines()

  for pair in offer.words().list().chunks(2) {
    lower = (PrintedMs.read(pair[1]) else panic("it has two places")) - 0.01
    expect run("{options} {offer} {pair[0]} {lower}", input).exit_code == 1
  }

  offer
}

test "offered limits recommend the same trial, and none of them can be lower" (
  times: List<ShortMs>,
  is_search: Bool,
  freeze: ShortMs?,
  judder: ShortMs?,
  memory: SomeMib?,
) with scenarios {
  // No trial can hide the second frame's hitch.
  input = "10\n100\n" + recording_of(times)
  expect checked_offer("--hz 100 --limit 0", input).starts_with("--limit ")

  var options = "--limit 0"
  if is_search { options += " --search" }
  if freeze is some(ms) { options += " --max-freeze {3 * ms}" }
  if judder is some(ms) { options += " --max-judder {ms}" }
  if memory is some(mib) { options += " --max-memory {mib}" }
  _ = checked_offer(options, input)
}
