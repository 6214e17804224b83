import ./replay { Arrangement }

fn outcome(
  arrangement: Arrangement,
  buffers: Int,
  delay: Int,
  repeats: Int,
  refreshes: Int = 100,
) -> Outcome {
  seen = Reading {
    mean_delay: delay,
    worst_delay: delay,
    refreshes,
    repeats,
    longest_hold: 10,
    judder: 0,
  }

  Outcome { arrangement, buffers, shown: refreshes - repeats, discarded: 0, pending: 0, seen }
}

test "a looser limit buys a lower delay" {
  outcomes = [outcome(:double, 2, 17, 3), outcome(:queue, 3, 33, 1), outcome(:mailbox, 3, 6, 5)]
  expect best(outcomes, 0.99) is none
  expect best(outcomes, 1)?.arrangement == :queue
  expect best(outcomes, 4.99)?.arrangement == :double
  expect best(outcomes, 5)?.arrangement == :mailbox
  expect best([], 100) is none
  expect smoothest(outcomes)?.arrangement == :queue
}

test "a tie goes to less memory, and then to the first" {
  outcomes = [outcome(:mailbox, 3, 6, 0), outcome(:double, 2, 6, 1), outcome(:late_double, 2, 6, 0)]
  expect best(outcomes, 1)?.arrangement == :double
}

test "one repeat in a long recording isn't rounded away" {
  seen = outcome(:double, 2, 17, 1, refreshes: 1_000_000).seen
  expect repeated_share(seen) == 0.01 and not meets(seen, 0)
}

test "of the equally smooth, the nearest miss is the one that its limit would recommend" {
  outcomes = [outcome(:double, 2, 9, 3), outcome(:queue, 3, 6, 3), outcome(:late_double, 2, 6, 3)]
  expect smoothest(outcomes)?.arrangement == :late_double
  expect best(outcomes, 3) == smoothest(outcomes)
}
