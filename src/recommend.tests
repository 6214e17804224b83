import ./display { screen }
import ./forecast { LateStart }
import ./trial { Arrangement, Trial }

fn outcome(
  arrangement: Arrangement,
  buffers: Int,
  delay: Int,
  repeats: Int,
  refreshes: Int = 100,
) -> Outcome {
  seen = Reading {
    mean_delay: delay,
    worst_delay: delay,
    refreshes,
    repeats,
    freeze: 10,
    judder: 0,
  }

  trial = Trial(arrangement, buffers, LateStart { history: 30, margin: 1 })
  Outcome { trial, shown: refreshes - repeats, discarded: 0, pending: 0, seen }
}

fn Outcome.with_ms(self, freeze: Int, judder: Int) -> Outcome {
  ms = screen.ticks(units.millisecond)
  Outcome { ..self, seen: Reading { ..@seen, freeze: freeze * ms, judder: judder * ms } }
}

fn smoothest(outcomes: [Outcome], limits: Limits) -> Arrangement {
  best(outcomes, limits, screen).trial.arrangement
}

fn recommended(outcomes: [Outcome], share: ShareLimit) -> Arrangement? {
  chosen = best(outcomes, Limits { share }, screen)
  if verdict(chosen, Limits { share }, screen) is :met { chosen.trial.arrangement } else { none }
}

test "a looser limit buys a lower delay" {
  outcomes = [outcome(:double, 2, 17, 3), outcome(:queue, 3, 33, 1), outcome(:mailbox, 3, 6, 5)]
  expect recommended(outcomes, 0.99) is none
  expect recommended(outcomes, 1) == :queue
  expect recommended(outcomes, 4.99) == :double
  expect recommended(outcomes, 5) == :mailbox
  expect smoothest(outcomes, Limits { share: 0.99 }) == :queue
}

test "a tie goes to less memory, and then to the first" {
  outcomes = [outcome(:mailbox, 3, 6, 0), outcome(:double, 2, 6, 1), outcome(:late_double, 2, 6, 0)]
  expect recommended(outcomes, 1) == :double
  expect recommended(outcomes.reversed(), 1) == :double
}

test "a tie within an arrangement goes to fewer buffers, then history, then margin" {
  tied = outcome(:late_queue, 3, 6, 0)
  in_order = [(3, 3, 4), (3, 10, 0), (3, 10, 1), (4, 1, 0)].map(((queue, history, margin)) => {
    Outcome { ..tied, trial: Trial(:late_queue, queue, LateStart { history, margin }) }
  })

  for at, first in in_order {
    expect best(in_order[at..].reversed(), Limits { share: 0 }, screen) == first
  }
}

test "one repeat in a long recording isn't rounded away" {
  long = outcome(:double, 2, 17, 1, refreshes: 1_000_000)
  expect repeated_share(long.seen) == 0.01
  expect verdict(long, Limits { share: 0 }, screen) == :missed
}

test "a tie for the smoothest goes to the one that its limit would recommend" {
  outcomes = [outcome(:double, 2, 9, 3), outcome(:queue, 3, 6, 3), outcome(:late_double, 2, 6, 3)]
  expect smoothest(outcomes, Limits { share: 0 }) == :late_double
  expect recommended(outcomes, 3) == :late_double
}

test "freeze ranks before judder and repeats, but only above a limit that's in force" {
  outcomes = [
    outcome(:double, 2, 9, 3).with_ms(freeze: 20, judder: 9),
    outcome(:queue, 3, 9, 2).with_ms(freeze: 30, judder: 2),
    outcome(:mailbox, 3, 9, 1).with_ms(freeze: 40, judder: 5),
  ]

  expect smoothest(outcomes, Limits { freeze: 10, judder: 1, share: 0 }) == :double
  expect smoothest(outcomes, Limits { freeze: 40, judder: 1, share: 0 }) == :queue
  expect smoothest(outcomes, Limits { judder: 1, share: 0 }) == :queue
  expect smoothest(outcomes, Limits { freeze: 40, judder: 5, share: 0 }) == :mailbox
  expect smoothest(outcomes, Limits { share: 0 }) == :mailbox
}
