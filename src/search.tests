import ./display { screen }

fn counts(choices: Choices) -> List<Int> {
  trials = choices.trials(screen)
  Arrangement.all.map(arrangement => Int(trials.count(trial => trial.arrangement == arrangement)))
}

test "a search has 105 trials, and a plain run has five" {
  expect counts(searched) == [1, 3, 1, 25, 75]
  expect defaults.trials(screen).map(trial => trial.arrangement) == Arrangement.all
}

test "a given setting is fixed, even if it's the default or isn't listed" {
  expect counts(searched.fixing(each(3, 16), none, none)) == [1, 1, 1, 25, 25]
  expect counts(searched.fixing(none, each(30, 7), none)) == [1, 3, 1, 5, 15]
  expect counts(searched.fixing(none, none, 1)) == [1, 3, 1, 5, 15]
  expect searched.fixing(3, 30, 1) == defaults
  expect searched.fixing(16, 7, 0.25) == Choices { queues: [16], histories: [7], margins: [0.25] }
}

test "a search has every combination of the documented values" {
  trials = searched.trials(screen)
  for history in [1, 3, 10, 30, 100] {
    for microseconds in [0, 500, 1000, 2000, 4000] {
      late = LateStart { history, margin: screen.ticks(microseconds * 1000) }
      expect trials.has(Trial { arrangement: :late_double, buffers: 2, late })
      for buffers in 3..=5 {
        expect trials.has(Trial { arrangement: :late_queue, buffers, late })
      }
    }
  }
}
