test "a hitch is remembered for as long as the history" {
  var forecast = Forecast(3)
  expect forecast.prediction(margin: 1) is none
  for (time, fastest, slowest) in [(5, 5, 6), (20, 5, 21), (4, 4, 21), (6, 4, 21), (7, 4, 8)] {
    forecast.record(time)
    expect forecast.prediction(margin: 1) == Prediction { fastest, slowest }
  }
}

type ShortHistory = Int where 1 <= it <= 6

test "a prediction matches a plain search of the latest frames" (
  times: List<DrawTime>,
  history: ShortHistory,
  margin: DrawTime,
) {
  var forecast = Forecast(history)
  for at, time in times {
    forecast.record(time)
    latest = times[..at + 1].last_items(history).sorted()
    expect forecast.prediction(margin)
      == Prediction { fastest: latest[0], slowest: latest[latest.size - 1] + margin }
  }
}
