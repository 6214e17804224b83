test "an offer has just the limits that were raised, if the options would take them" {
  given = Limits { freeze: 20, judder: 1, share: 2 }
  expect offer(given, Limits { ..given, judder: 1.25 }) == "--max-judder 1.25"
  expect offer(given, Limits { ..given, freeze: 50, share: 3.1 })
    == "--max-freeze 50.00 --limit 3.10"
  expect offer(given, Limits { ..given, judder: 3_600_000 }) == "--max-judder 3600000.00"
  expect offer(given, Limits { ..given, freeze: 50, judder: 3_600_000.01 })
    == "more than --max-judder allows"
}
