// The display that the options give by default. Other modules' tests use it too.
pub const screen = Display { hz: 60, width: 1920, height: 1080, pixel_bytes: 4 }

test "a period is the inverse of the rate" {
  expect screen.nanoseconds(ticks_per_refresh) == 16_666_666
  expect Display { ..screen, hz: 59.94 }.nanoseconds(ticks_per_refresh) == 16_683_350
  expect Display { ..screen, hz: 1 }.nanoseconds(ticks_per_refresh) == second
  expect screen.ticks(second) == 60 * ticks_per_refresh
  expect screen.memory(3) == 24_883_200
}

test "half of a tenth of a mebibyte is rounded up" {
  display = Display { hz: 60, width: mebibyte / 8, height: 1, pixel_bytes: 1 }
  expect display.printed_memory(2) == 0.3
  expect Display { ..display, width: display.width - 1 }.printed_memory(2) == 0.2
}
