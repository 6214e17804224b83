// The screen and the viewport that a recording is replayed on.
import ./swap_chain { BufferCount }
import ./units { DrawTime, PrintedMs, RecordedTime, Ticks, rounded_ms, second, ticks_per_refresh }

pub const mebibyte = 1024 * 1024

pub type Thousandths = Decimal(3)
pub type PrintedMib = Decimal(1)  // Mebibytes, as a report gives them.

pub type Hertz = Thousandths where 1 <= it <= 10_000
pub type Pixels = Int where 1 <= it <= 1_000_000
pub type PixelBytes = Int where 1 <= it <= 1024

pub data Display { hz: Hertz, width: Pixels, height: Pixels, pixel_bytes: PixelBytes }

pub fn Display.ticks(self, nanoseconds: RecordedTime) -> DrawTime {
  // Nothing is rounded: counted in refreshes, the result is the seconds times the rate.
  claim result * second * 1000 == nanoseconds * @hz.units * ticks_per_refresh

  i128(nanoseconds) * @hz.units
}

// This rounds down, and is only for printing.
pub fn Display.nanoseconds(self, ticks: Ticks) -> Int { Int(ticks / @hz.units) }

// The figure that's printed for a time, which is also the one that a limit judges.
pub fn Display.printed(self, time: Ticks) -> PrintedMs { rounded_ms(@nanoseconds(time)) }

// The bytes that this many buffers take.
pub fn Display.memory(self, buffers: BufferCount) -> Int {
  buffers * @width * @height * @pixel_bytes
}

// The figure that's printed for their memory: the nearest tenth, with a half rounded up.
pub fn Display.printed_memory(self, buffers: BufferCount) -> PrintedMib {
  PrintedMib.units((@memory(buffers) * 10 + mebibyte / 2) / mebibyte)
}

test "a period is the inverse of the rate" {
  display = Display { hz: 60, width: 1920, height: 1080, pixel_bytes: 4 }
  expect display.nanoseconds(ticks_per_refresh) == 16_666_666
  expect Display { ..display, hz: 59.94 }.nanoseconds(ticks_per_refresh) == 16_683_350
  expect Display { ..display, hz: 1 }.nanoseconds(ticks_per_refresh) == second
  expect display.ticks(second) == 60 * ticks_per_refresh
  expect display.memory(3) == 24_883_200
}

test "half of a tenth of a mebibyte is rounded up" {
  display = Display { hz: 60, width: mebibyte / 8, height: 1, pixel_bytes: 1 }
  expect display.printed_memory(2) == 0.3
  expect Display { ..display, width: display.width - 1 }.printed_memory(2) == 0.2
}
