// The screen and the viewport that a recording is replayed on.
import ./swap_chain { BufferCount }
import ./units { DrawTime, PrintedMs, RecordedTime, Ticks, rounded_ms, second, ticks_per_refresh }

pub const mebibyte = 1024 * 1024

pub type Thousandths = Decimal(3)
pub type PrintedMib = Decimal(1)  // Mebibytes, as a report gives them.

pub type Hertz = Thousandths where 1 <= it <= 10_000
pub type Pixels = Int where 1 <= it <= 1_000_000
pub type PixelBytes = Int where 1 <= it <= 1024

pub data Display { hz: Hertz, width: Pixels, height: Pixels, pixel_bytes: PixelBytes }

pub fn Display.ticks(self, nanoseconds: RecordedTime) -> DrawTime {
  // Nothing is rounded: counted in refreshes, the result is the seconds times the rate.
  claim result * second * 1000 == nanoseconds * @hz.units * ticks_per_refresh

  i128(nanoseconds) * @hz.units
}

// This rounds down, and is only for printing.
pub fn Display.nanoseconds(self, ticks: Ticks) -> Int { Int(ticks / @hz.units) }

// The figure that's printed for a time, which is also the one that a limit judges.
pub fn Display.printed(self, time: Ticks) -> PrintedMs { rounded_ms(@nanoseconds(time)) }

// The bytes that this many buffers take.
pub fn Display.memory(self, buffers: BufferCount) -> Int {
  buffers * @width * @height * @pixel_bytes
}

// The figure that's printed for their memory: the nearest tenth, with a half rounded up.
pub fn Display.printed_memory(self, buffers: BufferCount) -> PrintedMib {
  PrintedMib.units((@memory(buffers) * 10 + mebibyte / 2) / mebibyte)
}
