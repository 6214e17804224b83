// The screen and the viewport that a recording is replayed on.
import ./swap_chain { BufferCount }
import ./units { Period, second }

pub type Thousandths = Decimal(3)

pub type Hertz = Thousandths where 1 <= it <= 10_000
pub type Pixels = Int where 1 <= it <= 1_000_000
pub type PixelBytes = Int where 1 <= it <= 1024

pub data Display { hz: Hertz, width: Pixels, height: Pixels, pixel_bytes: PixelBytes }

// This is rounded to the nearest nanosecond.
pub fn Display.period(self) -> Period { (1000 * second + @hz.units / 2) / @hz.units }

// The bytes that this many buffers take.
pub fn Display.memory(self, buffers: BufferCount) -> Int {
  buffers * @width * @height * @pixel_bytes
}

test "a period is the inverse of the rate" {
  display = Display { hz: 60, width: 1920, height: 1080, pixel_bytes: 4 }
  expect display.period() == 16_666_667
  expect Display { ..display, hz: 59.94 }.period() == 16_683_350
  expect Display { ..display, hz: 1 }.period() == second
  expect display.memory(3) == 24_883_200
}
