// The buffers between the program that draws and the display. A buffer goes from free, to being
// drawn into, to waiting, to the screen, and is free again when a later frame replaces it. This
// module knows nothing of when those things happen.
import ./units { Ticks }

pub const max_buffers = 16

pub type BufferCount = Int where 2 <= it <= max_buffers
pub type Buffer = Int where 0 <= it < max_buffers

// What happens to a waiting frame when a newer one is finished.
pub type Keeps = every_frame | newest

pub data Frame {
  number: Int,  // Frames are numbered from 1, in the order that they're begun.
  buffer: Buffer,
  began_at: Ticks,
}

// What's on screen before any frame has appeared.
pub const blank = Frame { number: 0, buffer: 0, began_at: 0 }

pub type SwapChain {
  pub readonly buffer_count: BufferCount,
  pub readonly keeps: Keeps,
  pub readonly on_screen: Frame,
  pub readonly waiting: List<Frame> = [],  // The finished frames, oldest first.
  pub readonly drawing: Frame? = none,
  pub readonly free: List<Buffer>,
  pub readonly begun: Int = 0,
  pub readonly shown: Int = 0,
  pub readonly discarded: Int = 0,
  pub readonly appeared: ProofOnly<List<Frame>> = proof_only([]),  // Each frame put on screen.
}
  // A buffer is never drawn into while it's on screen, or while it holds a waiting frame.
  claim if @drawing is some(frame) {
    frame.buffer != @on_screen.buffer and every other in @waiting { frame.buffer != other.buffer }
  }

  // No buffer is lost, and none has two uses at once.
  claim @free.size + @pending() + 1 == @buffer_count
  claim every buffer in 0..max_buffers {
    @free.count(each => each == buffer)
        + @waiting.count(frame => frame.buffer == buffer)
        + Int(@drawing?.buffer == buffer)
        + Int(@on_screen.buffer == buffer)
      == Int(buffer < @buffer_count)
  }

  // Every frame is counted.
  claim @begun == @shown + @discarded + @pending()

  // Those that count as shown are the ones that appeared, and they did so in order.
  claim @shown == @appeared.size
  claim @on_screen == (@appeared.last() else blank)
  claim every later in 1..@appeared.size { @appeared[later - 1].number < @appeared[later].number }

  // A queue discards nothing, and a mailbox holds one finished frame at most.
  claim if @keeps is :newest { @waiting.size <= 1 } else { @discarded == 0 }

  // The pending frames are the newest ones, in order, and the one on screen is older than them all.
  claim @on_screen.number + @pending() <= @begun
  claim every at, frame in @waiting { frame.number == @begun - @pending() + 1 + at }
  claim if @drawing is some(frame) { frame.number == @begun }

pub fn SwapChain.new(buffer_count: BufferCount, keeps: Keeps) -> SwapChain {
  SwapChain {
    buffer_count,
    keeps,
    on_screen: blank,
    free: List.filled_by(buffer_count - 1, at => Buffer(at + 1)),
  }
}

// The frames that were begun and may yet be shown.
pub fn SwapChain.pending(self) -> Int { @waiting.size + Int(@drawing is not none) }

pub fn SwapChain.begin_frame(edit self, now: Ticks) {
  proved require @drawing is none, not @free.is_empty()

  claim @begun == old @begun + 1
  claim @on_screen == old @on_screen and @waiting == old @waiting

  spec last_free = @free[@free.size - 1]
  prove @free.count(each => each == last_free) >= 1
  prove @waiting.count(frame => frame.buffer == last_free) == 0

  buffer = @free.remove(@free.size - 1)
  @begun += 1
  @drawing = Frame { number: @begun, buffer, began_at: now }
}

pub fn SwapChain.finish_frame(edit self) {
  proved require @drawing is not none

  claim @on_screen == old @on_screen and @waiting.last() == old @drawing

  if @keeps is :newest and @waiting.pop() is some(stale) {
    @free.push(stale.buffer)
    @discarded += 1
  }

  frame = @drawing.take() else panic("a frame is being drawn")
  @waiting.push(frame)
}

// Puts the oldest waiting frame on screen.
pub fn SwapChain.flip(edit self) {
  proved require not @waiting.is_empty()

  // Frames never appear out of order, or unfinished.
  claim @on_screen.number > old @on_screen.number
  claim @on_screen == (old @waiting)[0]
  claim @shown == old @shown + 1 and @appeared == old @appeared + [@on_screen]

  @free.push(@on_screen.buffer)
  @on_screen = @waiting.remove(0)
  @shown += 1
  @appeared = proof_only(@appeared + [@on_screen])
}
