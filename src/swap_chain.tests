fn SwapChain.draw(edit self) {
  @begin_frame(0)
  @finish_frame()
}

test "two buffers take turns" {
  var chain = SwapChain(2, :every_frame)
  for buffer in [1, 0, 1] {
    chain.draw()
    expect chain.free.is_empty()
    chain.flip()
    expect chain.on_screen.buffer == buffer
  }
}

test "a queue shows its oldest frame first" {
  var chain = SwapChain(4, :every_frame)
  for _ in 0..3 { chain.draw() }
  expect chain.free.is_empty() and chain.pending() == 3
  chain.flip()
  expect chain.on_screen.number == 1 and chain.shown == 1 and chain.pending() == 2
}

test "a mailbox always has a free buffer, and shows its newest frame" {
  var chain = SwapChain(3, :newest)
  for _ in 0..5 { chain.draw() }
  expect chain.discarded == 4 and chain.pending() == 1
  chain.flip()
  expect chain.on_screen.number == 5
}

type Step = draw | refresh

// This paints each frame's number into its buffer, and watches what the display reads from there.
test "the picture only changes at a flip, to a later frame" (
  count: BufferCount,
  keeps: Keeps,
  steps: List<Step>,
) {
  var chain = SwapChain(count, keeps), pixels = List.filled(count, 0), picture = 0
  for step in steps {
    match step {
      :draw if chain.drawing is not none => chain.finish_frame()
      :draw => if not chain.free.is_empty() { chain.begin_frame(0) }
      :refresh => if not chain.waiting.is_empty() {
        chain.flip()
        expect pixels[chain.on_screen.buffer] > picture
        picture = chain.on_screen.number
      }
    }

    if chain.drawing is some(frame) { pixels[frame.buffer] = frame.number }
    expect pixels[chain.on_screen.buffer] == picture
  }
}
