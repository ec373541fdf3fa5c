// Made-up games, for the tests.
import random
import ./frames { Frame, Markers, second }

// Returns frames that follow one another with no gap.
pub fn with_durations(milliseconds: [Int]) -> List<Frame> {
  var drawn = List<Frame>(), start = 0
  for number, duration in milliseconds {
    drawn.push(Frame { number, start, duration: duration * 1_000 })
    start += duration * 1_000
  }

  drawn
}

pub fn steady(count: Int, milliseconds: Int) -> List<Int> { List.filled(count, milliseconds) }

// Loses datagrams at random.
pub fn with_losses(sent: [Frame], batch_size: Int, chance: F64, seed: Int) -> List<Frame> {
  var rng = random.new(seed), arrived = List<Frame>()
  for batch in sent.chunks(batch_size) {
    if not rng.chance(chance) { arrived.extend(batch) }
  }

  arrived
}
