// Judges the frame rate outside hitches: whether it's low, and whether it's sinking.
import ./frames { Frame, millisecond, second }

// A game that's locked to 30 frames a second takes 33.3 ms, give or take.
const max_fine_duration = 34 * millisecond

// Slowness is judged this many frames at a time. If there are fewer in all, they have to last long.
const block_size = 20
const min_time_for_short_block = 10 * second

// A slowdown compares this many equal parts of the play, each of a block or more.
const part_count = 8
const min_time_for_slowdown = 60 * second

// A run of slow blocks. `time` is the total of its frames' durations.
pub data Spell { first: Frame, frame_count: Int, time: Int }

// A part of the play, and how long its frames typically took.
pub data Part { first: Frame, typical_duration: Int }

// The mean without the longest tenth, so that a stray long frame doesn't sway it. A median would
// hide the change when a game misses more and more screen refreshes.
fn typical_duration(some_frames: [Frame]) -> Int {
  require some_frames.size > 0
  claim if every frame in some_frames { frame.duration > max_fine_duration } {
    result > max_fine_duration
  }

  claim if every frame in some_frames { frame.duration <= max_fine_duration } {
    result <= max_fine_duration
  }

  durations = some_frames.map(frame => Int(frame.duration)).sorted()
  kept = durations[..durations.size - durations.size / 10]
  kept.sum() / kept.size
}

// Returns them in order.
pub fn slow_spells(smooth: [Frame]) -> List<Spell> {
  // **Slowness.** Play that's slow throughout or at its end is reported, if there are 20 frames or
  // 10 s of it. Play that's never slow isn't.
  spec is_enough = smooth.size >= 20 or smooth.sum(frame => frame.duration) >= 10_000_000
  claim if is_enough and every frame in smooth.last_items(20) { frame.duration > 34_000 } {
    not result.is_empty()
  }

  claim if every frame in smooth { frame.duration <= 34_000 } { result.is_empty() }

  if smooth.size < block_size and smooth.sum(frame => frame.duration) < min_time_for_short_block {
    return []
  }

  var spells = List<Spell>(), was_slow = false
  for index in 0..smooth.size.ceil_div(block_size) {
    // The last block may overlap the one before it.
    to = min((index + 1) * block_size, smooth.size)
    block = smooth[..to].last_items(block_size)
    is_slow = typical_duration(block) > max_fine_duration
    if is_slow {
      if not was_slow {
        spells.push(Spell { first: block[0], frame_count: 0, time: 0 })
      }

      added = if was_slow { smooth[index * block_size..to] } else { block }
      edit spell = spells[spells.size - 1]
      spell.frame_count += added.size
      spell.time += added.sum(frame => frame.duration)
    }

    was_slow = is_slow
  }

  spells
}

// Returns the parts of the play in order, if it slowed down gradually.
pub fn slowdown(smooth: [Frame]) -> List<Part>? {
  if smooth.sum(frame => frame.duration) < min_time_for_slowdown { return none }

  // Slow play has few frames for its time, so each way of dividing it shows what the other hides.
  rising_parts(smooth, _ => 1) else rising_parts(smooth, frame => frame.duration)
}

// Divides the play into parts of equal weight, and returns them if they rise gradually.
fn rising_parts(smooth: [Frame], weight: fn(Frame) -> Int) -> List<Part>? {
  total = smooth.sum(frame => weight(frame))
  var parts = List<Part>(), from = 0, so_far = 0
  for at, frame in smooth {
    so_far += weight(frame)
    if so_far < (parts.size + 1) * total / part_count { continue }
    part_frames = smooth[from..at + 1]
    if part_frames.size < block_size { return none }
    parts.push(Part { first: part_frames[0], typical_duration: typical_duration(part_frames) })
    from = at + 1
  }

  if parts.size < part_count { return none }
  if rises_gradually(parts.map(each_part => each_part.typical_duration)) { parts } else { none }
}

fn rises_gradually(durations: [Int]) -> Bool {
  rise = durations[durations.size - 1] - durations[0]
  steps = List.filled_by(durations.size - 1, i => durations[i + 1] - durations[i]).sorted()
  rises_by_a_fifth = 5 * rise >= durations[0]
  never_recovers_much = -5 * steps[0] <= rise

  // A sudden change, as on entering a heavier scene, shows in at most two steps.
  is_spread_out = 4 * (rise - steps.last_items(2).sum()) >= rise
  rises_by_a_fifth and never_recovers_much and is_spread_out
}

expect rises_gradually([100, 103, 106, 109, 112, 115, 118, 120])
expect not rises_gradually([100, 103, 106, 109, 112, 115, 118, 119])
expect rises_gradually([100, 110, 120, 110, 120, 130, 140, 150])
expect not rises_gradually([100, 110, 120, 109, 120, 130, 140, 150])
expect rises_gradually([100, 100, 100, 100, 100, 125, 160, 200])
expect not rises_gradually([100, 100, 100, 100, 100, 124, 160, 200])
