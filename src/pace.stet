// Judges the frame rate outside hitches: whether it's low, below its target, or sinking.
import ./frames { Frame, millisecond, second }

// A game that's locked to 30 frames a second takes 33.3 ms, give or take.
const max_fine_duration = 34 * millisecond

// Slowness is judged this many frames at a time. If there are fewer in all, they have to last long.
const block_size = 20
const min_time_for_short_block = 10 * second

// A shorter spell below target doesn't count.
const min_time_below_target = second

// A slowdown compares this many equal parts of the play, each of a block or more.
const part_count = 8
const min_time_for_slowdown = 60 * second

// A level is measured in samples that last this long, and have a block of frames or more.
const sample_time = 5 * second

// This is short of two minutes, so that a rise of two minutes is found even if its ends were lost.
const min_time_for_stretch = 90 * second

// A run of slow blocks. `time` is the total of its frames' durations.
pub data Spell { first: Frame, frame_count: Int, time: Int }

// A part of the play, and how long its frames typically took.
pub data Part { first: Frame, typical_duration: Int }

// The game got this quick again in the same level, after the frame with this number.
pub data Recovery { after: Int, typical_duration: Int }

// The mean without the longest tenth, so that a stray long frame doesn't sway it. A median would
// hide the change when a game misses more and more screen refreshes.
pub fn typical_duration(some_frames: [Frame]) -> Int {
  require some_frames.size > 0
  claim if every frame in some_frames { frame.duration > max_fine_duration } {
    result > max_fine_duration
  }

  claim if every frame in some_frames { frame.duration <= max_fine_duration } {
    result <= max_fine_duration
  }

  durations = some_frames.map(frame => Int(frame.duration)).sorted()
  kept = durations[..durations.size - durations.size / 10]
  kept.sum() / kept.size
}

// Returns them in order.
pub fn slow_spells(smooth: [Frame]) -> List<Spell> {
  // **Slowness.** Play that's slow throughout or at its end is reported, if there are 20 frames or
  // 10 s of it. Play that's never slow isn't.
  spec is_enough = smooth.size >= 20 or smooth.sum(frame => frame.duration) >= 10_000_000
  claim if is_enough and every frame in smooth.last_items(20) { frame.duration > 34_000 } {
    not result.is_empty()
  }

  claim if every frame in smooth { frame.duration <= 34_000 } { result.is_empty() }

  spells_where(smooth, block => typical_duration(block) > max_fine_duration)
}

// Returns those that count, in order.
pub fn spells_below_target(smooth: [Frame]) -> List<Spell> {
  // **Slowness.** Play that's never on time is reported, if there are 20 frames and a second of it.
  // Play that never misses a target isn't.
  spec is_enough = smooth.size >= 20 and smooth.sum(frame => frame.duration) >= 1_000_000
  claim if is_enough and every frame in smooth { frame.is_over_target() } { not result.is_empty() }
  claim if every frame in smooth { not frame.is_over_target() } { result.is_empty() }

  spells_where(smooth, is_below_target).filter(spell => spell.time >= min_time_below_target)
}

fn is_below_target(block: [Frame]) -> Bool {
  claim if every frame in block { frame.is_over_target() } { result }
  claim if result and block.size > 0 { block.any(frame => frame.is_over_target()) }

  block.count(frame => frame.is_late()) >= 3
    or 2 * block.count(frame => frame.is_over_target()) >= block.size
}

fn spells_where(smooth: [Frame], is_slow_block: fn([Frame]) -> Bool) -> List<Spell> {
  spec are_all_slow = every end in 1..smooth.size + 1 {
    is_slow_block(smooth[..end].last_items(20))
  }

  claim if smooth.size >= 20 and are_all_slow {
    result.size == 1 and result[0].time == smooth.sum(frame => frame.duration)
  }

  claim if not result.is_empty() {
    any end in 1..smooth.size + 1 { is_slow_block(smooth[..end].last_items(20)) }
  }

  if smooth.size < block_size and smooth.sum(frame => frame.duration) < min_time_for_short_block {
    return []
  }

  var spells = List<Spell>(), was_slow = false
  for index in 0..smooth.size.ceil_div(block_size) {
    invariant if index == 0 { spells.is_empty() and not was_slow }
    invariant if index > 0 and are_all_slow {
      was_slow
        and spells.size == 1
        and spells[0].time == smooth[..min(index * 20, smooth.size)].sum(frame => frame.duration)
    }

    // The last block may overlap the one before it.
    to = min((index + 1) * block_size, smooth.size)
    block = smooth[..to].last_items(block_size)
    is_slow = is_slow_block(block)
    if is_slow {
      if not was_slow {
        spells.push(Spell { first: block[0], frame_count: 0, time: 0 })
      }

      added = if was_slow { smooth[index * block_size..to] } else { block }
      edit spell = spells[spells.size - 1]
      spell.frame_count += added.size
      spell.time += added.sum(frame => frame.duration)
    }

    was_slow = is_slow
  }

  spells
}

// Returns the parts of the play in order, if it slowed down gradually as a whole.
pub fn slowdown(smooth: [Frame]) -> List<Part>? {
  if smooth.sum(frame => frame.duration) < min_time_for_slowdown { return none }

  // Slow play has few frames for its time, so each way of dividing it shows what the other hides.
  rising_parts(smooth, _ => 1) else rising_parts(smooth, frame => frame.duration)
}

// Divides the play into parts of equal weight, and returns them if they rise gradually.
fn rising_parts(smooth: [Frame], weight: fn(Frame) -> Int) -> List<Part>? {
  total = smooth.sum(frame => weight(frame))
  var parts = List<Part>(), from = 0, so_far = 0
  for at, frame in smooth {
    so_far += weight(frame)
    if so_far < (parts.size + 1) * total / part_count { continue }
    part_frames = smooth[from..at + 1]
    if part_frames.size < block_size { return none }
    parts.push(Part { first: part_frames[0], typical_duration: typical_duration(part_frames) })
    from = at + 1
  }

  if parts.size < part_count { return none }
  if rises_gradually(parts.map(each_part => each_part.typical_duration)) { parts } else { none }
}

fn rises_gradually(durations: [Int]) -> Bool {
  rise = durations[durations.size - 1] - durations[0]
  steps = List.filled_by(durations.size - 1, i => durations[i + 1] - durations[i]).sorted()
  rises_by_a_fifth = 5 * rise >= durations[0]
  never_recovers_much = -5 * steps[0] <= rise

  // A sudden change, as on entering a heavier scene, shows in at most two steps.
  is_spread_out = 4 * (rise - steps.last_items(2).sum()) >= rise
  rises_by_a_fifth and never_recovers_much and is_spread_out
}

expect rises_gradually([100, 103, 106, 109, 112, 115, 118, 120])
expect not rises_gradually([100, 103, 106, 109, 112, 115, 118, 119])
expect rises_gradually([100, 110, 120, 110, 120, 130, 140, 150])
expect not rises_gradually([100, 110, 120, 109, 120, 130, 140, 150])
expect rises_gradually([100, 100, 100, 100, 100, 125, 160, 200])
expect not rises_gradually([100, 100, 100, 100, 100, 124, 160, 200])

// Returns the parts of a stretch of one level, if it slowed down steadily there and stayed slow. Of
// several, it's the one that slowed down the most. `recoveries` has any that were left out of the
// levels' frames.
pub fn level_slowdown(levels: [[Frame]], recoveries: [Recovery] = []) -> List<Part>? {
  levels.flat_map(level => lasting_rises(level, recoveries)).max_by(parts => {
    F64(parts[part_count - 1].typical_duration) / F64(parts[0].typical_duration)
  })
}

// The frames after the last whole sample are left out.
fn samples_of(level: [Frame]) -> List<Part> {
  var samples = List<Part>(), from = 0
  for at, frame in level {
    own = level[from..at + 1]
    if own.size < block_size or frame.end() - own[0].start < sample_time { continue }
    samples.push(Part { first: own[0], typical_duration: typical_duration(own) })
    from = at + 1
  }

  samples
}

// Tries stretches of every length at every place, each to within a sixteenth of that length.
fn lasting_rises(level: [Frame], recoveries: [Recovery]) -> List<List<Part>> {
  samples = samples_of(level)
  if samples.size < part_count { return [] }
  var quickest_from = samples.map(sample => sample.typical_duration)
  for recovery in recoveries {
    if not (level[0].number <= recovery.after <= level[level.size - 1].number) { continue }
    at = samples.partition_point(sample => sample.first.number <= recovery.after) - 1
    quickest_from[at] = min(quickest_from[at], recovery.typical_duration)
  }

  for at in reverse 1..samples.size {
    quickest_from[at - 1] = min(quickest_from[at - 1], quickest_from[at])
  }

  var rises = List<List<Part>>(), size = part_count
  while size <= samples.size {
    stride = max(size / 16, 1)
    for from in 0..=samples.size - size by stride {
      last = from + size - 1
      if samples[last].first.start - samples[from].first.start < min_time_for_stretch { continue }
      parts = equal_parts(samples[from..last + 1])
      durations = parts.map(each_part => each_part.typical_duration)
      stays_a_third_longer = 3 * quickest_from[last] >= 4 * durations[0]
      if stays_a_third_longer and rises_steadily(durations) { rises.push(parts) }
    }

    size += stride
  }

  rises
}

fn equal_parts(samples: [Part]) -> List<Part> {
  List.filled_by(part_count, index => {
    own = samples[index * samples.size / part_count..(index + 1) * samples.size / part_count]
    Part {
      first: own[0].first,
      typical_duration: own.sum(sample => sample.typical_duration) / own.size,
    }
  })
}

// So many stretches are tried that a few scenes in a row would often rise gradually by chance. So
// each part also has to be 1% slower than the one before.
fn rises_steadily(durations: [Int]) -> Bool {
  rises_gradually(durations)
    and every i in 1..durations.size { 100 * durations[i] >= 101 * durations[i - 1] }
}

expect rises_steadily([100, 101, 120, 140, 160, 180, 200, 202])
expect not rises_steadily([100, 101, 120, 140, 160, 180, 200, 201])
