// Judges the frame rate outside hitches: whether it's low, or below its target.
import ./frames { Frame, millisecond, second }

// A game that's locked to 30 frames a second takes 33.3 ms, give or take.
const max_fine_duration = 34 * millisecond

// Slowness is judged this many frames at a time. If there are fewer in all, they have to last long.
const block_size = 20
const min_time_for_short_block = 10 * second

// A shorter spell below target doesn't count.
const min_time_below_target = second

// A run of slow blocks. `time` is the total of its frames' durations.
pub data Spell { first: Frame, frame_count: Int, time: Int }

// The mean without the longest tenth, so that a stray long frame doesn't sway it. A median would
// hide the change when a game misses more and more screen refreshes.
pub fn typical_duration(some_frames: [Frame]) -> Int {
  require some_frames.size > 0
  claim if every frame in some_frames { frame.duration > max_fine_duration } {
    result > max_fine_duration
  }

  claim if every frame in some_frames { frame.duration <= max_fine_duration } {
    result <= max_fine_duration
  }

  durations = some_frames.map(frame => Int(frame.duration)).sorted()
  kept = durations[..durations.size - durations.size / 10]
  kept.sum() / kept.size
}

// Returns them in order.
pub fn slow_spells(smooth: [Frame]) -> List<Spell> {
  // **Slowness.** Play that's slow throughout or at its end is reported, if there are 20 frames or
  // 10 s of it. Play that's never slow isn't.
  spec is_enough = smooth.size >= 20 or smooth.sum(frame => frame.duration) >= 10_000_000
  claim if is_enough and every frame in smooth.last_items(20) { frame.duration > 34_000 } {
    not result.is_empty()
  }

  claim if every frame in smooth { frame.duration <= 34_000 } { result.is_empty() }

  spells_where(smooth, block => typical_duration(block) > max_fine_duration)
}

// Returns those that count, in order.
pub fn spells_below_target(smooth: [Frame]) -> List<Spell> {
  // **Slowness.** Play that's never on time is reported, if there are 20 frames and a second of it.
  // Play that never misses a target isn't.
  spec is_enough = smooth.size >= 20 and smooth.sum(frame => frame.duration) >= 1_000_000
  claim if is_enough and every frame in smooth { frame.is_over_target() } { not result.is_empty() }
  claim if every frame in smooth { not frame.is_over_target() } { result.is_empty() }

  spells_where(smooth, is_below_target).filter(spell => spell.time >= min_time_below_target)
}

fn is_below_target(block: [Frame]) -> Bool {
  claim if every frame in block { frame.is_over_target() } { result }
  claim if result and block.size > 0 { block.any(frame => frame.is_over_target()) }

  block.count(frame => frame.is_late()) >= 3
    or 2 * block.count(frame => frame.is_over_target()) >= block.size
}

fn spells_where(smooth: [Frame], is_slow_block: fn([Frame]) -> Bool) -> List<Spell> {
  spec are_all_slow = every end in 1..smooth.size + 1 {
    is_slow_block(smooth[..end].last_items(20))
  }

  claim if smooth.size >= 20 and are_all_slow {
    result.size == 1 and result[0].time == smooth.sum(frame => frame.duration)
  }

  claim if not result.is_empty() {
    any end in 1..smooth.size + 1 { is_slow_block(smooth[..end].last_items(20)) }
  }

  if smooth.size < block_size and smooth.sum(frame => frame.duration) < min_time_for_short_block {
    return []
  }

  var spells = List<Spell>(), was_slow = false
  for index in 0..smooth.size.ceil_div(block_size) {
    invariant if index == 0 { spells.is_empty() and not was_slow }
    invariant if index > 0 and are_all_slow {
      was_slow
        and spells.size == 1
        and spells[0].time == smooth[..min(index * 20, smooth.size)].sum(frame => frame.duration)
    }

    // The last block may overlap the one before it.
    to = min((index + 1) * block_size, smooth.size)
    block = smooth[..to].last_items(block_size)
    is_slow = is_slow_block(block)
    if is_slow {
      if not was_slow {
        spells.push(Spell { first: block[0], frame_count: 0, time: 0 })
      }

      added = if was_slow { smooth[index * block_size..to] } else { block }
      edit spell = spells[spells.size - 1]
      spell.frame_count += added.size
      spell.time += added.sum(frame => frame.duration)
    }

    was_slow = is_slow
  }

  spells
}
