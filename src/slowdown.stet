// Finds a gradual slowdown, of the whole session or else of a stretch of one level.
//
// It's measured in smooth play without the quick spells, such as a map or a menu. Their frames are
// many for their time, so even a few seconds of them could hide a rise or make one.
import ./frames { Frame, second }
import ./pace { typical_duration }
import ./play { Play }
import ./quick_spells { QuickSpell, QuickSpells }

// A slowdown compares this many equal parts of the play.
const part_count = 8

// A level is measured in samples that last this long.
const sample_time = 5 * second

// A part or a sample needs this many frames to have a typical duration.
const min_frames = 20

const min_time_for_session = 60 * second

// This is short of two minutes, so that a rise of two minutes is found even if its ends were lost.
const min_time_for_stretch = 90 * second

// An eighth of a slowdown, and how long its frames typically took.
pub data Part { first: Frame, typical_duration: Int }

// Returns the slowdown's parts in order, if there is one.
pub fn find(play: Play, smooth: [Frame]) -> List<Part>? {
  spells = quick_spells.find(play, smooth, own => measure(play, own, QuickSpells {}) is not none)

  // Leaving the spells out moved the later frames, and a moment needs its frame's real time.
  (try measure(play, smooth, spells)).map(each_part => Part {
    ..each_part,
    first: smooth[smooth.partition_point(frame => frame.number < each_part.first.number)],
  })
}

fn measure(play: Play, smooth: [Frame], spells: QuickSpells) -> List<Part>? {
  QuickSpells { asides, recoveries } = spells
  left_out = asides + recoveries
  measured: [Frame] = if left_out.is_empty() { smooth } else { without(smooth, left_out) }

  // A recovery is in no figure, but it may show that a rise was only a heavier scene. So the whole
  // session has to slow down with its recoveries put back, too.
  if of_session(measured) is some(parts)
      and (recoveries.is_empty() or of_session(without(smooth, asides)) is not none) {
    return parts
  }

  of_levels(play.by_level(measured), within_levels(recoveries, play, smooth))
}

// The frames after a spell are moved up in time, as if it had never been. Spells may overlap.
fn without(smooth: [Frame], spells: [QuickSpell]) -> List<Frame> {
  var kept = List<Frame>(), next = 0, skipped = 0
  bounds = spells.map(spell => (spell.from, spell.to)).sorted()
  for (from, to) in bounds + [(smooth.size, smooth.size)] {
    for at in next..from {
      kept.push(Frame { ..smooth[at], start: smooth[at].start - skipped })
    }

    for at in max(next, from)..to { skipped += smooth[at].duration }
    next = max(next, to)
  }

  kept
}

// ## The whole session

fn of_session(measured: [Frame]) -> List<Part>? {
  if measured.sum(frame => frame.duration) < min_time_for_session { return none }

  // Slow play has few frames for its time, so each way of dividing it shows what the other hides.
  rising_parts(measured, _ => 1) else rising_parts(measured, frame => frame.duration)
}

// Divides the play into parts of equal weight, and returns them if they rise gradually.
fn rising_parts(measured: [Frame], weight: fn(Frame) -> Int) -> List<Part>? {
  total = measured.sum(frame => weight(frame))
  var parts = List<Part>(), from = 0, so_far = 0
  for at, frame in measured {
    so_far += weight(frame)
    if so_far < (parts.size + 1) * total / part_count { continue }
    part_frames = measured[from..at + 1]
    if part_frames.size < min_frames { return none }
    parts.push(Part { first: part_frames[0], typical_duration: typical_duration(part_frames) })
    from = at + 1
  }

  if parts.size < part_count { return none }
  if rises_gradually(parts.map(each_part => each_part.typical_duration)) { parts } else { none }
}

fn rises_gradually(durations: [Int]) -> Bool {
  rise = durations[durations.size - 1] - durations[0]
  steps = List.filled_by(durations.size - 1, i => durations[i + 1] - durations[i]).sorted()
  rises_by_a_fifth = 5 * rise >= durations[0]
  never_recovers_much = -5 * steps[0] <= rise

  // A sudden change, as on entering a heavier scene, shows in at most two steps.
  is_spread_out = 4 * (rise - steps.last_items(2).sum()) >= rise
  rises_by_a_fifth and never_recovers_much and is_spread_out
}

expect rises_gradually([100, 103, 106, 109, 112, 115, 118, 120])
expect not rises_gradually([100, 103, 106, 109, 112, 115, 118, 119])
expect rises_gradually([100, 110, 120, 110, 120, 130, 140, 150])
expect not rises_gradually([100, 110, 120, 109, 120, 130, 140, 150])
expect rises_gradually([100, 100, 100, 100, 100, 125, 160, 200])
expect not rises_gradually([100, 100, 100, 100, 100, 124, 160, 200])

// ## A stretch of one level

// A few seconds of a level. `quickest_ahead` is the least typical duration from here to the level's
// end, whether in a sample or in a recovery.
data Sample { first: Frame, typical_duration: Int, quickest_ahead: Int }

// The game got this quick again in the same level, after the frame with this number.
data Recovery { after: Int, typical_duration: Int }

// Returns them in order. A spell that begins its level has nothing to come back from.
fn within_levels(recoveries: [QuickSpell], play: Play, smooth: [Frame]) -> List<Recovery> {
  recoveries.sorted_by(spell => spell.from).filter_map(spell => {
    before = try smooth.get(spell.from - 1)
    if play.by_level(smooth[spell.from - 1..spell.from + 1]).size > 1 { return none }
    Recovery { after: before.number, typical_duration: spell.typical_duration }
  })
}

// Of the stretches that slowed down steadily and stayed slow, returns the one that slowed the most.
fn of_levels(levels: [[Frame]], recoveries: [Recovery] = []) -> List<Part>? {
  levels.flat_map(level => lasting_rises(samples_of(level, recoveries))).max_by(parts => {
    F64(parts[part_count - 1].typical_duration) / F64(parts[0].typical_duration)
  })
}

fn samples_of(level: [Frame], recoveries: [Recovery]) -> List<Sample> {
  var samples = List<Sample>(), quickest_ahead = Int.max_value()
  var next_number: Int = level[level.size - 1].number + 1
  for own in reverse frames_by_sample(level) {
    typical = typical_duration(own)
    quickest_ahead = min(quickest_ahead, typical)
    for recovery in between(recoveries, own[0].number, next_number) {
      quickest_ahead = min(quickest_ahead, recovery.typical_duration)
    }

    samples.push(Sample { first: own[0], typical_duration: typical, quickest_ahead })
    next_number = own[0].number
  }

  samples.reverse()
  samples
}

// The frames after the last whole sample are left out.
fn frames_by_sample(level: [Frame]) -> List<[Frame]> {
  var groups = List<[Frame]>(), from = 0
  for at, frame in level {
    own = level[from..at + 1]
    if own.size < min_frames or frame.end() - own[0].start < sample_time { continue }
    groups.push(own)
    from = at + 1
  }

  groups
}

// Returns those that come after a frame that's numbered from `from` up to `to`.
fn between(recoveries: [Recovery], from: Int, to: Int) -> [Recovery] {
  later = recoveries[recoveries.partition_point(recovery => recovery.after < from)..]
  later[..later.partition_point(recovery => recovery.after < to)]
}

// Tries stretches of every length at every place, each to within a sixteenth of that length.
fn lasting_rises(samples: [Sample]) -> List<List<Part>> {
  var rises = List<List<Part>>(), size = part_count
  while size <= samples.size {
    stride = max(size / 16, 1)
    for from in 0..=samples.size - size by stride {
      last = samples[from + size - 1]
      if last.first.start - samples[from].first.start < min_time_for_stretch { continue }
      parts = equal_parts(samples[from..from + size])
      durations = parts.map(each_part => each_part.typical_duration)
      stays_a_third_longer = 3 * last.quickest_ahead >= 4 * durations[0]
      if stays_a_third_longer and rises_steadily(durations) { rises.push(parts) }
    }

    size += stride
  }

  rises
}

fn equal_parts(samples: [Sample]) -> List<Part> {
  List.filled_by(part_count, index => {
    own = samples[index * samples.size / part_count..(index + 1) * samples.size / part_count]
    Part {
      first: own[0].first,
      typical_duration: own.sum(sample => sample.typical_duration) / own.size,
    }
  })
}

// So many stretches are tried that a few scenes in a row would often rise gradually by chance. So
// each part also has to be 1% slower than the one before.
fn rises_steadily(durations: [Int]) -> Bool {
  rises_gradually(durations)
    and every i in 1..durations.size { 100 * durations[i] >= 101 * durations[i - 1] }
}

expect rises_steadily([100, 101, 120, 140, 160, 180, 200, 202])
expect not rises_steadily([100, 101, 120, 140, 160, 180, 200, 201])
