// Compares what the game was doing during hitches with what it was doing during smooth play.
import ./chance { Share }
import ./frames { Activity, Frame }
import ./hitches { Hitch }

// One overlap is an anecdote.
const min_hitches = 2

// A coincidence passes this less than once in 1,000 sessions.
const min_surprise = 7.0

pub data Overlap { activity: Activity, in_hitches: Share, in_smooth_play: Share, is_cause: Bool }

pub fn compare(activity: Activity, found: [Hitch], smooth: [Frame]) -> Overlap {
  spec hitches_during = found.count(hitch => hitch.is_during(activity))
  spec smooth_during = smooth.count(frame => frame.is_during(activity))

  claim result.activity == activity
  claim result.in_hitches.part == hitches_during and result.in_hitches.whole == found.size
  claim result.in_smooth_play.part == smooth_during and result.in_smooth_play.whole == smooth.size

  // **Causes.** A cause is at least a third more common in hitches than in smooth play.
  claim if result.is_cause {
    hitches_during >= 2
      and smooth.size > 0
      and 3 * hitches_during * smooth.size >= 4 * smooth_during * found.size
  }

  in_hitches = Share { part: found.count(hitch => hitch.is_during(activity)), whole: found.size }
  in_smooth_play = Share {
    part: smooth.count(frame => frame.is_during(activity)),
    whole: smooth.size,
  }

  is_cause = in_hitches.part >= min_hitches
    and in_hitches.is_well_above(in_smooth_play)
    and in_hitches.beats_chance(chance_of_overlap(activity, found, smooth), min_surprise)
  Overlap { activity, in_hitches, in_smooth_play, is_cause }
}

// A hitch lasts longer than a smooth frame, so a brief and frequent activity lands in more of them
// without causing any. This is how often it lands in stretches of smooth play that are as long.
fn chance_of_overlap(activity: Activity, found: [Hitch], smooth: [Frame]) -> Share {
  require found.size > 0

  waits = waits_for(activity, smooth)
  overlaps = found.sum(hitch => waits.partition_point(wait => wait < hitch.end - hitch.start))

  // Add one, since something that wasn't seen in smooth play still could have been.
  Share { part: overlaps.ceil_div(found.size) + 1, whole: smooth.size + 1 }
}

// For each frame, the time from its start until the activity is next under way, from least to most.
// Frames after its last appearance are left out.
fn waits_for(activity: Activity, smooth: [Frame]) -> List<Int> {
  last = smooth.find_last_where(frame => frame.is_during(activity)) else return []
  var waits = List<Int>(), wait = 0
  for frame in reverse smooth[..last + 1] {
    wait = if frame.is_during(activity) { 0 } else { wait + frame.duration }
    waits.push(wait)
  }

  waits.sort_by_int(each_wait => each_wait)
  waits
}
