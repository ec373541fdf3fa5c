// Compares what the game was doing during hitches with what it was doing during smooth play.
import ./chance { Share }
import ./frames { Activity, Frame }
import ./hitches { Approach, Hitch, max_approach }
import ./onsets
import ./play { Play }

// One overlap is an anecdote.
const min_hitches = 2

// A coincidence passes this less than once in 1,000 sessions.
const min_surprise = 7.0

// That's a loose bound, but these are exact, so they share the 1 in 1,000. An activity has two
// tries, without and with approaches, and each has more among the briefer hitches.
const min_exact_surprise = 7.3
const min_exact_surprise_with_approaches = 8.2
const min_exact_surprise_of_briefer = 11.5

// `in_smooth_play` is a share of its time.
pub data Overlap { activity: Activity, in_hitches: Share, in_smooth_play: Share, is_cause: Bool }

// A share of smooth play, measured both ways. They differ if the frame rate changes with the
// activity, and hitches may come either with the frames or with the time.
data SmoothShare { by_frames: Share, by_clock: Share }

pub fn compare(activity: Activity, play: Play, found: [Hitch], smooth: [Frame]) -> Overlap {
  spec hitches_during = found.count(hitch => hitch.involves(activity))
  spec frames_during = smooth.count(frame => frame.is_during(activity))
  spec time_during = smooth.sum(frame => if frame.is_during(activity) { frame.duration } else { 0 })
  spec time = smooth.sum(frame => frame.duration)

  claim result.activity == activity
  claim result.in_hitches.part == hitches_during and result.in_hitches.whole == found.size
  claim result.in_smooth_play.part == time_during and result.in_smooth_play.whole == time

  // **Causes.** A cause is at least a third more common in hitches than in smooth play, both by
  // frames and by the clock.
  claim if result.is_cause {
    hitches_during >= 2
      and smooth.size > 0
      and 3 * hitches_during * smooth.size >= 4 * frames_during * found.size
  }

  claim if result.is_cause {
    time > 0 and 3 * hitches_during * time >= 4 * time_during * found.size
  }

  in_hitches = share_of_hitches(activity, found)
  usual = share_during(activity, smooth)
  is_cause = in_hitches.part >= min_hitches
    and is_commoner(in_hitches, usual)
    and (passes_on_own_frames(activity, play, found, smooth, usual)
      or passes_with_approaches(activity, play, found, smooth))
  Overlap { activity, in_hitches, in_smooth_play: usual.by_clock, is_cause }
}

fn is_commoner(in_hitches: Share, usual: SmoothShare) -> Bool {
  in_hitches.is_well_above(usual.by_frames) and in_hitches.is_well_above(usual.by_clock)
}

// Approaches leave more to luck, which mustn't hide a cause that's plain without them.
fn passes_on_own_frames(
  activity: Activity,
  play: Play,
  found: [Hitch],
  smooth: [Frame],
  usual: SmoothShare,
) -> Bool {
  bare = found.map(hitch => Hitch { ..hitch, approach: Approach {} })
  is_commoner(share_of_hitches(activity, bare), usual)
    and is_beyond_luck(activity, play, bare, smooth)
}

// Any brief activity is commoner in four frames than in one. So its share of all the hitches is
// compared with stretches, before the test for luck leaves some of them out.
fn passes_with_approaches(activity: Activity, play: Play, found: [Hitch], smooth: [Frame]) -> Bool {
  stands_out(activity, found, smooth)
    and favors_approaches(activity, found, smooth)
    and is_beyond_luck(activity, play, found, smooth)
}

// A long stretch may join the play on both sides of a hitch, and then underrates a timer. An
// approach by itself is too short for that to matter.
fn favors_approaches(activity: Activity, found: [Hitch], smooth: [Frame]) -> Bool {
  approaches = found.map(hitch => Hitch { ..hitch, length: 0, markers: 0 })
  is_commoner(
    share_of_hitches(activity, approaches),
    chance_of_overlap(activity, approaches, smooth),
  )
}

fn share_of_hitches(activity: Activity, found: [Hitch]) -> Share {
  Share { part: found.count(hitch => hitch.involves(activity)), whole: found.size }
}

fn share_during(activity: Activity, smooth: [Frame]) -> SmoothShare {
  SmoothShare {
    by_frames: Share { part: smooth.count(frame => frame.is_during(activity)), whole: smooth.size },
    by_clock: Share {
      part: smooth.sum(frame => if frame.is_during(activity) { frame.duration } else { 0 }),
      whole: smooth.sum(frame => frame.duration),
    },
  }
}

// The connection may be better or worse during the activity. So the pieces of a hitch count once,
// and play in which losses would have hidden a hitch doesn't show that there was none.
fn is_beyond_luck(activity: Activity, play: Play, found: [Hitch], smooth: [Frame]) -> Bool {
  seen = onsets.events(activity, play, found, smooth)
  during = seen.filter(hitch => hitch.involves(activity))
  during.size >= min_hitches
    and stands_out(activity, seen, smooth)
    and stands_out(activity, seen, onsets.watched_frames(play, found, during))
}

fn stands_out(activity: Activity, found: [Hitch], smooth: [Frame]) -> Bool {
  if smooth.is_empty() { return false }
  in_hitches = share_of_hitches(activity, found)
  luck = chance_of_overlap(activity, found, smooth)
  has_approaches = found.any(hitch => hitch.approach.length > 0)
  needed = if has_approaches { min_exact_surprise_with_approaches } else { min_exact_surprise }
  in_hitches.beats_chance(luck.by_frames, min_surprise)
    and in_hitches.beats_chance(luck.by_clock, min_surprise)
    and (exact_surprise(in_hitches, luck, found, smooth) >= needed
      or stands_out_in_briefer(activity, found, smooth))
}

// Smooth play is only a sample, which a rare activity may have missed by luck. It counts for as
// many cases as there are average hitches that would fit in it.
fn exact_surprise(in_hitches: Share, luck: SmoothShare, found: [Hitch], smooth: [Frame]) -> F64 {
  frame_count =
    found.sum(hitch => hitch.last - hitch.first + 1 + approach_size(hitch.approach.length))
  time = found.sum(hitch => hitch.length + hitch.approach.length)
  smooth_time = smooth.sum(frame => frame.duration)
  min(
    in_hitches.surprise_beside(luck.by_frames, F64(found.size * smooth.size) / F64(frame_count)),
    in_hitches.surprise_beside(luck.by_clock, F64(found.size * smooth_time) / F64(time)),
  )
}

// Long hitches leave much to luck, which mustn't hide a rare cause of brief ones.
fn stands_out_in_briefer(activity: Activity, found: [Hitch], smooth: [Frame]) -> Bool {
  var briefer = copy found
  loop {
    longest = briefer.map(hitch => hitch.length).max() else return false
    briefer.retain(hitch => 2 * hitch.length <= longest)
    in_hitches = share_of_hitches(activity, briefer)
    if in_hitches.part < min_hitches { return false }
    luck = chance_of_overlap(activity, briefer, smooth)
    if exact_surprise(in_hitches, luck, briefer, smooth) >= min_exact_surprise_of_briefer {
      return true
    }
  }
}

fn approach_size(length: Int) -> Int {
  if length == 0 { 0 } else { max_approach }
}

// A hitch lasts longer than a smooth frame, so a brief and frequent activity lands in more of them
// without causing any. This is how often it lands in stretches of smooth play that are as long.
// A stretch starts at each frame, and by the clock it counts for as long as that frame lasts.
// It begins with an approach, as the hitches do.
fn chance_of_overlap(activity: Activity, found: [Hitch], smooth: [Frame]) -> SmoothShare {
  require found.size > 0, smooth.size > 0

  approach_length = found.sum(hitch => hitch.approach.length).ceil_div(found.size)
  waits = waits_for(activity, smooth, approach_length)
  var time_in_first: List<Int> = [0]
  for at, wait in waits { time_in_first.push(time_in_first[at] + wait.frame_duration) }
  overlaps = found.map(hitch => waits.partition_point(wait => wait.time < hitch.length))

  // Add an average frame, since something that wasn't seen in smooth play still could have been.
  time = smooth.sum(frame => frame.duration)
  one_frame = time.ceil_div(smooth.size)
  SmoothShare {
    by_frames: Share { part: overlaps.sum().ceil_div(found.size) + 1, whole: smooth.size + 1 },
    by_clock: Share {
      part: overlaps.sum(count => time_in_first[count]).ceil_div(found.size) + one_frame,
      whole: time + one_frame,
    },
  }
}

// The time from a frame's start until the activity is next under way, less the approach that begins
// at that frame. So it's negative if the activity lands in the approach.
data Wait { time: Int, frame_duration: Int }

// Returns each frame's wait, from least to most. Frames after its last appearance are left out.
fn waits_for(activity: Activity, smooth: [Frame], approach_length: Int) -> List<Wait> {
  last = smooth.find_last_where(frame => frame.is_during(activity)) else return []
  frames_ahead = approach_size(approach_length)
  var waits = List<Wait>(), time = 0
  for at, frame in reverse smooth[..last + 1] {
    time = if frame.is_during(activity) { 0 } else { time + frame.duration }

    // The frame rate may differ here, and an activity may come either with frames or with time.
    approach =
      max(approach_length, smooth[at..].first_items(frames_ahead).sum(next => next.duration))
    waits.push(Wait { time: time - approach, frame_duration: frame.duration })
  }

  waits.sort_by_int(wait => wait.time)
  waits
}
