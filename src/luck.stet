// The test for luck: whether an activity is in more hitches than it would land in by chance.
//
// It looks at a "window" of each hitch, and compares those with stretches of smooth play that are
// as long.
import ./chance { Share }
import ./frames { Activity, Frame }
import ./hitches { Hitch, max_approach }

// One overlap is an anecdote.
pub const min_hitches = 2

// A coincidence passes this less than once in 1,000 sessions. It's a loose bound, so unlike the
// exact test's, it needn't be shared among an activity's tries.
const min_surprise = 7.0

// Each set of briefer hitches is one more try, so these get little of the 1 in 1,000.
const min_exact_surprise_of_briefer = 11.5

// A share of smooth play, measured both ways. They differ if the frame rate changes with the
// activity, and hitches may come either with the frames or with the time.
pub data SmoothShare { by_frames: Share, by_clock: Share }

pub fn SmoothShare.is_well_below(self, in_hitches: Share) -> Bool {
  in_hitches.is_well_above(@by_frames) and in_hitches.is_well_above(@by_clock)
}

// The frames in which an activity is looked for: a hitch's own, those of its approach, or both.
pub data Window {
  has_activity: Bool,
  own_frames: Int = 0,
  own_length: Int = 0,
  approach_length: Int = 0,
}

pub fn Window.of_own_frames(hitch: Hitch, activity: Activity) -> Window {
  Window {
    has_activity: hitch.is_during(activity),
    own_frames: hitch.last - hitch.first + 1,
    own_length: hitch.length,
  }
}

pub fn Window.of_approach(hitch: Hitch, activity: Activity) -> Window {
  Window {
    has_activity: hitch.approach.is_during(activity),
    approach_length: hitch.approach.length,
  }
}

pub fn Window.of_both(hitch: Hitch, activity: Activity) -> Window {
  Window {
    ..Window.of_own_frames(hitch, activity),
    has_activity: hitch.involves(activity),
    approach_length: hitch.approach.length,
  }
}

pub fn share_of(windows: [Window]) -> Share {
  Share { part: windows.count(window => window.has_activity), whole: windows.size }
}

pub fn is_beyond(
  activity: Activity,
  windows: [Window],
  smooth: [Frame],
  min_exact_surprise: F64,
) -> Bool {
  if smooth.is_empty() { return false }
  in_hitches = share_of(windows)
  by_luck = chance_of_overlap(activity, windows, smooth)
  in_hitches.beats_chance(by_luck.by_frames, min_surprise)
    and in_hitches.beats_chance(by_luck.by_clock, min_surprise)
    and (exact_surprise(windows, by_luck, smooth) >= min_exact_surprise
      or is_far_beyond_in_briefer(activity, windows, smooth))
}

// Smooth play is only a sample, which a rare activity may have missed by luck. It counts for as
// many cases as there are average windows that would fit in it.
fn exact_surprise(windows: [Window], by_luck: SmoothShare, smooth: [Frame]) -> F64 {
  frame_count = windows.sum(window => window.own_frames + approach_size(window.approach_length))
  time = windows.sum(window => window.own_length + window.approach_length)
  cases_by_frames = F64(windows.size * smooth.size) / F64(frame_count)
  cases_by_clock = F64(windows.size * smooth.sum(frame => frame.duration)) / F64(time)
  in_hitches = share_of(windows)
  min(
    in_hitches.surprise_beside(by_luck.by_frames, cases_by_frames),
    in_hitches.surprise_beside(by_luck.by_clock, cases_by_clock),
  )
}

// Long hitches leave much to luck, which mustn't hide a rare cause of brief ones.
fn is_far_beyond_in_briefer(activity: Activity, windows: [Window], smooth: [Frame]) -> Bool {
  var briefer = copy windows
  loop {
    longest = briefer.map(window => window.own_length).max() else return false
    briefer.retain(window => 2 * window.own_length <= longest)
    if share_of(briefer).part < min_hitches { return false }
    by_luck = chance_of_overlap(activity, briefer, smooth)
    if exact_surprise(briefer, by_luck, smooth) >= min_exact_surprise_of_briefer { return true }
  }
}

fn approach_size(length: Int) -> Int {
  if length == 0 { 0 } else { max_approach }
}

// ## Stretches of smooth play

// A hitch lasts longer than a smooth frame, so a brief and frequent activity lands in more of them
// without causing any. This is how often it lands in stretches of smooth play that are as long.
// A stretch starts at each frame, and by the clock it counts for as long as that frame lasts.
// It begins with an approach if the windows do.
pub fn chance_of_overlap(activity: Activity, windows: [Window], smooth: [Frame]) -> SmoothShare {
  require windows.size > 0, smooth.size > 0

  approach_length = windows.sum(window => window.approach_length).ceil_div(windows.size)
  waits = waits_for(activity, smooth, approach_length)
  var time_in_first: List<Int> = [0]
  for at, wait in waits { time_in_first.push(time_in_first[at] + wait.frame_duration) }
  overlaps = windows.map(window => waits.partition_point(wait => wait.time < window.own_length))

  // Add an average frame, since something that wasn't seen in smooth play still could have been.
  time = smooth.sum(frame => frame.duration)
  one_frame = time.ceil_div(smooth.size)
  SmoothShare {
    by_frames: Share { part: overlaps.sum().ceil_div(windows.size) + 1, whole: smooth.size + 1 },
    by_clock: Share {
      part: overlaps.sum(count => time_in_first[count]).ceil_div(windows.size) + one_frame,
      whole: time + one_frame,
    },
  }
}

// The time from a frame's start until the activity is next under way, less the approach that begins
// at that frame. So it's negative if the activity lands in the approach.
data Wait { time: Int, frame_duration: Int }

// Returns each frame's wait, from least to most. Frames after its last appearance are left out.
fn waits_for(activity: Activity, smooth: [Frame], approach_length: Int) -> List<Wait> {
  last = smooth.find_last_where(frame => frame.is_during(activity)) else return []
  frames_ahead = approach_size(approach_length)
  var waits = List<Wait>(), time = 0
  for at, frame in reverse smooth[..last + 1] {
    time = if frame.is_during(activity) { 0 } else { time + frame.duration }

    // The frame rate may differ here, and an activity may come either with frames or with time.
    approach =
      max(approach_length, smooth[at..].first_items(frames_ahead).sum(next => next.duration))
    waits.push(Wait { time: time - approach, frame_duration: frame.duration })
  }

  waits.sort_by_int(wait => wait.time)
  waits
}
