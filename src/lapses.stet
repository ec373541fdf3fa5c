// Finds lapses: brief stretches between two runs of on-time frames, all with one target. A late
// frame in a lapse is long, even if it dwarfs nothing. No frame may be missing from the first run's
// start to the second's end, so a loss can hide a lapse but never make one.
part of stalls

// ## The rule, which doesn't depend on where frames are in the list

// Whether a run ends at `play_before`, and another begins soon enough at `play_after`.
spec fn is_lapse_among(list: [Frame], play_before: Frame, play_after: Frame) -> Bool {
  is_brief(play_before, play_after)
    and every number in play_before.number - 7..play_after.number + 8 {
      any other in list {
        other.number == number
          and other.target == play_before.target
          and (play_before.number < number < play_after.number or other.is_on_time())
      }
    }
}

spec fn is_in_lapse_among(list: [Frame], frame: Frame) -> Bool {
  any play_before in list {
    any play_after in list {
      is_lapse_among(list, play_before, play_after)
        and play_before.number < frame.number < play_after.number
        and frame.target == play_before.target
    }
  }
}

// ## The search

// If a run of on-time frames is broken at `first`, returns the last position before the next run.
fn lapse_from(play: Play, first: Size) -> Size? {
  require first < play.frames.size

  broken = play.frames[first]
  if broken.target is none or broken.is_on_time() or first < quorum { return none }
  for at in reverse first - quorum..first {
    if not play.frames[at].is_on_time() or not keeps_target(play, first, at) { return none }
  }

  var last = first
  for at in first + 1..play.frames.size {
    if not keeps_target(play, first, at) { return none }
    if not play.frames[at].is_on_time() { last = at }
    if at - last == quorum {
      return if is_brief(play.frames[first - 1], play.frames[last + 1]) { last } else { none }
    }
  }

  none
}

// Returns the first and last positions of the lapse that a hitch's first frame is in, unless that
// frame begins a stall, and so is long in any case.
pub fn lapse_behind(play: Play, at: Size) -> (Int, Int)? {
  if longest_from(play, at) is not none { return none }
  for first in reverse 0..=at {
    if lapse_from(play, first) is some(last) { return (first, last) }
  }

  panic("a long frame is in a stall or a lapse")
}

// Whether the frames at these positions have the same target, and no gap between them.
fn keeps_target(play: Play, from: Int, to: Int) -> Bool {
  play.frames[to].target == play.frames[from].target
    and play.missing_before(to) == play.missing_before(from)
}
