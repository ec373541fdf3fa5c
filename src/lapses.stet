// Finds lapses: brief stretches between two runs of on-time frames, all with one target. A late
// frame in a lapse is long, even if it dwarfs nothing. No frame may be missing from the first run's
// start to the second's end, so a loss can hide a lapse but never make one.
part of stalls

// This many on-time frames make a run. It mustn't be under `quorum`, since every hitch is taken to
// have that many neighbors on each side.
pub const on_time_run_size = 8

// ## The rule, which doesn't depend on where frames are in the list

// Whether a run ends at `play_before`, and another begins soon enough at `play_after`.
spec fn is_lapse_among(list: [Frame], play_before: Frame, play_after: Frame) -> Bool {
  is_brief(play_before, play_after)
    and every number in play_before.number - 7..play_after.number + 8 {
      any other in list {
        other.number == number
          and other.target == play_before.target
          and (play_before.number < number < play_after.number or other.is_on_time())
      }
    }
}

spec fn is_in_lapse_among(list: [Frame], frame: Frame) -> Bool {
  any play_before in list {
    any play_after in list {
      is_lapse_among(list, play_before, play_after)
        and play_before.number < frame.number < play_after.number
        and frame.target == play_before.target
    }
  }
}

// ## The search

// If a run of on-time frames is broken at `first`, returns the last position before the next run.
fn lapse_from(play: Play, first: Size) -> Size? {
  require first < play.frames.size
  claim if result is some(last) {
    first <= last < play.frames.size
      and every at in first..last + 1 { is_in_lapse_among(play.frames, play.frames[at]) }
  }

  broken = play.frames[first]
  if broken.target is none or broken.is_on_time() or first < on_time_run_size { return none }
  for at in reverse first - on_time_run_size..first {
    invariant every done in at..first {
      play.frames[done].is_on_time() and keeps_target(play, first, done)
    }

    if not play.frames[at].is_on_time() or not keeps_target(play, first, at) { return none }
  }

  var last = first
  for at in first + 1..play.frames.size {
    invariant every done in first..at { keeps_target(play, first, done) }
    invariant every done in last + 1..at { play.frames[done].is_on_time() }

    if not keeps_target(play, first, at) { return none }
    if not play.frames[at].is_on_time() { last = at }
    if at - last == on_time_run_size {
      if not is_brief(play.frames[first - 1], play.frames[last + 1]) { return none }
      proof all_in_lapse(play.frames, first, last)
      return last
    }
  }

  none
}

// Returns the first and last positions of the lapse that a hitch's first frame is in, unless that
// frame begins a stall, and so is long in any case.
pub fn lapse_behind(play: Play, at: Size) -> (Int, Int)? {
  if longest_from(play, at) is not none { return none }
  for first in reverse 0..=at {
    if lapse_from(play, first) is some(last) { return (first, last) }
  }

  panic("a long frame is in a stall or a lapse")
}

// Whether the frames at these positions have the same target, and no gap between them.
fn keeps_target(play: Play, from: Int, to: Int) -> Bool {
  play.frames[to].target == play.frames[from].target and play.is_unbroken(from, to)
}

// ## Proofs

proof fn all_in_lapse(list: [Frame], first: Int, last: Int) {
  require 8 <= first <= last, last + 8 < list.size, is_brief(list[first - 1], list[last + 1])
  require every at in first - 8..last + 9 {
    list[at].number - list[first].number == at - first
      and list[at].target == list[first].target
      and (first <= at <= last or list[at].is_on_time())
  }

  claim every at in first..last + 1 { is_in_lapse_among(list, list[at]) }

  // No frame is missing, so each number tells where its frame is.
  prove every number in list[first].number - 8..list[last].number + 9 {
    list[first + number - list[first].number].number == number
  }
}

proof fn lapse_before_losses(sent: [Frame], lost: Set<Int>, frame: Frame) {
  claim if is_in_lapse_among(sent.filter(other => not lost.has(other.number)), frame) {
    is_in_lapse_among(sent, frame)
  }
}
