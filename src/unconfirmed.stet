// Finds unconfirmed stalls: runs that pass the test for a stall on one side, and on the other are
// too close to a gap to be tested. A gap is a missing frame, a loading screen or an end of the
// session. Such a run may really be slow play or part of the loading screen, so it's only shown.
import ./frames { Frame }
import ./hitches { Hitch, is_hitching }
import ./play { Play }
import ./stalls { has_cut_off_stall, is_cut_off, is_steady, play_beyond, quorum, reach, Side }
import ./surroundings { End }

// `first` and `last` are positions in the Play, and `seen` is the side that passed.
pub data Run { first: Size, last: Size, seen: Side }

// Runs that overlap or touch. They may have passed on different sides, so the longest is kept.
pub data UnconfirmedStall { first: Size, last: Size, longest: Run }

pub fn UnconfirmedStall.frames(self, play: Play) -> [Frame] { play.frames[@first..@last + 1] }

pub fn UnconfirmedStall.worst(self, play: Play) -> Frame {
  @frames(play).max_by(frame => frame.duration) else panic("a stall has frames")
}

// It's only compared with the side that passed.
pub fn UnconfirmedStall.usual_duration(self, play: Play) -> Int {
  Run { first, last, seen } = @longest
  end = End { side: seen, at: if seen is :before { first } else { last } }
  surroundings.usual_duration(play, [end])
}

// Returns them in order.
pub fn find(play: Play, found: [Hitch]) -> List<UnconfirmedStall> {
  claim if is_steady(play.frames) { result.is_empty() }
  claim if found.is_empty() and has_cut_off_stall(play.frames) { not result.is_empty() }

  var joined = List<UnconfirmedStall>()
  for run in runs(play, found).sorted_by(each_run => each_run.first) {
    if edit joined.last() is some(stall)
        and play.frames[run.first].number <= play.frames[stall.last].number + 1 {
      stall.last = max(stall.last, run.last)
      if run.last - run.first > stall.longest.last - stall.longest.first { stall.longest = run }
    } else {
      joined.push(UnconfirmedStall { first: run.first, last: run.last, longest: run })
    }
  }

  joined
}

fn runs(play: Play, found: [Hitch]) -> List<Run> {
  claim if is_steady(play.frames) { result.is_empty() }
  claim if found.is_empty() and has_cut_off_stall(play.frames) { not result.is_empty() }

  var all = List<Run>()
  for at in 0..play.frames.size {
    invariant if found.is_empty() and all.is_empty() {
      every edge in 0..at {
        every far in 0..play.frames.size {
          not is_cut_off(play.frames, edge, far, :before)
            and not is_cut_off(play.frames, far, edge, :after)
        }
      }
    }

    if far_end(play, found, at, :before) is some(last) {
      all.push(Run { first: at, last, seen: :before })
    }

    if far_end(play, found, at, :after) is some(first) {
      all.push(Run { first, last: at, seen: :after })
    }
  }

  all
}

spec fn reaches(list: [Frame], edge: Int, far: Int, seen: Side) -> Bool {
  if seen is :before {
    is_cut_off(list, edge, far, seen)
  } else {
    is_cut_off(list, far, edge, seen)
  }
}

// Returns the other end of the longest run that passes on the `seen` side of `edge`.
fn far_end(play: Play, found: [Hitch], edge: Size, seen: Side) -> Size? {
  require edge < play.frames.size
  claim if is_steady(play.frames) { result is none }
  claim every far in 0..play.frames.size {
    if found.is_empty() and reaches(play.frames, edge, far, seen) { result is not none }
  }

  var shortest = play.frames[edge], furthest: Size? = none
  var nearest = try play_beyond(play, edge, seen, shortest)
  for steps in 0..play.frames.size {
    invariant every far in 0..play.frames.size {
      if found.is_empty() and furthest is none and reaches(play.frames, edge, far, seen) {
        steps <= (far - edge).abs() and (nearest.number - play.frames[edge].number).abs() <= reach
      }
    }

    at = seen.opposite().moved(edge, steps)
    if not play.is_unbroken(edge, at) or is_hitching(found, at) { break }
    frame = play.frames[at]
    if frame.is_on_time() { break }
    if frame.duration < shortest.duration {
      shortest = frame
      nearest = play_beyond(play, edge, seen, shortest) else break
    }

    if not seen.is_brief_from(nearest, frame) { break }
    if not play.is_unbroken(at, seen.opposite().moved(at, quorum)) { furthest = at }
  }

  furthest
}
