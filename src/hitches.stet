// Groups the long frames, which are those in stalls, into hitches.
import ./coverage { Coverage }
import ./frames { Activity, Frame, Markers, Micros, millisecond }
import ./play { Play }
import ./stalls { dwarfs, is_long_among, is_spike_among, is_steady, long_frames, quorum, reach }

// Long frames that are this close together feel like one hitch.
const max_pause_in_hitch = 100 * millisecond

// `first`, `last` and `worst` are the positions of long frames in the Play. `markers` has those of
// every frame from the first to the last.
pub data Hitch {
  first: Size,
  last: Size,
  worst: Size,
  long_frames: Int,
  start: Micros,
  end: Int,
  markers: Markers,
}

pub fn Hitch.is_during(self, activity: Activity) -> Bool { (@markers & activity.bit) != 0 }

// Returns them in order.
pub fn find(play: Play) -> List<Hitch> {
  claim every hitch in result {
    hitch.worst < play.frames.size and is_long_among(play.frames, play.frames[hitch.worst])
  }

  // Every frame that's much longer than its own neighbors is in a hitch.
  claim every at in 0..play.frames.size {
    if is_spike_among(play.frames, play.frames[at]) {
      any hitch in result { hitch.first <= at <= hitch.last }
    }
  }

  // **Steady play.** Where no frame takes twice as long as any other, there are no hitches.
  claim if is_steady(play.frames) { result.is_empty() }

  proof stalls.steady_is_never_long(play.frames)
  var found = List<Hitch>()
  positions = long_frames(play)
  for index, at in positions {
    invariant every hitch in found { hitch.first <= hitch.last }
    invariant every done in positions[..index] {
      any hitch in found { hitch.first <= done <= hitch.last }
    }

    frame = play.frames[at]
    if edit found.last() is some(hitch) and hitch.goes_on_to(play, frame) {
      hitch.extend_to(play, at)
    } else {
      found.push(Hitch {
        first: at,
        last: at,
        worst: at,
        long_frames: 1,
        start: frame.start,
        end: frame.end(),
        markers: frame.markers,
      })
    }
  }

  found
}

// A stall is one hitch, even if the game paused between two of its frames.
fn Hitch.goes_on_to(self, play: Play, frame: Frame) -> Bool {
  frame.number == play.frames[@last].number + 1 or frame.start - @end <= max_pause_in_hitch
}

fn Hitch.extend_to(edit self, play: Play, at: Size) {
  require @last < at
  claim @first == old @first and @last == at and (@worst == old @worst or @worst == at)

  for frame in play.frames[@last + 1..at + 1] { @markers |= frame.markers }
  if play.frames[at].duration > play.frames[@worst].duration { @worst = at }
  @last = at
  @end = play.frames[at].end()
  @long_frames += 1
}

// The median of the frames just before and after the hitch. Those can be stalled too, as when
// losses hide the rest of its stall, and then it's the median of the nearest ones that its ends
// dwarf.
pub fn Hitch.usual_duration(self, play: Play) -> Int {
  (first, last) = (play.frames[@first], play.frames[@last])
  (before, after) = (play.frames[..@first], play.frames[@last + 1..])
  usual = median(before, after)
  if dwarfs(first, usual) and dwarfs(last, usual) { return usual.duration }
  median(
    before.filter(frame => dwarfs(first, frame)),
    after.filter(frame => dwarfs(last, frame)),
  ).duration
}

// Of the last few frames before, and the first few after.
fn median(before: [Frame], after: [Frame]) -> Frame {
  around = before[before.size - quorum..] + after[..quorum]
  around.sorted_by(frame => frame.duration)[quorum - 1]
}

// Returns the frames that are outside all of the Play's hitches.
pub fn smooth_frames(play: Play, found: [Hitch]) -> List<Frame> {
  var smooth = List<Frame>(), next = 0
  for hitch in found {
    smooth.extend(play.frames[next..hitch.first])
    next = hitch.last + 1
  }

  smooth.extend(play.frames[next..])
  smooth
}

// Returns the time spent in frames that have enough neighbors to be judged.
pub fn judged_time(play: Play) -> Coverage {
  var judged = Coverage()
  for at in quorum..play.frames.size - quorum {
    frame = play.frames[at]
    has_neighbors = frame.number - play.frames[at - quorum].number <= reach
      and play.frames[at + quorum].number - frame.number <= reach
    if has_neighbors { judged.add(frame.start, frame.end()) }
  }

  judged
}

// ## Proofs

// **Losses.** Whichever frames are lost, the worst frame of each hitch is one that the game sent,
// and it's long among all the frames of play that the game sent.
pub proof fn losses_make_no_hitch(sent: [Frame], lost: Set<Int>, arrived: Play, hitch: Hitch) {
  require arrived.frames == sent.filter(frame => not lost.has(frame.number))
  claim if find(arrived).has(hitch) {
    sent.has(arrived.frames[hitch.worst]) and is_long_among(sent, arrived.frames[hitch.worst])
  }

  if hitch.worst < arrived.frames.size {
    stalls.long_before_losses(sent, lost, arrived.frames[hitch.worst])
  }
}
