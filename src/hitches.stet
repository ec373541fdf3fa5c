// Groups the long frames, which are those in stalls and the late ones in lapses, into hitches.
import ./coverage { Coverage }
import ./frames { Activity, Frame, Markers, Micros, millisecond }
import ./play { Play }
import ./stalls { is_long_among, is_spike_among, is_steady, long_frames, quorum, reach }
import ./surroundings { End }

// Long frames that are this close together feel like one hitch.
pub const max_pause_in_hitch = 100 * millisecond

// A game may queue this many frames ahead, so a marker can come that long before its hitch.
pub const max_approach = 3

// The smooth play among the frames that are numbered just before a hitch. It's no part of the
// hitch, but its markers count for it. `length` is the total of its durations.
pub data Approach { length: Int = 0, markers: Markers = 0 }

// `first`, `last` and `worst` are the positions of long frames in the Play. `markers` has those of
// every frame from the first to the last, and `length` is the total of their durations. So a pause,
// a loading screen or a missing frame in between adds nothing to it.
pub data Hitch {
  first: Size,
  last: Size,
  worst: Size,
  long_frames: Int,
  start: Micros,
  end: Int,
  length: Int,
  markers: Markers,
  approach: Approach = Approach {},
}

pub fn Hitch.is_during(self, activity: Activity) -> Bool { (@markers & activity.bit) != 0 }

pub fn Approach.is_during(self, activity: Activity) -> Bool { (@markers & activity.bit) != 0 }

// Whether the activity counts as in the hitch.
pub fn Hitch.involves(self, activity: Activity) -> Bool {
  @is_during(activity) or @approach.is_during(activity)
}

// Whether the hitch has the times and the markers of its own frames in the list.
pub spec fn Hitch.describes(self, list: [Frame]) -> Bool {
  @first <= @worst <= @last < list.size
    and @start == list[@first].start
    and @end == list[@last].end()
    and @length == list[@first..@last + 1].sum(frame => frame.duration)
    and every activity: Activity {
      @is_during(activity) == any at in @first..@last + 1 { list[at].is_during(activity) }
    }
}

pub spec fn are_in_order(found: [Hitch]) -> Bool {
  every later in 0..found.size {
    every earlier in 0..later { found[earlier].last < found[later].first }
  }
}

pub spec fn is_in_hitch(found: [Hitch], at: Int) -> Bool {
  any hitch in found { hitch.first <= at <= hitch.last }
}

// Whether the activity is marked outside all hitches, on one of the three frames that are numbered
// just before the one at position `first`.
pub spec fn is_marked_before(
  list: [Frame],
  found: [Hitch],
  first: Int,
  activity: Activity,
) -> Bool {
  0 <= first < list.size and any at in 0..list.size {
    1 <= list[first].number - list[at].number <= 3
      and not is_in_hitch(found, at)
      and list[at].is_during(activity)
  }
}

pub spec fn frames_outside(list: [Frame], found: [Hitch]) -> [Frame] {
  outside_before(list, found, list.size)
}

// The same, of the frames before position `end`.
spec fn outside_before(list: [Frame], found: [Hitch], end: Int) -> [Frame] {
  if end <= 0 or end > list.size { return [] }
  outside_before(list, found, end - 1)
    + if is_in_hitch(found, end - 1) { [] } else { [list[end - 1]] }
}

// Long frames are in one hitch if they're consecutive, or within 100 ms of each other.
spec fn are_close(earlier: Frame, later: Frame) -> Bool {
  later.number == earlier.number + 1 or later.start - earlier.end() <= 100_000
}

// Whether the step from this frame number to the next is between two long frames that are close.
spec fn is_bridged(list: [Frame], number: Int) -> Bool {
  any earlier in list {
    any later in list {
      earlier.number <= number < later.number
        and are_close(earlier, later)
        and is_long_among(list, earlier)
        and is_long_among(list, later)
    }
  }
}

// Whether the play hitches all the way from `first` to `last`.
pub spec fn hitches_throughout(list: [Frame], first: Frame, last: Frame) -> Bool {
  is_long_among(list, first)
    and is_long_among(list, last)
    and every number in first.number..last.number { is_bridged(list, number) }
}

pub fn find(play: Play) -> List<Hitch> {
  claim are_in_order(result)
  claim every hitch in result { hitch.describes(play.frames) }
  claim every hitch in result { is_long_among(play.frames, play.frames[hitch.worst]) }

  // **Early markers.** One up to three frames before a hitch counts for it, and one that's earlier,
  // or after it, never does.
  claim every hitch in result {
    every activity: Activity {
      hitch.involves(activity)
        == (is_marked_before(play.frames, result, hitch.first, activity)
          or any at in hitch.first..hitch.last + 1 { play.frames[at].is_during(activity) })
    }
  }

  // **Grouping.** The hitches cover every long frame. None goes on past a pause, and none stops
  // short of a long frame that's close.
  claim every at in long_frames(play) { is_in_hitch(result, at) }
  claim every hitch in result {
    hitches_throughout(play.frames, play.frames[hitch.first], play.frames[hitch.last])
  }

  claim every i in 1..result.size {
    not are_close(play.frames[result[i - 1].last], play.frames[result[i].first])
  }

  claim every hitch in result {
    hitch.long_frames == long_frames(play).count(at => hitch.first <= at <= hitch.last)
  }

  // Every frame that's much longer than its own neighbors is in a hitch.
  claim every at in 0..play.frames.size {
    if is_spike_among(play.frames, play.frames[at]) { is_in_hitch(result, at) }
  }

  // **Steady play.** Where no frame takes much longer than any other, there are no hitches.
  claim if is_steady(play.frames) { result.is_empty() }

  // Steady play has no long frames to group.
  proof stalls.steady_is_never_long(play.frames)
  var found = List<Hitch>()
  positions = long_frames(play)
  for index, at in positions {
    invariant are_in_order(found)
    invariant every hitch in found { hitch.describes(play.frames) }
    invariant every hitch in found { index > 0 and hitch.last <= positions[index - 1] }

    invariant every hitch in found {
      every activity: Activity {
        hitch.approach.is_during(activity)
          == is_marked_before(play.frames, found, hitch.first, activity)
      }
    }

    // A hitch only grows by a long frame that's close to its last one, which bridges the step.
    invariant every hitch in found {
      hitches_throughout(play.frames, play.frames[hitch.first], play.frames[hitch.last])
    }

    invariant every hitch in found {
      hitch.long_frames == positions[..index].count(done => hitch.first <= done <= hitch.last)
    }

    invariant every done in positions[..index] { is_in_hitch(found, done) }

    // Every long frame so far is before this one, so a hitch that starts or grows here gains one.
    prove every done in positions[..index] { done < at }
    prove positions[..index + 1] == positions[..index] + [at]

    frame = play.frames[at]
    if edit found.last() is some(hitch) and hitch.goes_on_to(play, frame) {
      hitch.extend_to(play, at)
    } else {
      found.push(Hitch {
        first: at,
        last: at,
        worst: at,
        long_frames: 1,
        start: frame.start,
        end: frame.end(),
        length: frame.duration,
        markers: frame.markers,
        approach: approach_to(play, found, at),
      })
    }
  }

  found
}

fn approach_to(play: Play, earlier: [Hitch], first: Size) -> Approach {
  require first < play.frames.size
  proved require are_in_order(earlier), every hitch in earlier { hitch.first <= hitch.last }
  claim every activity: Activity {
    result.is_during(activity) == is_marked_before(play.frames, earlier, first, activity)
  }

  var approach = Approach {}
  for at in max(first - max_approach, 0)..first {
    invariant every activity: Activity {
      approach.is_during(activity) == any done in max(first - max_approach, 0)..at {
        play.frames[first].number - play.frames[done].number <= max_approach
          and not is_in_hitch(earlier, done)
          and play.frames[done].is_during(activity)
      }
    }

    frame = play.frames[at]
    if play.frames[first].number - frame.number <= max_approach and not is_hitching(earlier, at) {
      approach.length += frame.duration
      approach.markers |= frame.markers
    }
  }

  approach
}

pub fn is_hitching(found: [Hitch], at: Int) -> Bool {
  found.get(found.partition_point(hitch => hitch.last < at)) is some(next) and next.first <= at
}

// A stall is one hitch, even if the game paused between two of its frames.
fn Hitch.goes_on_to(self, play: Play, frame: Frame) -> Bool {
  frame.number == play.frames[@last].number + 1 or frame.start - @end <= max_pause_in_hitch
}

fn Hitch.extend_to(edit self, play: Play, at: Size) {
  require @last < at < play.frames.size
  claim if (old self).describes(play.frames) { @describes(play.frames) }
  claim @first == old @first and @last == at and (@worst == old @worst or @worst == at)
  claim @long_frames == old @long_frames + 1

  for next in @last + 1..at + 1 {
    invariant every activity: Activity {
      @is_during(activity)
        == ((old self).is_during(activity)
          or any done in @last + 1..next { play.frames[done].is_during(activity) })
    }

    invariant @length == old @length + play.frames[@last + 1..next].sum(frame => frame.duration)

    @markers |= play.frames[next].markers
    @length += play.frames[next].duration
  }

  if play.frames[at].duration > play.frames[@worst].duration { @worst = at }
  @last = at
  @end = play.frames[at].end()
  @long_frames += 1
}

pub fn Hitch.usual_duration(self, play: Play) -> Int {
  ends = [End { side: :before, at: @first }, End { side: :after, at: @last }]
  surroundings.usual_duration(play, ends)
}

pub fn smooth_frames(play: Play, found: [Hitch]) -> List<Frame> {
  proved require are_in_order(found), every hitch in found { hitch.describes(play.frames) }
  claim result == frames_outside(play.frames, found)
  claim if found.is_empty() { result == play.frames }

  var smooth = List<Frame>(), next = 0
  for hitch in found {
    invariant next <= play.frames.size and smooth == outside_before(play.frames, found, next)

    proof all_outside(play.frames, found, next, hitch.first)
    proof all_inside(play.frames, found, hitch.first, hitch.last + 1)
    smooth.extend(play.frames[next..hitch.first])
    next = hitch.last + 1
  }

  proof all_outside(play.frames, found, next, play.frames.size)
  smooth.extend(play.frames[next..])
  smooth
}

// Returns the time spent in frames that have enough neighbors to be judged.
pub fn judged_time(play: Play) -> Coverage {
  var judged = Coverage()
  for at, frame in play.frames {
    if has_room_for_stall(play, at, 1) { judged.add(frame.start, frame.end()) }
  }

  judged
}

// Whether `size` consecutive frames arrived from this position on, with enough neighbors.
pub fn has_room_for_stall(play: Play, first: Int, size: Int) -> Bool {
  last = first + size - 1
  quorum <= first
    and last + quorum < play.frames.size
    and play.is_unbroken(first, last)
    and play.frames[first].number - play.frames[first - quorum].number <= reach
    and play.frames[last + quorum].number - play.frames[last].number <= reach
}

// ## Proofs

// **Losses.** Whichever frames are lost, each frame that counts as long is one that the game sent,
// and it's long among all the frames of play that the game sent.
pub proof fn losses_make_no_frame_long(sent: [Frame], lost: Set<Int>, arrived: Play, at: Size) {
  require arrived.frames == sent.filter(frame => not lost.has(frame.number))
  claim if long_frames(arrived).has(at) {
    sent.has(arrived.frames[at]) and is_long_among(sent, arrived.frames[at])
  }

  if at < arrived.frames.size { stalls.long_before_losses(sent, lost, arrived.frames[at]) }
}

// So is each hitch's worst frame. Nor do losses stretch a hitch, or join two: it runs from the
// start of one frame to the end of another, and the game hitched all the way between them.
pub proof fn losses_make_no_hitch(sent: [Frame], lost: Set<Int>, arrived: Play, hitch: Hitch) {
  require arrived.frames == sent.filter(frame => not lost.has(frame.number))
  claim if find(arrived).has(hitch) {
    sent.has(arrived.frames[hitch.worst]) and is_long_among(sent, arrived.frames[hitch.worst])
  }

  claim if find(arrived).has(hitch) {
    any first in sent {
      any last in sent {
        hitch.start == first.start
          and hitch.end == last.end()
          and hitches_throughout(sent, first, last)
      }
    }
  }

  if hitch.describes(arrived.frames) {
    stalls.long_before_losses(sent, lost, arrived.frames[hitch.worst])
    hitches_before_losses(sent, lost, arrived.frames[hitch.first], arrived.frames[hitch.last])
  }
}

proof fn hitches_before_losses(sent: [Frame], lost: Set<Int>, first: Frame, last: Frame) {
  spec arrived = sent.filter(frame => not lost.has(frame.number))
  claim if hitches_throughout(arrived, first, last) { hitches_throughout(sent, first, last) }

  prove every frame: Frame {
    if is_long_among(arrived, frame) { is_long_among(sent, frame) }
  } by {
    stalls.long_before_losses(sent, lost, frame)
  }
}

proof fn all_outside(list: [Frame], found: [Hitch], from: Int, to: Int) {
  require 0 <= from <= to <= list.size, every at in from..to { not is_in_hitch(found, at) }
  claim outside_before(list, found, to) == outside_before(list, found, from) + list[from..to]
}

proof fn all_inside(list: [Frame], found: [Hitch], from: Int, to: Int) {
  require 0 <= from <= to <= list.size, every at in from..to { is_in_hitch(found, at) }
  claim outside_before(list, found, to) == outside_before(list, found, from)
}
