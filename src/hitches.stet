// Finds the frames that are much longer than their neighbors, and groups them into hitches.
import ./coverage { Coverage }
import ./frames { Activity, Frame, Markers, Micros, millisecond }
import ./play { numbers_rise, Play }

// A frame's neighbors are the frames whose numbers are this close to its own.
const reach = 16

// A long frame has to dwarf this many neighbors on each side. Asking it of both sides keeps a
// change of frame rate from counting. A neighbor that's missing isn't dwarfed, and no other frame
// takes its place, so a loss can hide a long frame but never make one.
const quorum = 8

// Long frames that are this close together feel like one hitch.
const max_pause_in_hitch = 100 * millisecond

// `first`, `last` and `worst` are the positions of long frames in the Play. `markers` has those of
// every frame from the first to the last.
pub data Hitch {
  first: Size,
  last: Size,
  worst: Size,
  long_frames: Int,
  start: Micros,
  end: Int,
  markers: Markers,
}

pub fn Hitch.is_during(self, activity: Activity) -> Bool { (@markers & activity.bit) != 0 }

// One missed screen refresh doubles a frame, and that isn't enough.
fn dwarfs(frame: Frame, neighbor: Frame) -> Bool {
  2 * frame.duration >= 5 * neighbor.duration
    and frame.duration >= neighbor.duration + 10 * millisecond
}

fn dwarfs_earlier(frame: Frame, other: Frame) -> Bool {
  1 <= frame.number - other.number <= reach and dwarfs(frame, other)
}

fn dwarfs_later(frame: Frame, other: Frame) -> Bool {
  1 <= other.number - frame.number <= reach and dwarfs(frame, other)
}

// The rule for a long frame, which doesn't depend on where frames are in the list.
pub spec fn is_long_among(list: [Frame], frame: Frame) -> Bool {
  list.count(other => dwarfs_earlier(frame, other)) >= quorum
    and list.count(other => dwarfs_later(frame, other)) >= quorum
}

fn is_long(play: Play, at: Size) -> Bool {
  require at < play.frames.size
  claim result == is_long_among(play.frames, play.frames[at])

  proof neighbors_are_near(play.frames, at)
  frame = play.frames[at]
  before = play.frames[max(at - reach, 0)..at]
  after = play.frames[at + 1..min(at + 1 + reach, play.frames.size)]
  before.count(other => dwarfs_earlier(frame, other)) >= quorum
    and after.count(other => dwarfs_later(frame, other)) >= quorum
}

// Returns their positions, in order.
fn long_frames(play: Play) -> List<Size> {
  claim every at in result {
    at < play.frames.size and is_long_among(play.frames, play.frames[at])
  }

  claim every at in 0..play.frames.size {
    if is_long_among(play.frames, play.frames[at]) { result.has(at) }
  }

  var positions = List<Size>()
  for at in 0..play.frames.size {
    if is_long(play, at) { positions.push(at) }
  }

  positions
}

pub spec fn is_steady(list: [Frame]) -> Bool {
  every a in list {
    every b in list { a.duration <= 2 * b.duration }
  }
}

// Returns them in order.
pub fn find(play: Play) -> List<Hitch> {
  claim every hitch in result {
    hitch.worst < play.frames.size and is_long_among(play.frames, play.frames[hitch.worst])
  }

  // If any frame is long, that's reported.
  claim if result.is_empty() {
    every frame in play.frames { not is_long_among(play.frames, frame) }
  }

  // **Steady play.** Where no frame takes twice as long as any other, there are no hitches.
  claim if is_steady(play.frames) { result.is_empty() }

  var found = List<Hitch>()
  for at in long_frames(play) {
    frame = play.frames[at]
    if edit found.last() is some(hitch) and frame.start - hitch.end <= max_pause_in_hitch {
      hitch.extend_to(play, at)
    } else {
      found.push(Hitch {
        first: at,
        last: at,
        worst: at,
        long_frames: 1,
        start: frame.start,
        end: frame.end(),
        markers: frame.markers,
      })
    }
  }

  found
}

fn Hitch.extend_to(edit self, play: Play, at: Size) {
  for frame in play.frames[@last + 1..at + 1] { @markers |= frame.markers }
  if play.frames[at].duration > play.frames[@worst].duration { @worst = at }
  @last = at
  @end = play.frames[at].end()
  @long_frames += 1
}

// The median of the frames just before and after the hitch.
pub fn Hitch.usual_duration(self, play: Play) -> Int {
  around = play.frames[@first - quorum..@first] + play.frames[@last + 1..@last + 1 + quorum]
  around.map(frame => Int(frame.duration)).sorted()[quorum - 1]
}

// Returns the frames that are outside all of the Play's hitches.
pub fn smooth_frames(play: Play, found: [Hitch]) -> List<Frame> {
  var smooth = List<Frame>(), next = 0
  for hitch in found {
    smooth.extend(play.frames[next..hitch.first])
    next = hitch.last + 1
  }

  smooth.extend(play.frames[next..])
  smooth
}

// Returns the time spent in frames that have enough neighbors to be judged.
pub fn judged_time(play: Play) -> Coverage {
  var judged = Coverage()
  for at in quorum..play.frames.size - quorum {
    frame = play.frames[at]
    has_neighbors = frame.number - play.frames[at - quorum].number <= reach
      and play.frames[at + quorum].number - frame.number <= reach
    if has_neighbors { judged.add(frame.start, frame.end()) }
  }

  judged
}

// ## Proofs

// **Losses.** Whichever frames are lost, the worst frame of each hitch is one that the game sent,
// and it's long among all the frames of play that the game sent.
pub proof fn losses_make_no_hitch(sent: [Frame], lost: Set<Int>, arrived: Play, hitch: Hitch) {
  require arrived.frames == sent.filter(frame => not lost.has(frame.number))
  claim if find(arrived).has(hitch) {
    sent.has(arrived.frames[hitch.worst]) and is_long_among(sent, arrived.frames[hitch.worst])
  }

  if hitch.worst < arrived.frames.size {
    long_before_losses(sent, lost, arrived.frames[hitch.worst])
  }
}

proof fn long_before_losses(sent: [Frame], lost: Set<Int>, frame: Frame) {
  claim if is_long_among(sent.filter(other => not lost.has(other.number)), frame) {
    is_long_among(sent, frame)
  }
}

proof fn numbers_spread(list: [Frame], earlier: Int, later: Int) {
  require numbers_rise(list), 0 <= earlier <= later < list.size
  claim list[later].number - list[earlier].number >= later - earlier

  if earlier < later { numbers_spread(list, earlier, later - 1) }
}

// A frame's neighbors are all within `reach` places of it.
proof fn neighbors_are_near(list: [Frame], at: Int) {
  require numbers_rise(list), 0 <= at < list.size

  spec frame = list[at]
  spec low = max(at - reach, 0)
  spec high = min(at + 1 + reach, list.size)
  claim list.count(other => dwarfs_earlier(frame, other))
    == list[low..at].count(other => dwarfs_earlier(frame, other))
  claim list.count(other => dwarfs_later(frame, other))
    == list[at + 1..high].count(other => dwarfs_later(frame, other))

  // Numbers rise by at least one at each place, so frames further off are out of reach.
  prove every i in 0..low { frame.number - list[i].number > reach } by {
    numbers_spread(list, i, at)
  }

  // The same goes for the later side.
  prove every i in high..list.size { list[i].number - frame.number > reach } by {
    numbers_spread(list, at, i)
  }

  prove list == list[..low] + list[low..at] + list[at..]
  prove list == list[..at + 1] + list[at + 1..high] + list[high..]
}
