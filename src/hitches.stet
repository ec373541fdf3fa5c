// Finds the frames that are much longer than their neighbors, and groups them into hitches.
import ./frames { Frame, Markers, Micros, millisecond }
import ./play { Play }

// A frame's neighbors are the frames whose numbers are this close to its own.
const reach = 16

// A long frame has to dwarf this many neighbors on each side. Asking it of both sides keeps a
// change of frame rate from counting. A neighbor that's missing isn't dwarfed, and no other frame
// takes its place, so a loss can hide a long frame but never make one.
const quorum = 8

// Long frames that are this close together feel like one hitch.
const max_pause_in_hitch = 100 * millisecond

// `first`, `last` and `worst` are the positions of long frames in the Play. `markers` has those of
// every frame from the first to the last.
pub data Hitch {
  first: Size,
  last: Size,
  worst: Size,
  long_frames: Int,
  start: Micros,
  end: Int,
  markers: Markers,
}

// One missed screen refresh doubles a frame, and that isn't enough.
fn dwarfs(frame: Frame, neighbor: Frame) -> Bool {
  2 * frame.duration >= 5 * neighbor.duration
    and frame.duration >= neighbor.duration + 10 * millisecond
}

fn are_neighbors(earlier: Frame, later: Frame) -> Bool { later.number - earlier.number <= reach }

fn is_long(play: Play, at: Size) -> Bool {
  require at < play.frames.size

  frame = play.frames[at]
  before = play.frames[..at].last_items(reach)
  after = play.frames[at + 1..].first_items(reach)
  before.count(other => are_neighbors(other, frame) and dwarfs(frame, other)) >= quorum
    and after.count(other => are_neighbors(frame, other) and dwarfs(frame, other)) >= quorum
}

// Returns their positions, in order.
fn long_frames(play: Play) -> List<Size> {
  var positions = List<Size>()
  for at in 0..play.frames.size {
    if is_long(play, at) { positions.push(at) }
  }

  positions
}

// Returns them in order.
pub fn find(play: Play) -> List<Hitch> {
  var found = List<Hitch>()
  for at in long_frames(play) {
    frame = play.frames[at]
    if edit found.last() is some(hitch) and frame.start - hitch.end <= max_pause_in_hitch {
      hitch.extend_to(play, at)
    } else {
      found.push(Hitch {
        first: at,
        last: at,
        worst: at,
        long_frames: 1,
        start: frame.start,
        end: frame.end(),
        markers: frame.markers,
      })
    }
  }

  found
}

fn Hitch.extend_to(edit self, play: Play, at: Size) {
  for frame in play.frames[@last + 1..at + 1] { @markers |= frame.markers }
  if play.frames[at].duration > play.frames[@worst].duration { @worst = at }
  @last = at
  @end = play.frames[at].end()
  @long_frames += 1
}
