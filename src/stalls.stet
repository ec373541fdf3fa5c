// Finds stalls: runs of consecutive frames that are each much longer than the play before the run
// and the play after it. One frame can be a stall by itself, and a frame in a stall is "long".
// A frame that's on time is never in one, though it's still a neighbor.
part lapses

import ./frames { Frame, millisecond, second }
import ./play { numbers_rise, Play }

// A run's neighbors are the frames whose numbers are this close to its ends.
pub const reach = 16

// A stall has to dwarf this many neighbors on each side. Asking it of both sides keeps a lasting
// change of frame rate from counting. A neighbor that's missing isn't dwarfed, and no other frame
// takes its place, so a loss can hide a stall but never make one.
pub const quorum = 8

// A drop that's over both of these is a change of frame rate.
const max_stall_time = 8 * second
const max_stall_frames = 80

pub type Side = before | after

pub fn Side.opposite(self) -> Side {
  if self is :before { :after } else { :before }
}

// How many frames `other` is from `edge`, toward this side.
fn Side.distance(self, edge: Frame, other: Frame) -> Int {
  match self {
    :before => edge.number - other.number
    :after => other.number - edge.number
  }
}

pub fn Side.moved(self, at: Int, steps: Int) -> Int {
  match self {
    :before => at - steps
    :after => at + steps
  }
}

// One missed screen refresh doubles a frame, and that isn't enough.
pub fn dwarfs(frame: Frame, neighbor: Frame) -> Bool {
  2 * frame.duration >= 5 * neighbor.duration
    and frame.duration >= neighbor.duration + 10 * millisecond
}

// The same, but for comparing a frame that's already been judged. Here a missed refresh can count.
pub fn stands_out_from(frame: Frame, other: Frame) -> Bool {
  dwarfs(frame, other) or (frame.is_late() and other.is_on_time())
}

// One end of a run, and the run's shortest frame, which has to dwarf the play beyond that end.
data Edge { side: Side, frame: Frame, shortest: Frame }

fn Edge.dwarfs_neighbor(self, other: Frame) -> Bool {
  1 <= @side.distance(@frame, other) <= reach and dwarfs(@shortest, other)
}

// A drop is measured between the frames of play on each side, and not along its own. So missing
// frames can't shorten it, and nor can picking just a part of it.
fn is_brief(play_before: Frame, play_after: Frame) -> Bool {
  play_after.number - play_before.number - 1 <= max_stall_frames
    or play_after.start - play_before.end() <= max_stall_time
}

// The same, for a run with play on this side alone. It's measured from there to the run's far end.
pub fn Side.is_brief_from(self, nearest: Frame, far_end: Frame) -> Bool {
  time = match self {
    :before => far_end.end() - nearest.end()
    :after => nearest.start - far_end.start
  }

  @distance(far_end, nearest) <= max_stall_frames or time <= max_stall_time
}

// Whether a stall could reach from the edge as far as `other`.
fn Edge.is_brief_to(self, other: Frame) -> Bool {
  match @side {
    :before => is_brief(other, @frame)
    :after => is_brief(@frame, other)
  }
}

// ## The rule, which doesn't depend on where frames are in the list

spec fn has_quorum(list: [Frame], edge: Edge) -> Bool {
  list.count(other => edge.dwarfs_neighbor(other)) >= quorum
}

// Whether the frame next to the edge is dwarfed, and so are `quorum` in a row from `steps` away,
// with none missing on the way there.
spec fn has_streak(list: [Frame], edge: Edge, steps: Int) -> Bool {
  steps >= 1 and every step in 1..steps + quorum {
    any other in list {
      edge.side.distance(edge.frame, other) == step
        and (1 < step < steps or dwarfs(edge.shortest, other))
    }
  }
}

// Whether there's enough play beyond the edge, and `nearest` is some of it.
spec fn has_play_beyond(list: [Frame], edge: Edge, nearest: Frame) -> Bool {
  is_close = edge.dwarfs_neighbor(nearest) and has_quorum(list, edge)
  is_further = has_streak(list, edge, edge.side.distance(edge.frame, nearest))
  list.has(nearest) and dwarfs(edge.shortest, nearest) and (is_close or is_further)
}

// Whether every frame from `first` to `last` is there, is at least as long as `shortest`, and isn't
// on time.
spec fn is_run(list: [Frame], first: Frame, last: Frame, shortest: Frame) -> Bool {
  list.has(shortest)
    and list.count(other => {
      first.number <= other.number <= last.number
        and other.duration >= shortest.duration
        and not other.is_on_time()
    }) > last.number - first.number
}

spec data Stall {
  first: Frame,
  last: Frame,
  shortest: Frame,
  play_before: Frame,
  play_after: Frame,
}

spec fn is_stall_among(list: [Frame], stall: Stall) -> Bool {
  is_run(list, stall.first, stall.last, stall.shortest)
    and has_play_beyond(
      list,
      Edge { side: :before, frame: stall.first, shortest: stall.shortest },
      stall.play_before,
    )
    and has_play_beyond(
      list,
      Edge { side: :after, frame: stall.last, shortest: stall.shortest },
      stall.play_after,
    )
    and is_brief(stall.play_before, stall.play_after)
}

pub spec fn is_long_among(list: [Frame], frame: Frame) -> Bool {
  is_in_stall_among(list, frame) or (frame.is_late() and is_in_lapse_among(list, frame))
}

spec fn is_in_stall_among(list: [Frame], frame: Frame) -> Bool {
  any stall: Stall {
    is_stall_among(list, stall) and stall.first.number <= frame.number <= stall.last.number
  }
}

// Whether the frame is a stall by itself: it isn't on time, and dwarfs enough of its own neighbors.
pub spec fn is_spike_among(list: [Frame], frame: Frame) -> Bool {
  not frame.is_on_time()
    and has_quorum(list, Edge { side: :before, frame, shortest: frame })
    and has_quorum(list, Edge { side: :after, frame, shortest: frame })
}

// Whether fewer than 8 frames lie between this position and a gap or an end, on this side.
pub spec fn has_gap_within_8(list: [Frame], at: Int, side: Side) -> Bool {
  eighth = if side is :before { at - 8 } else { at + 8 }
  0 <= at < list.size
    and not (0 <= eighth < list.size and list[eighth].number - list[at].number == eighth - at)
}

// Whether these positions hold consecutive frames that each dwarf enough of the neighbors on one
// side, with a gap close by on the other, and none is on time. With up to 64 of them, that's within
// a stall's limit.
pub spec fn is_cut_off(list: [Frame], first: Int, last: Int, seen: Side) -> Bool {
  0 <= first <= last < list.size
    and last - first < 64
    and has_gap_within_8(list, if seen is :before { last } else { first }, seen.opposite())
    and every at in first..last + 1 { not list[at].is_on_time() }
    and every at in first..last + 1 {
      list[at].number - list[first].number == at - first and has_quorum(list, Edge {
        side: seen,
        frame: list[if seen is :before { first } else { last }],
        shortest: list[at],
      })
    }
}

pub spec fn has_cut_off_stall(list: [Frame]) -> Bool {
  any first in 0..list.size {
    any last in first..list.size {
      is_cut_off(list, first, last, :before) or is_cut_off(list, first, last, :after)
    }
  }
}

// Whether no frame takes over twice as long as another, or over 1.4 times if both have targets.
pub spec fn is_steady(list: [Frame]) -> Bool {
  every a in list {
    every b in list {
      a.duration <= 2 * b.duration
        and (a.target is none or b.target is none or 10 * a.duration <= 14 * b.duration)
    }
  }
}

// ## The search

// Returns the nearest frame that's dwarfed, if there's enough such play beyond the edge at `at`.
pub fn play_beyond(play: Play, at: Size, side: Side, shortest: Frame) -> Frame? {
  require at < play.frames.size

  spec this_edge = Edge { side, frame: play.frames[at], shortest }
  claim if result is some(nearest) { has_play_beyond(play.frames, this_edge, nearest) }
  claim if has_quorum(play.frames, this_edge) {
    result is some(nearest) and this_edge.dwarfs_neighbor(nearest)
  }

  edge = Edge { side, frame: play.frames[at], shortest }
  proof neighbors_are_near(play.frames, at, edge)
  near = match side {
    :before => play.frames[max(at - reach, 0)..at]
    :after => play.frames[at + 1..min(at + 1 + reach, play.frames.size)]
  }

  if near.count(other => edge.dwarfs_neighbor(other)) < quorum {
    return play_past_stalls(play, at, edge)
  }

  match side {
    :before => near.last_where(other => edge.dwarfs_neighbor(other))
    :after => near.first_where(other => edge.dwarfs_neighbor(other))
  }
}

// Other stalls can crowd the play out of a run's neighbors. So if the run ends sharply, the play
// may be further off. It has to be `quorum` frames in a row there, and the first of them is
// returned, since a slow game's stray quick frames would add up over such a distance.
fn play_past_stalls(play: Play, at: Size, edge: Edge) -> Frame? {
  require at < play.frames.size
  claim if result is some(nearest) { has_play_beyond(play.frames, edge, nearest) }

  var steps = 0, streak = 0
  while streak < quorum {
    invariant every step in 1..steps + 1 {
      0 <= edge.side.moved(at, step) < play.frames.size
        and edge.side.distance(edge.frame, play.frames[edge.side.moved(at, step)]) == step
        and (1 < step <= steps - streak
          or dwarfs(edge.shortest, play.frames[edge.side.moved(at, step)]))
    }

    steps += 1
    other = try play.frames.get(edge.side.moved(at, steps))
    if edge.side.distance(edge.frame, other) != steps { return none }
    if dwarfs(edge.shortest, other) {
      streak += 1
    } else if steps == 1 or not edge.is_brief_to(other) {
      return none
    } else {
      streak = 0
    }
  }

  play.frames[edge.side.moved(at, steps - quorum + 1)]
}

// Returns the position at which the longest stall that starts at `first` ends.
fn longest_from(play: Play, first: Size) -> Size? {
  require first < play.frames.size
  claim if result is some(last) {
    first <= last < play.frames.size
      and every at in first..last + 1 { is_long_among(play.frames, play.frames[at]) }
  }

  claim if result is some(last) {
    every at in first..last + 1 { not play.frames[at].is_on_time() }
  }

  claim if is_spike_among(play.frames, play.frames[first]) { result is not none }

  var shortest = play.frames[first], found: Size? = none
  var play_before = try play_beyond(play, first, :before, shortest)
  for last in first..play.frames.size {
    invariant every at in first..last { play.frames[at].duration >= shortest.duration }
    invariant if is_spike_among(play.frames, play.frames[first]) and found is none {
      last == first
        and shortest == play.frames[first]
        and shortest.number - play_before.number <= reach
    }

    frame = play.frames[last]
    if not play.is_unbroken(first, last) { break }
    if frame.is_on_time() or not is_brief(play_before, frame) { break }
    if frame.duration < shortest.duration {
      shortest = frame
      play_before = play_beyond(play, first, :before, shortest) else break
    }

    play_after = play_beyond(play, last, :after, shortest) else continue
    if is_brief(play_before, play_after) {
      proof stall_is_long(play.frames, first, last, Stall {
        first: play.frames[first],
        last: frame,
        shortest,
        play_before,
        play_after,
      })

      found = last
    }
  }

  found
}

// Returns their positions, in order.
pub fn long_frames(play: Play) -> List<Size> {
  claim every i in 1..result.size { result[i - 1] < result[i] }
  claim every at in result {
    at < play.frames.size and is_long_among(play.frames, play.frames[at])
  }

  claim every at in 0..play.frames.size {
    if is_spike_among(play.frames, play.frames[at]) { result.has(at) }
  }

  // **A frame that keeps to its target** never counts as long.
  claim every at in result { not play.frames[at].is_on_time() }

  var positions = List<Size>(), stalled_until = 0, lapsed_until = 0
  for at in 0..play.frames.size {
    invariant stalled_until <= play.frames.size
      and every next in at..stalled_until { is_long_among(play.frames, play.frames[next]) }
    invariant every next in at..stalled_until { not play.frames[next].is_on_time() }
    invariant lapsed_until <= play.frames.size
      and every next in at..lapsed_until { is_in_lapse_among(play.frames, play.frames[next]) }

    if longest_from(play, at) is some(last) { stalled_until = max(stalled_until, last + 1) }
    if lapse_from(play, at) is some(last) { lapsed_until = last + 1 }
    if at < stalled_until or (at < lapsed_until and play.frames[at].is_late()) {
      positions.push(at)
    }
  }

  positions
}

// ## Proofs

pub proof fn long_before_losses(sent: [Frame], lost: Set<Int>, frame: Frame) {
  spec arrived = sent.filter(other => not lost.has(other.number))
  claim if is_long_among(arrived, frame) { is_long_among(sent, frame) }

  prove every stall: Stall {
    if is_stall_among(arrived, stall) { is_stall_among(sent, stall) }
  } by {
    stall_before_losses(sent, lost, stall)
  }

  lapse_before_losses(sent, lost, frame)
}

proof fn stall_before_losses(sent: [Frame], lost: Set<Int>, stall: Stall) {
  claim if is_stall_among(sent.filter(other => not lost.has(other.number)), stall) {
    is_stall_among(sent, stall)
  }

  // The play that arrived on each side of it was sent too.
  Stall { first, last, shortest, play_before, play_after } = stall
  play_before_losses(sent, lost, Edge { side: :before, frame: first, shortest }, play_before)
  play_before_losses(sent, lost, Edge { side: :after, frame: last, shortest }, play_after)
}

proof fn play_before_losses(sent: [Frame], lost: Set<Int>, edge: Edge, nearest: Frame) {
  claim if has_play_beyond(sent.filter(other => not lost.has(other.number)), edge, nearest) {
    has_play_beyond(sent, edge, nearest)
  }
}

pub proof fn steady_is_never_long(list: [Frame]) {
  claim if is_steady(list) {
    every frame in list { not is_long_among(list, frame) }
  }
}

proof fn stall_is_long(list: [Frame], first: Int, last: Int, stall: Stall) {
  require numbers_rise(list), 0 <= first <= last < list.size
  require stall.first == list[first], stall.last == list[last], list.has(stall.shortest)
  require stall.last.number - stall.first.number == last - first
  require every at in first..last + 1 { list[at].duration >= stall.shortest.duration }
  require every at in first..last + 1 { not list[at].is_on_time() }
  require has_play_beyond(
    list,
    Edge { side: :before, frame: stall.first, shortest: stall.shortest },
    stall.play_before,
  )
  require has_play_beyond(
    list,
    Edge { side: :after, frame: stall.last, shortest: stall.shortest },
    stall.play_after,
  )
  require is_brief(stall.play_before, stall.play_after)
  claim every at in first..last + 1 { is_long_among(list, list[at]) }

  prove is_run(list, stall.first, stall.last, stall.shortest)
}

// An edge's neighbors are all within `reach` places of it.
proof fn neighbors_are_near(list: [Frame], at: Int, edge: Edge) {
  require numbers_rise(list), 0 <= at < list.size, edge.frame == list[at]

  spec low = if edge.side is :before { max(at - reach, 0) } else { at + 1 }
  spec high = if edge.side is :before { at } else { min(at + 1 + reach, list.size) }
  claim list.count(other => edge.dwarfs_neighbor(other))
    == list[low..high].count(other => edge.dwarfs_neighbor(other))

  // Numbers rise by at least one at each place, so frames further off are out of reach.
  prove every i in 0..low { not edge.dwarfs_neighbor(list[i]) }

  // The same goes for the later side.
  prove every i in high..list.size { not edge.dwarfs_neighbor(list[i]) }
}
