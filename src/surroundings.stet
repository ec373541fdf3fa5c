// Finds the play that a moment is compared with, as in "80 ms among frames of 16 ms".
import ./frames { Frame }
import ./median
import ./play { Play }
import ./stalls { Side, stands_out_from }

// A moment is compared with this many frames on each side that was seen.
const frames_per_side = 8

// One end of a hitch or a stall: the position of its outermost frame on this side.
pub data End { side: Side, at: Size }

// The median of the frames just beyond these ends. Those can be stalled too, as when losses hide
// the rest of a stall, and then it's the median of the nearest ones that the ends stand out from.
pub fn usual_duration(play: Play, ends: [End]) -> Int {
  adjacent = ends.flat_map(end => end.nearest(play, _ => true))
  usual = median.lower_by(adjacent, frame => frame.duration)
  if ends.all(end => stands_out_from(play.frames[end.at], usual)) { return usual.duration }

  shorter = ends.flat_map(end => {
    end.nearest(play, frame => stands_out_from(play.frames[end.at], frame))
  })

  median.lower_by(shorter, frame => frame.duration).duration
}

// Returns the nearest frames beyond it that count, in order.
fn End.nearest(self, play: Play, counts: fn(Frame) -> Bool) -> List<Frame> {
  var found = List<Frame>(), steps = 1
  while found.size < frames_per_side and play.frames.get(@side.moved(@at, steps)) is some(frame) {
    if counts(frame) { found.push(frame) }
    steps += 1
  }

  found.sorted_by(frame => frame.number)
}
