// Adds up the play that had each target.
import ./frames { Target }
import ./play { Play }

// `time` is the total of the frames' durations.
pub data Tally { target: Target, frame_count: Int = 0, time: Int = 0, late_frames: Int = 0 }

// The one with the most time comes first, and on a tie the one that aims for the higher frame rate.
pub fn tallies(play: Play) -> List<Tally> {
  var by_target = Map<Target, Tally>()
  for frame in play.frames {
    target = frame.target else continue
    edit tally = by_target.get_or_insert(target, Tally { target })
    tally.frame_count += 1
    tally.time += frame.duration
    if frame.is_late() { tally.late_frames += 1 }
  }

  by_target.values().sorted_by(tally => (-tally.time, tally.target))
}
