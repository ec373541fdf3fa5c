// Says where a hitch's start was seen, and where one would have been.
//
// After missing frames, a hitch may be only the rest of one. It's then no new event, and its start
// shows when frames came again. So only hitches whose start was seen are evidence of a cause or of
// a rhythm.
import ./frames { Frame }
import ./hitches { Hitch, max_pause_in_hitch }
import ./median
import ./play { Play }
import ./stalls { dwarfs, on_time_run_size, quorum, reach, stands_out_from }

// How much calm play has arrived since the last gap, and since the last long gap.
data LeadUp { unbroken: Int = 0, patchy: Int = 0 }

fn LeadUp.add(edit self, frame: Frame, next: Frame) {
  @unbroken += frame.duration
  @patchy += frame.duration
  if next.number > frame.number + 1 {
    @unbroken = 0
    if next.start - frame.end() > max_pause_in_hitch { @patchy = 0 }
  }
}

// It has to outlast a pause in a hitch. A short gap could hide a long frame with a pause on each
// side, and a long gap could hide anything.
fn LeadUp.is_enough(self) -> Bool {
  @unbroken > max_pause_in_hitch or @patchy > 2 * max_pause_in_hitch
}

pub fn with_seen_start(play: Play, found: [Hitch]) -> List<Hitch> {
  var seen = List<Hitch>(), since = 0
  for hitch in found {
    if is_seen(play, since, hitch) { seen.push(hitch) }
    since = hitch.last + 1
  }

  seen
}

// Returns the hitches that are separate evidence for or against an activity. Those of one lapse
// are found or hidden together, so they count once if a gap may have hidden another lapse.
pub fn events(
  play: Play,
  found: [Hitch],
  smooth: [Frame],
  has_activity: fn(Hitch) -> Bool,
) -> List<Hitch> {
  var seen = with_seen_start(play, found)
  if smooth.any(frame => frame.is_late()) and not play.gap_times().is_empty() {
    seen.dedup_by(hitch => (shape_of(play, hitch).first, has_activity(hitch)))
  }

  seen
}

// The play since the hitch before this one begins at `since`.
fn is_seen(play: Play, since: Int, hitch: Hitch) -> Bool {
  if missing_near(play, since - 1, hitch.first) == 0 { return true }
  usual = usual_before(play, hitch)
  var lead_up = LeadUp {}
  for at in since..hitch.first {
    lead_up.add(play.frames[at], play.frames[at + 1])
    if stands_out_from(play.frames[at], usual) { lead_up = LeadUp {} }
  }

  lead_up.is_enough()
}

// The longest of the `quorum` shortest frames before the hitch. That's not their median near the
// session's start, where there are fewer.
fn usual_before(play: Play, hitch: Hitch) -> Frame {
  play.frames[..hitch.first].last_items(reach).sorted_by(frame => frame.duration)[quorum - 1]
}

// How long frames usually take just before these hitches, or 0 if there are none.
pub fn frame_time(play: Play, found: [Hitch]) -> Int {
  if found.is_empty() { return 0 }
  median.upper(found.map(hitch => Int(play.frames[hitch.first - 1].duration)))
}

// Returns the smooth frames at which a hitch like those in `examples` would have been seen to
// start. How many losses a hitch can bear depends on its shape, so these have no more than the
// examples did.
pub fn watched_frames(play: Play, found: [Hitch], examples: [Hitch]) -> List<Frame> {
  shapes = examples.map(hitch => shape_of(play, hitch))
  size = median.upper(shapes.map(shape => shape.size))
  margin = median.upper(shapes.map(shape => shape.margin))
  max_missing =
    median.upper(shapes.map(shape => missing_near(play, shape.first, shape.first + size - 1)))
  var watched = List<Frame>(), lead_up = LeadUp {}, next_hitch = 0
  for at in 1..play.frames.size {
    lead_up.add(play.frames[at - 1], play.frames[at])
    if found.get(next_hitch) is some(hitch) and hitch.first <= at {
      lead_up.patchy = 0
      if at == hitch.last { next_hitch += 1 }
    } else if lead_up.is_enough()
        and hitches.has_room_for_stall(play, at, size)
        and play.is_unbroken(at - margin, at + size - 1 + margin)
        and missing_near(play, at, at + size - 1) <= max_missing {
      watched.push(play.frames[at])
    }
  }

  watched
}

// The stall or the lapse that a hitch begins in. It's only found if all of its frames arrive, and
// `margin` more on each side.
data Shape { first: Int, size: Int, margin: Int }

fn shape_of(play: Play, hitch: Hitch) -> Shape {
  match stalls.lapse_behind(play, hitch.first) {
    some((first, last)) => Shape { first, size: last - first + 1, margin: on_time_run_size }
    none => Shape { first: hitch.first, size: first_stall_size(play, hitch), margin: 0 }
  }
}

fn first_stall_size(play: Play, hitch: Hitch) -> Int {
  usual = usual_before(play, hitch)
  rest = play.frames[hitch.first + 1..hitch.last + 1]
  1 + (rest.find_where(frame => not dwarfs(frame, usual)) else rest.size)
}

// How many frames are missing between these positions, or among their neighbors. A missing frame
// can hide long ones that are that far off.
fn missing_near(play: Play, first: Int, last: Int) -> Int {
  play.missing_before(min(last + reach, play.frames.size - 1))
    - if first < reach { 0 } else { play.missing_before(first - reach) }
}
