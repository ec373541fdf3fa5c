// Compares what the game was doing during hitches with what it was doing during smooth play.
// README.md gives the rules under "Causes".
import ./chance { Share }
import ./frames { Activity, Frame }
import ./hitches { Hitch }
import ./luck { SmoothShare, Window }
import ./onsets
import ./play { Play }

// An activity has two tries at the test for luck, so they share its 1 in 1,000. Approaches leave
// more to luck, and the first try keeps them from hiding a cause that's plain without them.
table Trial       | min_exact_surprise: F64 {
  own_frames      | 7.3
  with_approaches | 8.2
}

// `in_smooth_play` is a share of its time.
pub data Overlap { activity: Activity, in_hitches: Share, in_smooth_play: Share, is_cause: Bool }

pub fn compare(activity: Activity, play: Play, found: [Hitch], smooth: [Frame]) -> Overlap {
  spec hitches_during = found.count(hitch => hitch.involves(activity))
  spec frames_during = smooth.count(frame => frame.is_during(activity))
  spec time_during = smooth.sum(frame => if frame.is_during(activity) { frame.duration } else { 0 })
  spec time = smooth.sum(frame => frame.duration)

  claim result.activity == activity
  claim result.in_hitches.part == hitches_during and result.in_hitches.whole == found.size
  claim result.in_smooth_play.part == time_during and result.in_smooth_play.whole == time

  // **Causes.** A cause is at least a third more common in hitches than in smooth play, both by
  // frames and by the clock.
  claim if result.is_cause {
    hitches_during >= 2
      and smooth.size > 0
      and 3 * hitches_during * smooth.size >= 4 * frames_during * found.size
  }

  claim if result.is_cause {
    time > 0 and 3 * hitches_during * time >= 4 * time_during * found.size
  }

  in_hitches = Share { part: found.count(hitch => hitch.involves(activity)), whole: found.size }
  usual = share_during(activity, smooth)
  suspect = Suspect { activity, play, found, smooth }
  is_cause = in_hitches.part >= luck.min_hitches
    and usual.is_well_below(in_hitches)
    and (suspect.passes_on_own_frames(usual) or suspect.passes_with_approaches())
  Overlap { activity, in_hitches, in_smooth_play: usual.by_clock, is_cause }
}

fn share_during(activity: Activity, smooth: [Frame]) -> SmoothShare {
  SmoothShare {
    by_frames: Share { part: smooth.count(frame => frame.is_during(activity)), whole: smooth.size },
    by_clock: Share {
      part: smooth.sum(frame => if frame.is_during(activity) { frame.duration } else { 0 }),
      whole: smooth.sum(frame => frame.duration),
    },
  }
}

// ## The two tries

// An activity, and the session in which it may be a cause.
data Suspect { activity: Activity, play: read Play, found: [Hitch], smooth: [Frame] }

fn Suspect.passes_on_own_frames(self, usual: SmoothShare) -> Bool {
  usual.is_well_below(luck.share_of(@windows(:own_frames, @found)))
    and @passes_despite_losses(:own_frames)
}

// Any brief activity is commoner in four frames than in one. So its share of all the hitches is
// tested for luck, before the allowance for losses leaves some of them out.
fn Suspect.passes_with_approaches(self) -> Bool {
  @is_beyond_luck(:with_approaches, @found, @smooth)
    and @favors_approaches()
    and @passes_despite_losses(:with_approaches)
}

// A long stretch may join the play on both sides of a hitch, and then underrates a timer. An
// approach by itself is too short for that to matter.
fn Suspect.favors_approaches(self) -> Bool {
  approaches = @found.map(hitch => Window.of_approach(hitch, @activity))
  luck.chance_of_overlap(@activity, approaches, @smooth).is_well_below(luck.share_of(approaches))
}

// The connection may be better or worse during the activity. So the pieces of a hitch count once,
// and play in which losses would have hidden a hitch doesn't show that there was none.
fn Suspect.passes_despite_losses(self, trial: Trial) -> Bool {
  events = onsets.events(@play, @found, @smooth, hitch => @window(trial, hitch).has_activity)
  during = events.filter(hitch => @window(trial, hitch).has_activity)

  // If none of them is left with an approach, then either try is one of their own frames.
  actual: Trial = if events.any(hitch => hitch.approach.length > 0) { trial } else { :own_frames }
  during.size >= luck.min_hitches
    and @is_beyond_luck(actual, events, @smooth)
    and @is_beyond_luck(actual, events, onsets.watched_frames(@play, @found, during))
}

fn Suspect.is_beyond_luck(self, trial: Trial, counted: [Hitch], baseline: [Frame]) -> Bool {
  luck.is_beyond(@activity, @windows(trial, counted), baseline, trial.min_exact_surprise)
}

fn Suspect.windows(self, trial: Trial, counted: [Hitch]) -> List<Window> {
  counted.map(hitch => @window(trial, hitch))
}

fn Suspect.window(self, trial: Trial, hitch: Hitch) -> Window {
  match trial {
    :own_frames => Window.of_own_frames(hitch, @activity)
    :with_approaches => Window.of_both(hitch, @activity)
  }
}
