// Runs every test on a session's play.
import ./causes { Overlap }
import ./frames { Activity, Frame }
import ./hitches { Hitch }
import ./onsets
import ./pace { Spell }
import ./play { Play }
import ./rhythms { Rhythm, Timing }
import ./slowdown { Part }
import ./stalls
import ./unconfirmed { UnconfirmedStall }

// `unexplained` has the hitches that have neither a cause nor a rhythm.
pub data Diagnosis {
  judged_time: Int,
  late_frames: Size,
  hitches: List<Hitch>,
  overlaps: List<Overlap>,
  rhythms: List<Rhythm>,
  unexplained: List<Hitch>,
  unconfirmed: List<UnconfirmedStall>,
  slow_spells: List<Spell>,
  spells_below_target: List<Spell>,
  slowdown: List<Part>?,
}

spec fn time_during(activity: Activity, list: [Frame]) -> Int {
  list.sum(frame => if frame.is_during(activity) { frame.duration } else { 0 })
}

// Whether the activity is at least as common in smooth play as in hitches, by frames or by the
// clock.
pub spec fn is_bystander(activity: Activity, found: [Hitch], smooth: [Frame]) -> Bool {
  in_hitches = found.count(hitch => hitch.involves(activity))
  in_hitches * smooth.size <= smooth.count(frame => frame.is_during(activity)) * found.size
    or in_hitches * smooth.sum(frame => frame.duration)
      <= time_during(activity, smooth) * found.size
}

// Whether there are 20 frames and a second of them, and each has a target and isn't on time.
pub spec fn is_always_over_target(list: [Frame]) -> Bool {
  list.size >= 20
    and list.sum(frame => frame.duration) >= 1_000_000
    and every frame in list { frame.target is not none and not frame.is_on_time() }
}

pub fn diagnose(play: Play) -> Diagnosis {
  claim result.hitches == hitches.find(play)
  claim result.late_frames == play.frames.count(frame => frame.is_late())

  // **A steady low frame rate** is slowness with no hitches.
  spec is_slow = play.frames.size >= 20 and every frame in play.frames { frame.duration > 34_000 }
  claim if is_slow and stalls.is_steady(play.frames) {
    result.hitches.is_empty() and not result.slow_spells.is_empty()
  }

  claim if is_always_over_target(play.frames) and stalls.is_steady(play.frames) {
    result.hitches.is_empty() and not result.spells_below_target.is_empty()
  }

  claim if stalls.is_steady(play.frames) { result.unconfirmed.is_empty() }

  // **A stall that could be seen from only one side** isn't passed over.
  claim if stalls.has_cut_off_stall(play.frames) {
    not (result.hitches.is_empty() and result.unconfirmed.is_empty())
  }

  // Only smooth play can be slow.
  spec smooth_play = hitches.frames_outside(play.frames, hitches.find(play))
  claim if every frame in smooth_play { frame.duration <= 34_000 } { result.slow_spells.is_empty() }
  claim if every frame in smooth_play { frame.target is none or frame.is_on_time() } {
    result.spells_below_target.is_empty()
  }

  // Every activity is measured, against these hitches and this smooth play.
  claim every activity: Activity {
    any overlap in result.overlaps { overlap.activity == activity }
  }

  claim every overlap in result.overlaps {
    overlap.in_hitches.part == result.hitches.count(hitch => hitch.involves(overlap.activity))
      and overlap.in_hitches.whole == result.hitches.size
      and overlap.in_smooth_play.part == time_during(overlap.activity, smooth_play)
      and overlap.in_smooth_play.whole == smooth_play.sum(frame => frame.duration)
  }

  // A cause is in two or more hitches, and is a third more common there by both measures.
  claim every overlap in result.overlaps {
    if overlap.is_cause {
      overlap.in_hitches.part >= 2
        and 3 * overlap.in_hitches.part * smooth_play.size
          >= 4 * smooth_play.count(frame => frame.is_during(overlap.activity)) * result.hitches.size
        and 3 * overlap.in_hitches.part * overlap.in_smooth_play.whole
          >= 4 * overlap.in_smooth_play.part * result.hitches.size
    }
  }

  // **A bystander** is never named.
  claim every overlap in result.overlaps {
    if overlap.is_cause {
      not is_bystander(overlap.activity, result.hitches, smooth_play)
    }
  }

  // No period is reported twice.
  claim rhythms.are_distinct(result.rhythms)

  // **A false period.** None is far shorter than the time between its two closest hitches.
  claim rhythms.are_no_fractions(result.rhythms)

  found = hitches.find(play)
  smooth = hitches.smooth_frames(play, found)
  judged = hitches.judged_time(play)
  overlaps = Activity.all.map(activity => causes.compare(activity, play, found, smooth))

  // A hitch whose start wasn't seen is in no rhythm.
  with_start = onsets.with_seen_start(play, found)
  timing = Timing {
    judged,
    gaps: play.gap_times(),
    frame_time: onsets.frame_time(play, with_start),
    hitches: with_start,
  }

  named = overlaps.filter(overlap => overlap.is_cause).map(overlap => overlap.activity)
  all_rhythms = rhythms.find(timing, named)
  without_cause = found.filter(hitch => not named.any(cause => hitch.involves(cause)))

  Diagnosis {
    judged_time: judged.total(),
    late_frames: play.frames.count(frame => frame.is_late()),
    hitches: found,
    overlaps,
    rhythms: all_rhythms,
    unexplained: rhythms.outside(all_rhythms, without_cause),
    unconfirmed: unconfirmed.find(play, found),
    slow_spells: pace.slow_spells(smooth),
    spells_below_target: pace.spells_below_target(smooth),
    slowdown: slowdown.find(play, smooth),
  }
}
