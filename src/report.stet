// Puts a diagnosis into words for a support agent.
import ./causes { Overlap }
import ./chance { Share }
import ./diagnosis { diagnose, Diagnosis }
import ./frames { Activity, Frame, millisecond, second }
import ./hitches { Hitch }
import ./pace { Spell }
import ./play { Play }
import ./rhythms { Rhythm }
import ./slowdown { Part }
import ./stalls
import ./targets
import ./unconfirmed { UnconfirmedStall }

const moments_per_finding = 3
const max_target_lines = 5

// With less than this, finding nothing doesn't mean that the game is smooth.
const min_time_for_all_clear = 10 * second

// Returns the report's lines. `received` has to be in order.
pub fn explain(received: [Frame]) -> List<Text> {
  require frames.are_in_order(received)

  spec diagnosed = diagnose(Play(received))
  claim result.size > 0 and result[0] == "Verdict: {verdict(diagnosed)}."

  // Each cause has its line, and no other line names one.
  claim every overlap in diagnosed.overlaps {
    if overlap.is_cause { result.has(cause_line(overlap)) }
  }

  claim every line in result {
    if names_cause(line) {
      any overlap in diagnosed.overlaps { overlap.is_cause and line == cause_line(overlap) }
    }
  }

  // **A bystander.** No line that the agent reads names it as a likely cause.
  spec played = Play(received).frames
  spec smooth = hitches.frames_outside(played, diagnosed.hitches)
  claim every activity: Activity {
    if diagnosis.is_bystander(activity, diagnosed.hitches, smooth) {
      every line in result { not blames(line, activity) }
    }
  }

  // **A steady low frame rate.** The agent reads that it's slowness with no hitches.
  spec is_slow = played.size >= 20 and every frame in played { frame.duration > 34_000 }
  claim if (is_slow or diagnosis.is_always_over_target(played)) and stalls.is_steady(played) {
    result[0] == "Verdict: slowness, no hitches."
      or result[0] == "Verdict: slowness, gradual slowdown, no hitches."
  }

  // **A stall that could be seen from only one side.** The game isn't called smooth.
  claim if stalls.has_cut_off_stall(played) { result[0] != "Verdict: smooth." }

  // **A late frame.** Nor is it then.
  claim if played.any(frame => frame.is_late()) { result[0] != "Verdict: smooth." }

  // **Loading screens.** All but one line follow from the Play alone, which has only the numbers
  // of their frames.
  spec of_play = describe(Play(received))
  claim result.size > of_play.summary.size
    and is_about_gaps(result[of_play.summary.size])
    and result.without(of_play.summary.size) == of_play.summary + of_play.details

  play = Play(received)
  Description { summary, details } = describe(play)
  summary + [describe_gaps(received, play)] + details
}

data Description { summary: List<Text>, details: List<Text> }

inline fn describe(play: Play) -> Description {
  found = diagnose(play)
  causes = found.overlaps.filter(overlap => overlap.is_cause)
  Description {
    summary: ["Verdict: {verdict(found)}."] + describe_play(play, found) + describe_targets(play),
    details: describe_causes(play, found.hitches, causes) + describe_the_rest(play, found, causes),
  }
}

fn describe_causes(play: Play, found: [Hitch], causes: [Overlap]) -> List<Text> {
  claim every cause in causes { result.has(cause_line(cause)) }
  claim every line in result {
    if names_cause(line) {
      any cause in causes { line == cause_line(cause) }
    }
  }

  claim every line in result {
    every activity: Activity {
      if blames(line, activity) {
        any cause in causes { cause.activity == activity }
      }
    }
  }

  var lines = List<Text>()
  commonest_first = causes.sorted_by(overlap => -overlap.in_hitches.part)
  for index, cause in commonest_first {
    invariant every done in commonest_first[..index] { lines.has(cause_line(done)) }

    lines.push(cause_line(cause))
    lines.append(worst_moments(play, found.filter(hitch => hitch.involves(cause.activity))))
  }

  lines
}

fn describe_the_rest(play: Play, found: Diagnosis, causes: [Overlap]) -> List<Text> {
  claim name_no_cause(result)

  var lines = List<Text>()
  for rhythm in found.rhythms { lines.append(describe_rhythm(play, rhythm, causes)) }
  if not found.unexplained.is_empty() {
    lines.push("Unexplained: {count_hitches(found.unexplained)} with no cause or rhythm.")
    lines.append(worst_moments(play, found.unexplained))
  }

  if not found.unconfirmed.is_empty() {
    lines.append(describe_unconfirmed(play, found.unconfirmed))
  }

  lines.append(describe_slowness(found.slow_spells, "under 30 fps"))
  lines.append(describe_slowness(found.spells_below_target, "below its target"))
  if found.slowdown is some(parts) { lines.append(describe_slowdown(parts)) }
  for overlap in found.overlaps {
    if not overlap.is_cause and overlap.in_hitches.part > 0 {
      lines.push("Could be coincidence: {describe_overlap(overlap)}.")
    }
  }

  lines
}

spec fn names_cause(line: Str) -> Bool { line.starts_with("Likely cause") }

spec fn blames(line: Str, activity: Activity) -> Bool {
  names_cause(line) and line.starts_with("Likely cause: " + activity.title)
}

spec fn name_no_cause(lines: [Text]) -> Bool {
  every line in lines { not names_cause(line) }
}

fn verdict(found: Diagnosis) -> Text {
  spec is_slow = not found.slow_spells.is_empty() or not found.spells_below_target.is_empty()
  spec is_slowing = found.slowdown is not none
  claim if found.hitches.is_empty() {
    result == match (is_slow, is_slowing) {
      (true, true) => "slowness, gradual slowdown, no hitches"
      (true, false) => "slowness, no hitches"
      (false, true) => "gradual slowdown, no hitches"
      (false, false) => if found.judged_time < 10_000_000 {
        "too little play to judge"
      } else if found.unconfirmed.is_empty() and found.late_frames == 0 {
        "smooth"
      } else if found.unconfirmed.is_empty() {
        "no hitches, "
          + decimal_with_commas(found.late_frames)
          + if found.late_frames == 1 { " late frame" } else { " late frames" }
      } else {
        "no hitches, "
          + decimal_with_commas(found.unconfirmed.size)
          + if found.unconfirmed.size == 1 { " unconfirmed stall" } else { " unconfirmed stalls" }
      }
    }
  }

  claim if not found.hitches.is_empty() {
    result
      == hitches_text(found.hitches.size)
        + " ("
        + seconds(found.hitches.sum(hitch => hitch.length))
        + " in all)"
        + (if is_slow { ", slowness" } else { "" })
        + (if is_slowing { ", gradual slowdown" } else { "" })
  }

  var troubles = List<Text>()
  if not found.slow_spells.is_empty() or not found.spells_below_target.is_empty() {
    troubles.push("slowness")
  }

  if found.slowdown is not none { troubles.push("gradual slowdown") }
  if not found.hitches.is_empty() {
    // The count alone would make light of constant judder, which is one very long hitch.
    time = found.hitches.sum(hitch => hitch.length)
    return (["{count_hitches(found.hitches)} ({seconds(time)} in all)"] + troubles).join(", ")
  }

  if not troubles.is_empty() { return "{troubles.join(", ")}, no hitches" }
  if found.judged_time < min_time_for_all_clear { return "too little play to judge" }
  if found.unconfirmed.is_empty() and found.late_frames == 0 { return "smooth" }
  if found.unconfirmed.is_empty() { return "no hitches, {count_late_frames(found.late_frames)}" }
  "no hitches, {found.unconfirmed.size.with_noun("unconfirmed stall", "unconfirmed stalls")}"
}

fn describe_play(play: Play, found: Diagnosis) -> List<Text> {
  claim name_no_cause(result)

  if play.frames.is_empty() { return [] }
  time = play.frames.sum(frame => frame.duration)
  judged = percent(Share { part: found.judged_time, whole: time })
  average = rate(play.frames.size, time)
  ["Play: {clock(time)} at {average} on average, {judged} of it checked for hitches."]
}

fn describe_targets(play: Play) -> List<Text> {
  claim name_no_cause(result)

  targets.tallies(play).first_items(max_target_lines).map(tally => {
    aim = "{rate(1, tally.target)} for {clock(tally.time)} of play"
    average = rate(tally.frame_count, tally.time)
    "Target: {aim}, at {average} on average, with {count_late_frames(tally.late_frames)}."
  })
}

// This is the only line that looks beyond the Play.
fn describe_gaps(received: [Frame], play: Play) -> Text {
  claim is_about_gaps(result)

  latest = received.last() else return "No frames have arrived."
  lost = latest.number + 1 - received.size
  on_loading_screens = received.size - play.frames.size
  "Left out: {count_frames(lost)} missing, {count_frames(on_loading_screens)} on loading screens."
}

spec fn is_about_gaps(line: Str) -> Bool {
  line.starts_with("Left out: ") or line == "No frames have arrived."
}

fn cause_line(cause: Overlap) -> Text {
  spec title = match cause.activity {
    :loading => "loading"
    :saving => "saving"
    :graphics => "graphics preparation"
  }

  claim result
    == "Likely cause: "
      + title
      + ", in "
      + decimal_with_commas(cause.in_hitches.part)
      + " of "
      + hitches_text(cause.in_hitches.whole)
      + " ("
      + percent(cause.in_hitches)
      + ") and "
      + percent(cause.in_smooth_play)
      + " of smooth play."

  claim every activity: Activity {
    if blames(result, activity) { activity == cause.activity }
  }

  "Likely cause: {describe_overlap(cause)}."
}

spec fn hitches_text(count: Int) -> [u8] {
  decimal_with_commas(count) + if count == 1 { " hitch" } else { " hitches" }
}

fn describe_overlap(overlap: Overlap) -> Text {
  Share { part: during, whole } = overlap.in_hitches
  in_hitches = "{during.with_commas()} of {whole.with_noun("hitch", "hitches")} ({percent(overlap.in_hitches)})"
  "{overlap.activity.title}, in {in_hitches} and {percent(overlap.in_smooth_play)} of smooth play"
}

// Its first hitches show the beat better than its worst would.
fn describe_rhythm(play: Play, rhythm: Rhythm, causes: [Overlap]) -> List<Text> {
  claim name_no_cause(result)

  var line = "Rhythm: {count_hitches(rhythm.hitches)}, about every {seconds(rhythm.period)}"
  for cause in causes {
    during = rhythm.hitches.count(hitch => hitch.involves(cause.activity))
    if 2 * during > rhythm.hitches.size {
      line.add(", {during.with_commas()} of them during {cause.activity.title}")
    }
  }

  ["{line}."] + rhythm.hitches.first_items(moments_per_finding).map(hitch => moment(play, hitch))
}

fn describe_unconfirmed(play: Play, found: [UnconfirmedStall]) -> List<Text> {
  claim name_no_cause(result)

  time = found.sum(stall => stall.frames(play).sum(frame => frame.duration))
  figures = "{found.size.with_noun("stall", "stalls")} ({seconds(time)} in all)"
  worst_first = found.sorted_by(stall => -stall.worst(play).duration)
  ["Unconfirmed: {figures} beside missing frames, a loading screen or an end of the session."]
    + worst_first.first_items(moments_per_finding).map(stall => unconfirmed_moment(play, stall))
}

fn describe_slowness(spells: [Spell], how_slow: Str) -> List<Text> {
  claim name_no_cause(result)

  if spells.is_empty() { return [] }
  time = spells.sum(spell => spell.time)
  average = rate(spells.sum(spell => spell.frame_count), time)
  longest = spells.sorted_by(spell => -spell.time)
  ["Slowness: {clock(time)} of play was {how_slow}, at {average} on average."]
    + longest.first_items(moments_per_finding).map(spell => {
      "  {place(spell.first)}: {rate(spell.frame_count, spell.time)} for {seconds(spell.time)}"
    })
}

fn describe_slowdown(parts: [Part]) -> List<Text> {
  claim name_no_cause(result)

  (first, middle, last) = (parts[0], parts[parts.size / 2], parts[parts.size - 1])
  ["Gradual slowdown: from {rate(1, first.typical_duration)} to {rate(1, last.typical_duration)}."]
    + [first, middle, last].map(each_part => {
      "  {place(each_part.first)}: frames take {milliseconds(each_part.typical_duration)}"
    })
}

// ## Moments

fn worst_moments(play: Play, found: [Hitch]) -> List<Text> {
  claim name_no_cause(result)

  worst_first = found.sorted_by(hitch => -play.frames[hitch.worst].duration)
  worst_first.first_items(moments_per_finding).map(hitch => moment(play, hitch))
}

fn moment(play: Play, hitch: Hitch) -> Text {
  claim result.starts_with("  ")

  line = moment_of(
    play.frames[hitch.first..hitch.last + 1],
    play.frames[hitch.worst],
    hitch.long_frames,
    hitch.usual_duration(play),
  )
  early =
    Activity.all.filter(activity => hitch.involves(activity) and not hitch.is_during(activity))
  if early.is_empty() { line } else { "{line}, just after {titles(early)}" }
}

fn unconfirmed_moment(play: Play, stall: UnconfirmedStall) -> Text {
  claim result.starts_with("  ")

  own = stall.frames(play)
  moment_of(own, stall.worst(play), own.size, stall.usual_duration(play))
}

// `worst` is the worst of `count` frames, which are among the moment's `own`.
fn moment_of(own: [Frame], worst: Frame, count: Int, usual_duration: Int) -> Text {
  claim result.starts_with("  ")

  usual = milliseconds(usual_duration)
  var line = "  {place(worst)}: {milliseconds(worst.duration)} among frames of {usual}"
  if count > 1 {
    line.add(", the worst of {count} in {seconds(own.sum(frame => frame.duration))}")
  }

  activities = Activity.all.filter(activity => own.any(frame => frame.is_during(activity)))
  if not activities.is_empty() { line.add(", during {titles(activities)}") }
  line
}

fn titles(activities: [Activity]) -> Text {
  activities.map(activity => activity.title).join(" and ")
}

fn place(frame: Frame) -> Text { "at {clock(frame.start)} (frame {frame.number})" }

// ## Numbers

fn count_hitches(found: [Hitch]) -> Text { found.size.with_noun("hitch", "hitches") }

fn count_frames(count: Int) -> Text { count.with_noun("frame", "frames") }

fn count_late_frames(count: Int) -> Text { count.with_noun("late frame", "late frames") }

fn milliseconds(time: Int) -> Text { "{(F64(time) / F64(millisecond)).to_fixed(1)} ms" }

fn seconds(time: Int) -> Text { "{(F64(time) / F64(second)).to_fixed(2)} s" }

fn rate(frame_count: Int, time: Int) -> Text {
  "{(F64(frame_count * second) / F64(time)).to_fixed(1)} fps"
}

fn percent(share: Share) -> Text { "{(F64(100 * share.part) / F64(share.whole)).to_fixed(1)}%" }

// Minutes and seconds, as a video player shows them.
fn clock(time: Int) -> Text {
  tenths = time / (100 * millisecond)
  "{tenths / 600}:{(tenths / 10 % 60).zero_pad(2)}.{tenths % 10}"
}

expect clock(0) == "0:00.0" and clock(3_723_499_999) == "62:03.4"
