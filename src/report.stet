// Puts a diagnosis into words for a support agent.
import ./causes { Overlap }
import ./chance { Share }
import ./diagnosis { diagnose, Diagnosis }
import ./frames { Activity, Frame, millisecond, second }
import ./hitches { Hitch }
import ./pace { Part, Spell }
import ./play { Play }
import ./rhythms { Rhythm }

const moments_per_finding = 3

// With less than this, finding nothing doesn't mean that the game is smooth.
const min_time_for_all_clear = 10 * second

// Returns the report's lines. `received` has to be in order.
pub fn explain(received: [Frame]) -> List<Text> {
  play = Play(received)
  found = diagnose(play)
  var lines: List<Text> = ["Verdict: {verdict(found)}."]
  lines.append(describe_data(received, play, found))

  causes = found.overlaps.filter(overlap => overlap.is_cause)
  for cause in causes.sorted_by(overlap => -overlap.in_hitches.part) {
    lines.push("Likely cause: {describe_overlap(cause)}.")
    lines.append(
      worst_moments(play, found.hitches.filter(hitch => hitch.is_during(cause.activity)))
    )
  }

  for rhythm in found.rhythms { lines.append(describe_rhythm(play, rhythm, causes)) }
  if not found.unexplained.is_empty() {
    lines.push("Unexplained: {count_hitches(found.unexplained)} with no cause or rhythm.")
    lines.append(worst_moments(play, found.unexplained))
  }

  if not found.slow_spells.is_empty() { lines.append(describe_slowness(found.slow_spells)) }
  if found.slowdown is some(parts) { lines.append(describe_slowdown(parts)) }
  for overlap in found.overlaps {
    if not overlap.is_cause and overlap.in_hitches.part > 0 {
      lines.push("Could be coincidence: {describe_overlap(overlap)}.")
    }
  }

  lines
}

fn verdict(found: Diagnosis) -> Text {
  var troubles = List<Text>()
  if not found.slow_spells.is_empty() { troubles.push("slowness") }
  if found.slowdown is not none { troubles.push("gradual slowdown") }
  if not found.hitches.is_empty() {
    // The count alone would make light of constant judder, which is one very long hitch.
    time = found.hitches.sum(hitch => hitch.end - hitch.start)
    return (["{count_hitches(found.hitches)} ({seconds(time)} in all)"] + troubles).join(", ")
  }

  if not troubles.is_empty() { return "{troubles.join(", ")}, no hitches" }
  if found.judged_time < min_time_for_all_clear { "too little play to judge" } else { "smooth" }
}

fn describe_data(received: [Frame], play: Play, found: Diagnosis) -> List<Text> {
  latest = received.last() else return ["No frames have arrived."]
  var lines = List<Text>()
  if not play.frames.is_empty() {
    time = play.frames.sum(frame => frame.duration)
    judged = percent(Share { part: found.judged_time, whole: time })
    average = rate(play.frames.size, time)
    lines.push("Play: {clock(time)} at {average} on average, {judged} of it checked for hitches.")
  }

  lost = latest.number + 1 - received.size
  on_loading_screens = received.size - play.frames.size
  lines.push(
    "Left out: {count_frames(lost)} missing, {count_frames(on_loading_screens)} on loading screens."
  )
  lines
}

fn describe_overlap(overlap: Overlap) -> Text {
  Share { part: during, whole } = overlap.in_hitches
  in_hitches = "{during.with_commas()} of {whole.with_noun("hitch", "hitches")} ({percent(overlap.in_hitches)})"
  "{overlap.activity.title}, in {in_hitches} and {percent(overlap.in_smooth_play)} of smooth play"
}

// Its first hitches show the beat better than its worst would.
fn describe_rhythm(play: Play, rhythm: Rhythm, causes: [Overlap]) -> List<Text> {
  var line = "Rhythm: {count_hitches(rhythm.hitches)}, about every {seconds(rhythm.period)}"
  for cause in causes {
    during = rhythm.hitches.count(hitch => hitch.is_during(cause.activity))
    if 2 * during > rhythm.hitches.size {
      line.add(", {during.with_commas()} of them during {cause.activity.title}")
    }
  }

  ["{line}."] + rhythm.hitches.first_items(moments_per_finding).map(hitch => moment(play, hitch))
}

fn describe_slowness(spells: [Spell]) -> List<Text> {
  time = spells.sum(spell => spell.time)
  average = rate(spells.sum(spell => spell.frame_count), time)
  longest = spells.sorted_by(spell => -spell.time)
  ["Slowness: {clock(time)} of play was under 30 fps, at {average} on average."]
    + longest.first_items(moments_per_finding).map(spell => {
      "  {place(spell.first)}: {rate(spell.frame_count, spell.time)} for {seconds(spell.time)}"
    })
}

fn describe_slowdown(parts: [Part]) -> List<Text> {
  (first, middle, last) = (parts[0], parts[parts.size / 2], parts[parts.size - 1])
  ["Gradual slowdown: from {rate(1, first.typical_duration)} to {rate(1, last.typical_duration)}."]
    + [first, middle, last].map(each_part => {
      "  {place(each_part.first)}: frames take {milliseconds(each_part.typical_duration)}"
    })
}

// ## Moments

fn worst_moments(play: Play, found: [Hitch]) -> List<Text> {
  worst_first = found.sorted_by(hitch => -play.frames[hitch.worst].duration)
  worst_first.first_items(moments_per_finding).map(hitch => moment(play, hitch))
}

fn moment(play: Play, hitch: Hitch) -> Text {
  worst = play.frames[hitch.worst]
  usual = milliseconds(hitch.usual_duration(play))
  var line = "  {place(worst)}: {milliseconds(worst.duration)} among frames of {usual}"
  if hitch.long_frames > 1 {
    line.add(", the worst of {hitch.long_frames} in {seconds(hitch.end - hitch.start)}")
  }

  activities = Activity.all.filter(activity => hitch.is_during(activity))
  if not activities.is_empty() {
    line.add(", during {activities.map(activity => activity.title).join(" and ")}")
  }

  line
}

fn place(frame: Frame) -> Text { "at {clock(frame.start)} (frame {frame.number})" }

// ## Numbers

fn count_hitches(found: [Hitch]) -> Text { found.size.with_noun("hitch", "hitches") }

fn count_frames(count: Int) -> Text { count.with_noun("frame", "frames") }

fn milliseconds(time: Int) -> Text { "{(F64(time) / F64(millisecond)).to_fixed(1)} ms" }

fn seconds(time: Int) -> Text { "{(F64(time) / F64(second)).to_fixed(2)} s" }

fn rate(frame_count: Int, time: Int) -> Text {
  "{(F64(frame_count * second) / F64(time)).to_fixed(1)} fps"
}

fn percent(share: Share) -> Text { "{(F64(100 * share.part) / F64(share.whole)).to_fixed(1)}%" }

// Minutes and seconds, as a video player shows them.
fn clock(time: Int) -> Text {
  tenths = time / (100 * millisecond)
  "{tenths / 600}:{(tenths / 10 % 60).zero_pad(2)}.{tenths % 10}"
}

expect clock(0) == "0:00.0" and clock(3_723_499_999) == "62:03.4"
