// What the program finds in a game, in forms that the tests can compare.
import ./causes
import ./diagnosis { Diagnosis }
import ./frames { Activity, Frame }
import ./games { steady_ms, with_ms }
import ./hitches
import ./play { Play }
import ./report { explain }

pub fn text_of(received: [Frame]) -> Text { explain(received).join("\n") }

// The lines that state findings, without their moments.
pub fn findings(lines: [Text]) -> List<Text> {
  lines.filter(
    line => not ["  ", "Play:", "Target:", "Left out:"].any(start => line.starts_with(start))
  )
}

pub fn rhythm_lines(received: [Frame]) -> List<Text> {
  explain(received).filter(line => line.starts_with("Rhythm: "))
}

// In seconds, as the Rhythm lines give them.
pub fn periods(lines: [Text]) -> List<F64> {
  lines.filter(line => line.starts_with("Rhythm: ")).map(line => {
    line.words().get(5)?.to_float() else panic("a rhythm has a period")
  })
}

pub fn target_lines(received: [Frame]) -> List<Text> {
  explain(received).filter(line => line.starts_with("Target: "))
}

pub fn unconfirmed_line(figures: Str) -> Text {
  "Unconfirmed: {figures} beside missing frames, a loading screen or an end of the session."
}

// The two frame rates of its slowdown, if that's the only finding.
pub fn slowdown_rates(drawn: [Frame]) -> (F64, F64)? {
  lines = explain(drawn)
  if lines.size != 7 or lines[0] != "Verdict: gradual slowdown, no hitches." { return none }
  [from, to] = lines[3].words().filter_map(word => word.to_float()) else return none
  (from, to)
}

// The numbers of the first and last frames of each hitch.
pub fn spans(received: [Frame]) -> List<(Int, Int)> {
  play = Play(received)
  hitches.find(play).map(hitch => (play.frames[hitch.first].number, play.frames[hitch.last].number))
}

// The same, of these frames with 20 usual ones on each side.
pub fn spans_amid(usual_ms: Int, middle_ms: [Int]) -> List<(Int, Int)> {
  spans(with_ms(steady_ms(20, usual_ms) + middle_ms + steady_ms(20, usual_ms)))
}

pub fn named_causes(diagnosis: Diagnosis) -> List<Activity> {
  diagnosis.overlaps.filter(overlap => overlap.is_cause).map(overlap => overlap.activity)
}

pub fn causes_in(received: [Frame]) -> List<Activity> {
  play = Play(received)
  found = hitches.find(play)
  smooth = hitches.smooth_frames(play, found)
  Activity.all.filter(activity => causes.compare(activity, play, found, smooth).is_cause)
}
