import random
import ./frames { second }
import ./games {
  Draw, drop_of, interrupted, steady_ms, stretch, usual_game, usual_moment, with_draws, with_losses,
  with_ms,
}
import ./outcomes { spans, spans_amid, text_of }
import ./report { explain }

// ## Grouping long frames

test "long frames within 100 ms of each other are one hitch" {
  expect spans_amid(10, [50] + steady_ms(10, 10) + [50]) == [(20, 31)]
  expect spans_amid(10, [50] + steady_ms(9, 10) + [11, 50]) == [(20, 20), (31, 31)]
  expect spans_amid(10, steady_ms(9, 50)) == [(20, 28)]
}

test "a stall joins a hitch within 100 ms, and is found inside a longer drop" {
  expect spans_amid(10, [50] + steady_ms(10, 10) + steady_ms(30, 80)) == [(20, 60)]
  expect spans_amid(10, [50] + steady_ms(11, 10) + steady_ms(30, 80)) == [(20, 20), (32, 61)]
  expect spans_amid(16, steady_ms(100, 50) + steady_ms(30, 125) + steady_ms(100, 50))
    == [(120, 149)]
}

test "a stall is one hitch, even if the game pauses in it" {
  var drawn = with_ms(steady_ms(20, 16) + steady_ms(30, 80) + steady_ms(20, 16))
  for edit frame in drawn[35..] { frame.start += 500 * millisecond }
  expect spans(drawn) == [(20, 49)]
}

test "a hitch knows its worst frame, and the markers of all its frames" {
  var drawn = with_ms(steady_ms(20, 10) + [50, 10, 90, 60] + steady_ms(20, 10))
  drawn[19].markers = 4
  drawn[20].markers = 1
  drawn[21].markers = 2
  drawn[24].markers = 4
  expect find(Play(drawn)) == [
    Hitch {
      first: 20,
      last: 23,
      worst: 22,
      long_frames: 3,
      start: 200_000,
      end: 410_000,
      length: 210_000,
      markers: 3,
      approach: Approach { length: 30_000, markers: 4 },
    },
  ]
}

test "smooth play is everything outside the hitches" {
  play =
    Play(with_ms(steady_ms(20, 10) + [50, 11, 50] + steady_ms(20, 12) + [90] + steady_ms(9, 13)))
  durations = smooth_frames(play, find(play)).map(frame => frame.duration / 1_000)
  expect durations == steady_ms(20, 10) + steady_ms(20, 12) + steady_ms(9, 13)
}

// ## A hitch's length

test "an hour's pause between two long frames isn't an hour of hitching" {
  var drawn = drop_of(2, 80)
  for edit frame in drawn[1_001..] { frame.start += 3_600 * second }
  lines = explain(drawn)
  expect lines[0] == "Verdict: 1 hitch (0.16 s in all)."
  expect lines[4].ends_with(", the worst of 2 in 0.16 s")
}

test "a loading screen between two long frames isn't part of their hitch's length" {
  screen = stretch(1, 100, frames.loading_screen_bit)
  drawn = with_draws(stretch(99, 16) + stretch(1, 50) + screen + stretch(1, 50) + stretch(99, 16))
  expect explain(drawn)[0] == "Verdict: 1 hitch (0.10 s in all)."
}

test "constant judder is reported with its length" {
  drawn = with_ms(List.filled_by(2_000, i => if i % 2 == 0 { 8 } else { 42 }))
  expect explain(drawn)[0] == "Verdict: 1 hitch (49.24 s in all)."
}

// ## Losses

fn long_numbers(received: [Frame]) -> Set<Int> {
  play = Play(received)
  Set.of(long_frames(play).map(at => Int(play.frames[at].number)))
}

// It has 60 runs of up to 20 frames, each with one of these durations.
fn game_of_runs(edit rng: random.Rng, choices_ms: [Int]) -> List<Frame> {
  var durations_ms = List<Int>()
  for _ in 0..60 {
    durations_ms.append(steady_ms(rng.between(1, 20), choices_ms[rng.below(choices_ms.size)]))
  }

  with_ms(durations_ms)
}

test "losing datagrams makes no frame long" (seed: u32) {
  var rng = random.new(seed)
  sent = game_of_runs(edit rng, [5, 16, 45, 200])
  arrived = with_losses(sent, rng.between(1, 30), 0.3, seed)
  expect long_numbers(sent).has_all(long_numbers(arrived))
}

test "whatever is lost, each hitch is a part of one that's found when nothing is" (seed: u32) {
  var rng = random.new(seed)
  sent = game_of_runs(edit rng, [5, 5, 16, 45, 200])
  whole = find(Play(sent))
  parts = find(Play(with_losses(sent, rng.between(1, 5), 0.1, seed)))
  expect parts.all(part => whole.any(hitch => hitch.start <= part.start and part.end <= hitch.end))
  expect parts.sum(part => part.long_frames) <= whole.sum(hitch => hitch.long_frames)
}

test "whatever is lost, a hitch starts in judged time and is compared with much shorter frames" (
  seed: u32,
) {
  var rng = random.new(seed)
  sent = game_of_runs(edit rng, [5, 16, 45, 200])
  play = Play(with_losses(sent, rng.between(1, 5), 0.1, seed))
  judged = judged_time(play)
  for hitch in find(play) {
    expect judged.between(hitch.start, hitch.start + 1) == 1
    expect 2 * play.frames[hitch.worst].duration >= 5 * hitch.usual_duration(play)
  }
}

test "the eight frames on each side of a wide gap can't be judged" {
  drawn = with_ms(steady_ms(100, 10))
  expect judged_time(Play(drawn)).total() == 840_000
  expect judged_time(Play(drawn[..40] + drawn[60..])).total() == 480_000
  expect judged_time(Play(drawn[..40] + drawn[48..])).total() == 760_000
  expect judged_time(Play(drawn[..5])).total() == 0
}

// ## Markers on a hitch and on its approach

// A slow model, which looks each of the three frames up by its number.
fn frames_just_before(received: [Frame], hitch_spans: [(Int, Int)], first: Int) -> List<Frame> {
  received.filter(frame => {
    [first - 3, first - 2, first - 1].has(frame.number)
      and not frame.is_loading_screen()
      and not hitch_spans.any(((from, to)) => from <= frame.number <= to)
  })
}

test "a hitch involves what's marked on it, or on smooth play up to three frames before" (
  seed: u32,
) {
  // Among the slower frames, two hitches can be just a frame or two apart.
  var rng = random.new(seed)
  usual = [16, 60, 120][rng.below(3)]
  draws = List.filled_by(
    600,
    _ => Draw(
      if rng.chance(0.15) { 4 * usual } else { usual },
      if rng.chance(0.2) { u8(rng.below(12)) } else { 0 },
    ),
  )

  received = with_losses(with_draws(draws), 1, 0.05, seed)
  hitch_spans = spans(received)
  expect not hitch_spans.is_empty()
  for i, hitch in find(Play(received)) {
    (first, last) = hitch_spans[i]
    before = frames_just_before(received, hitch_spans, first)
    counted = before + received.filter(frame => first <= frame.number <= last and frame.markers < 8)
    expect hitch.approach.length == before.sum(frame => frame.duration)
    for activity in Activity.all {
      expect hitch.involves(activity) == counted.any(frame => frame.is_during(activity))
    }
  }
}

test "a marker four frames before a hitch, or just after it, changes nothing" {
  expect explain(usual_game([(each(-4, 1), Activity.graphics.bit)])) == explain(usual_game([]))
}

test "a lost frame adds nothing to an approach, and no earlier one takes its place" {
  (marked, lost) = each((-4, -1), (-2, -2))
  sent = usual_game([(marked, Activity.graphics.bit)])
  text = text_of(sent.filter(frame => frame.number % 496 != 495 + lost))
  expect text.starts_with("Verdict: 30 hitches (3.00 s in all).") and not text.contains("graphics")
}

test "a loading screen adds nothing to an approach, whatever else it's marked with" {
  screen = frames.loading_screen_bit | Activity.graphics.bit
  text = text_of(usual_game([(-4, Activity.graphics.bit), (-3, Activity.saving.bit), (-1, screen)]))
  expect text.contains("{usual_moment}, just after saving\n") and not text.contains("graphics")
}

test "a frame of another hitch adds nothing to an approach" {
  pair = stretch(1, 300, Activity.saving.bit) + stretch(2, 60) + stretch(1, 300)
  lines = explain(interrupted(1, stretch(200, 60), pair))
  expect lines.has(
    "Could be coincidence: saving, in 1 of 2 hitches (50.0%) and 0.0% of smooth play."
  )
  expect lines.has("  at 0:12.4 (frame 203): 300.0 ms among frames of 60.0 ms")
}

test "whatever activities are marked, the verdict and the hitches are the same" (seed: u32) {
  var rng = random.new(seed)
  plain = with_ms(List.filled_by(1_000, _ => if rng.chance(0.05) { 90 } else { 20 }))
  marked = plain.map(frame => Frame { ..frame, markers: u8(rng.below(8) & rng.below(8)) })
  expect explain(marked)[..3] == explain(plain)[..3]
  expect find(Play(marked)).map(hitch => (hitch.start, hitch.end, hitch.length))
    == find(Play(plain)).map(hitch => (hitch.start, hitch.end, hitch.length))
}
