import random
import ./games { steady_ms, with_losses, with_ms }
import ./outcomes { spans, spans_amid }

test "long frames within 100 ms of each other are one hitch" {
  expect spans_amid(10, [50] + steady_ms(10, 10) + [50]) == [(20, 31)]
  expect spans_amid(10, [50] + steady_ms(9, 10) + [11, 50]) == [(20, 20), (31, 31)]
  expect spans_amid(10, steady_ms(9, 50)) == [(20, 28)]
}

test "a hitch knows its worst frame, and the markers of all its frames" {
  var drawn = with_ms(steady_ms(20, 10) + [50, 10, 90, 60] + steady_ms(20, 10))
  drawn[19].markers = 4
  drawn[20].markers = 1
  drawn[21].markers = 2
  drawn[24].markers = 4
  expect find(Play(drawn)) == [
    Hitch {
      first: 20,
      last: 23,
      worst: 22,
      long_frames: 3,
      start: 200_000,
      end: 410_000,
      length: 210_000,
      markers: 3,
      approach: Approach { length: 30_000, markers: 4 },
    },
  ]
}

test "a stall joins a hitch within 100 ms, and is found inside a longer drop" {
  expect spans_amid(10, [50] + steady_ms(10, 10) + steady_ms(30, 80)) == [(20, 60)]
  expect spans_amid(10, [50] + steady_ms(11, 10) + steady_ms(30, 80)) == [(20, 20), (32, 61)]
  expect spans_amid(16, steady_ms(100, 50) + steady_ms(30, 125) + steady_ms(100, 50))
    == [(120, 149)]
}

test "a stall is one hitch, even if the game pauses in it" {
  var drawn = with_ms(steady_ms(20, 16) + steady_ms(30, 80) + steady_ms(20, 16))
  for edit frame in drawn[35..] { frame.start += 500 * millisecond }
  expect spans(drawn) == [(20, 49)]
}

test "a loading screen has no hitches, and isn't compared with the play around it" {
  var drawn =
    with_ms(steady_ms(20, 1) + [900] + steady_ms(20, 1) + steady_ms(3, 30) + steady_ms(20, 1))
  for edit frame in drawn {
    if frame.duration != 30_000 { frame.markers = frames.loading_screen_bit }
  }

  expect spans(drawn).is_empty()
}

fn long_numbers(received: [Frame]) -> Set<Int> {
  play = Play(received)
  Set.of(long_frames(play).map(at => Int(play.frames[at].number)))
}

// It has 60 runs of up to 20 frames, each with one of these durations.
fn game_of_runs(edit rng: random.Rng, choices_ms: [Int]) -> List<Frame> {
  var durations_ms = List<Int>()
  for _ in 0..60 {
    durations_ms.append(steady_ms(rng.between(1, 20), choices_ms[rng.below(choices_ms.size)]))
  }

  with_ms(durations_ms)
}

test "losing datagrams makes no frame long" (seed: u32) {
  var rng = random.new(seed)
  sent = game_of_runs(edit rng, [5, 16, 45, 200])
  arrived = with_losses(sent, rng.between(1, 30), 0.3, seed)
  expect long_numbers(sent).has_all(long_numbers(arrived))
}

test "whatever is lost, each hitch is a part of one that's found when nothing is" (seed: u32) {
  var rng = random.new(seed)
  sent = game_of_runs(edit rng, [5, 5, 16, 45, 200])
  whole = find(Play(sent))
  parts = find(Play(with_losses(sent, rng.between(1, 5), 0.1, seed)))
  expect parts.all(part => whole.any(hitch => hitch.start <= part.start and part.end <= hitch.end))
  expect parts.sum(part => part.long_frames) <= whole.sum(hitch => hitch.long_frames)
}

test "whatever is lost, a hitch starts in judged time and is compared with much shorter frames" (
  seed: u32,
) {
  var rng = random.new(seed)
  sent = game_of_runs(edit rng, [5, 16, 45, 200])
  play = Play(with_losses(sent, rng.between(1, 5), 0.1, seed))
  judged = judged_time(play)
  for hitch in find(play) {
    expect judged.between(hitch.start, hitch.start + 1) == 1
    expect 2 * play.frames[hitch.worst].duration >= 5 * hitch.usual_duration(play)
  }
}

// A slow model, which looks each of the three frames up by its number.
fn frames_just_before(received: [Frame], hitch_spans: [(Int, Int)], first: Int) -> List<Frame> {
  received.filter(frame => {
    [first - 3, first - 2, first - 1].has(frame.number)
      and not frame.is_loading_screen()
      and not hitch_spans.any(((from, to)) => from <= frame.number <= to)
  })
}

test "a hitch involves what's marked on it, or on smooth play up to three frames before" (
  seed: u32,
) {
  // Among the slower frames, two hitches can be just a frame or two apart.
  var rng = random.new(seed)
  usual = [16, 60, 120][rng.below(3)]
  draws = List.filled_by(
    600,
    _ => games.Draw(
      if rng.chance(0.15) { 4 * usual } else { usual },
      if rng.chance(0.2) { u8(rng.below(12)) } else { 0 },
    ),
  )

  received = with_losses(games.with_draws(draws), 1, 0.05, seed)
  hitch_spans = spans(received)
  expect not hitch_spans.is_empty()
  for i, hitch in find(Play(received)) {
    (first, last) = hitch_spans[i]
    before = frames_just_before(received, hitch_spans, first)
    counted = before + received.filter(frame => first <= frame.number <= last and frame.markers < 8)
    expect hitch.approach.length == before.sum(frame => frame.duration)
    for activity in Activity.all {
      expect hitch.involves(activity) == counted.any(frame => frame.is_during(activity))
    }
  }
}

test "smooth play is everything outside the hitches" {
  play =
    Play(with_ms(steady_ms(20, 10) + [50, 11, 50] + steady_ms(20, 12) + [90] + steady_ms(9, 13)))
  durations = smooth_frames(play, find(play)).map(frame => frame.duration / 1_000)
  expect durations == steady_ms(20, 10) + steady_ms(20, 12) + steady_ms(9, 13)
}

test "the eight frames on each side of a wide gap can't be judged" {
  drawn = with_ms(steady_ms(100, 10))
  expect judged_time(Play(drawn)).total() == 840_000
  expect judged_time(Play(drawn[..40] + drawn[60..])).total() == 480_000
  expect judged_time(Play(drawn[..40] + drawn[48..])).total() == 760_000
  expect judged_time(Play(drawn[..5])).total() == 0
}
