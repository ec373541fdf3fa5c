import random
import ./games { steady, with_durations, with_losses }

// A slow model of the rule in NOTES.md. It tries every run, in a list that's indexed by number.
fn model_long_numbers(received: [Frame], sent_count: Int) -> List<Int> {
  timeline = List.filled_by(
    sent_count,
    n => received.find_where(frame => frame.number == n).map(at => received[at]),
  )
  var is_long = List.filled(sent_count, false)
  for first in 0..sent_count {
    var shortest: Int = frames.max_time
    for last in first..sent_count {
      shortest = min(shortest, (timeline[last] else break).duration)
      before = model_play(timeline[..first].reversed(), shortest) else continue
      after = model_play(timeline[last + 1..], shortest) else continue
      if after.number - before.number - 1 <= 80 or after.start - before.end() <= 8_000_000 {
        for number in first..=last { is_long[number] = true }
      }
    }
  }

  List.filled_by(sent_count, number => number).filter(number => is_long[number])
}

// `outward` starts next to the run, and leads away from it.
fn model_play(outward: [Frame?], shortest: Int) -> Frame? {
  is_short = outward.map(slot => {
    slot is some(frame)
      and 2 * shortest >= 5 * frame.duration
      and shortest >= frame.duration + 10_000
  })

  if is_short.first_items(16).count(short => short) >= 8 { return outward[try is_short.find(true)] }
  for at in 0..outward.size - 7 {
    if not is_short[0] or outward[at] is none { break }
    if is_short[at..at + 8].all(short => short) { return outward[at] }
  }

  none
}

test "the search agrees with a slow model, with and without losses" (seed: u32) {
  var rng = random.new(seed), durations = List<Int>()
  while durations.size < 120 {
    count = rng.between(1, [3, 12, 50][rng.below(3)])
    durations.append(steady(count, [16, 16, 16, 30, 45, 130, 130, 400][rng.below(8)]))
  }

  sent = with_durations(durations)
  play = Play(with_losses(sent, rng.between(1, 9), [0.0, 0.1][rng.below(2)], seed))
  expect long_frames(play).map(at => Int(play.frames[at].number))
    == model_long_numbers(play.frames, sent.size)
}
