// Slow models of long frames and unconfirmed stalls, and games to try them on. The models spell out
// their own numbers, so that they don't follow a slip in the searches.
import random
import ./frames { Frame }
import ./games { aimed_at, Draw, steady_ms, stretch, with_draws, with_ms }
import ./hitches
import ./play { Play }

// A slow model of the rule in README.md. It tries every run, in a list that's indexed by number.
pub fn model_long_numbers(received: [Frame], sent_count: Int) -> List<Int> {
  timeline = by_number(received, sent_count)
  var is_long = List.filled(sent_count, false)
  for first in 0..sent_count {
    var shortest: Int = frames.max_time
    for last in first..sent_count {
      frame = timeline[last] else break
      if model_is_on_time(frame) { break }
      shortest = min(shortest, frame.duration)
      before = model_play(timeline[..first].reversed(), shortest) else continue
      after = model_play(timeline[last + 1..], shortest) else continue
      if after.number - before.number - 1 <= 80 or after.start - before.end() <= 8_000_000 {
        for number in first..=last { is_long[number] = true }
      }
    }
  }

  for number in model_late_in_lapses(timeline) { is_long[number] = true }
  List.filled_by(sent_count, number => number).filter(number => is_long[number])
}

// It tries every two runs of on-time frames, so a number may be returned more than once.
fn model_late_in_lapses(timeline: [Frame?]) -> List<Int> {
  run_starts = List.filled_by(timeline.size - 7, number => number).filter(from => {
    timeline[from..from + 8].all(slot => slot is some(frame) and model_is_on_time(frame))
  })

  var numbers = List<Int>()
  for from in run_starts {
    for to in run_starts.filter(number => number > from + 8) {
      all = timeline[from..to + 8].filter_map(slot => slot)
      if all.size < to + 8 - from or all.any(frame => frame.target != all[0].target) { continue }
      between = all[8..all.size - 8]
      if between.size <= 80 or all[all.size - 8].start - all[7].end() <= 8_000_000 {
        numbers.append(between.filter(model_is_late).map(frame => Int(frame.number)))
      }
    }
  }

  numbers
}

// A slow model of unconfirmed stalls. It returns the first and last number of each.
pub fn model_unconfirmed(play: Play, sent_count: Int) -> List<(Int, Int)> {
  timeline = by_number(play.frames, sent_count)
  found = hitches.find(play)
  var is_unconfirmed = List.filled(sent_count, false)
  for first in 0..sent_count {
    start = (timeline[first] else continue).start
    var shortest: Int = frames.max_time
    for last in first..sent_count {
      frame = timeline[last] else break
      if found.any(hitch => hitch.start <= frame.start < hitch.end) { break }
      if model_is_on_time(frame) { break }
      shortest = min(shortest, frame.duration)
      (earlier, later) = (timeline[..first].reversed(), timeline[last + 1..])
      passes_before = model_play(earlier, shortest) is some(before)
        and (last - before.number <= 80 or frame.end() - before.end() <= 8_000_000)
      passes_after = model_play(later, shortest) is some(after)
        and (after.number - first <= 80 or after.start - start <= 8_000_000)
      if (passes_before and model_is_cut_off(later))
          or (passes_after and model_is_cut_off(earlier)) {
        for number in first..=last { is_unconfirmed[number] = true }
      }
    }
  }

  numbers = List.filled_by(sent_count, number => number)
  numbers.chunks_by(number => is_unconfirmed[number]).filter_map(run => {
    if is_unconfirmed[run[0]] { (run[0], run[run.size - 1]) } else { none }
  })
}

fn model_is_cut_off(outward: [Frame?]) -> Bool {
  outward.first_items(8).count(slot => slot is not none) < 8
}

// `outward` starts next to the run, and leads away from it.
fn model_play(outward: [Frame?], shortest: Int) -> Frame? {
  is_short = outward.map(slot => {
    slot is some(frame)
      and 2 * shortest >= 5 * frame.duration
      and shortest >= frame.duration + 10_000
  })

  if is_short.first_items(16).count(short => short) >= 8 { return outward[try is_short.find(true)] }
  for at in 0..outward.size - 7 {
    if not is_short[0] or outward[at] is none { break }
    if is_short[at..at + 8].all(short => short) { return outward[at] }
  }

  none
}

pub fn model_is_late(frame: Frame) -> Bool {
  frame.target is some(target)
    and 100 * frame.duration >= 175 * Int(target)
    and frame.duration - Int(target) >= 5_000
}

pub fn model_is_on_time(frame: Frame) -> Bool {
  frame.target is some(target) and 100 * frame.duration <= 120 * Int(target)
}

fn by_number(received: [Frame], sent_count: Int) -> List<Frame?> {
  List.filled_by(
    sent_count,
    n => received.find_where(frame => frame.number == n).map(at => received[at]),
  )
}

pub fn uneven_game(edit rng: random.Rng) -> List<Frame> {
  var durations = List<Int>()
  while durations.size < 120 {
    count = rng.between(1, [3, 12, 50][rng.below(3)])
    durations.append(steady_ms(count, [16, 16, 16, 30, 45, 130, 130, 400][rng.below(8)]))
  }

  with_ms(durations)
}

// Now and then it changes its target, or has none.
pub fn uneven_game_with_targets(edit rng: random.Rng) -> List<Frame> {
  var draws = List<Draw>(), target_ms: Int? = 16
  while draws.size < 160 {
    if rng.chance(0.1) { target_ms = [16, 16, 17, 45, 130, 400].get(rng.below(7)) }
    count = rng.between(1, [3, 12, 50][rng.below(3)])
    next = stretch(count, [16, 16, 16, 16, 22, 30, 30, 45, 130, 400][rng.below(10)])
    draws.append(if target_ms is some(ms) { aimed_at(ms, next) } else { next })
  }

  with_draws(draws)
}
