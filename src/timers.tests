import random
import ./beats { beats_ms, finds_periods }
import ./games { Draw, repeated, stretch, timer, with_draws, with_events }
import ./outcomes { findings, rhythm_lines }
import ./report { explain }

// ## Timers that share a beat

test "two timers that begin together aren't one that's faster than both" {
  events = timer(50 * second, 50 * second, 1_800 * second, Activity.loading.bit)
    + timer(60 * second, 60 * second, 1_800 * second, Activity.saving.bit)
  expect rhythm_lines(with_events(1_800 * second, events)) == [
    "Rhythm: 35 hitches, about every 50.00 s, 35 of them during loading.",
    "Rhythm: 24 hitches, about every 60.00 s, 24 of them during saving.",
  ]
}

test "two timers that begin together each have their own period" (seed: u32) {
  var rng = random.new(seed)
  (unit, fast) = (rng.between(1_000, 30_000), rng.between(2, 8))
  slow = fast * rng.between(1, 2) + rng.between(1, fast - 1)
  count = rng.between(12, 60)
  times = beats_ms(fast * unit, count * slow / fast) + beats_ms(slow * unit, count)
  expect finds_periods(times, [fast * unit, slow * unit])
}

test "two timers with thousands of hitches each have their own period" {
  expect finds_periods(beats_ms(2_000, 1_500) + beats_ms(3_000, 1_000), [2_000, 3_000])
}

test "a timer that has stopped doesn't take over a later one" {
  events = timer(5 * second, 5 * second, 151 * second)
    + timer(180 * second, 30 * second, 1_800 * second, Activity.saving.bit)
  expect rhythm_lines(with_events(1_800 * second, events)) == [
    "Rhythm: 30 hitches, about every 5.00 s.",
    "Rhythm: 54 hitches, about every 30.00 s, 54 of them during saving.",
  ]
}

test "a timer that begins when another stops has its own period" (seed: u32) {
  var rng = random.new(seed)
  fast = rng.between(2_000, 20_000)
  slow = fast * rng.between(2, 12)
  (first, then) = if rng.chance(0.5) { (fast, slow) } else { (slow, fast) }
  count = rng.between(20, 100)
  later = beats_ms(then, rng.between(20, 100)).map(time => time + (count - 1) * first + then)
  expect finds_periods(beats_ms(first, count) + later, [fast, slow])
}

test "a timer doesn't vanish into one with half its period" {
  events = timer(10 * second, 10 * second, 600 * second)
    + timer(each(16_800, 17_500) * millisecond, 20 * second, 600 * second)
  expect rhythm_lines(with_events(600 * second, events))
    == ["Rhythm: 59 hitches, about every 10.00 s.", "Rhythm: 30 hitches, about every 20.00 s."]
}

test "two timers that are over a tenth of a period apart each have their own" (seed: u32) {
  var rng = random.new(seed)
  (fast, multiple) = (rng.between(4_000, 30_000), rng.between(2, 4))
  offset = fast * rng.between(12, 88) / 100

  // Exactly halfway, the times would be just those of a timer with half of an odd multiple.
  slow = if multiple == 3 and offset == fast / 2 { 3 * fast / 2 } else { multiple * fast }
  others = beats_ms(multiple * fast, 60 / multiple).map(time => time + offset)
  expect finds_periods(beats_ms(fast, 60) + others, [fast, slow])
}

test "markers tell a timer that's halfway between another's beats from one of half its period" {
  (period, shown) = each(
    (30 * second, "59 hitches, about every 30.00 s"),
    (60 * second, "30 hitches, about every 60.00 s"),
  )
  events = timer(20 * second, 20 * second, 1_800 * second)
    + timer(30 * second, period, 1_800 * second, Activity.saving.bit)
  expect rhythm_lines(with_events(1_800 * second, events)) is [fast, slow]
    and fast.ends_with(" about every 20.00 s.")
    and slow.starts_with("Rhythm: {shown}")
}

// ## Timers that the times alone can't tell from others

// The times alone can't tell these two games from the timers that they're read as.
test "a timer that misses just every fourth beat is read as two slower ones" {
  events =
    timer(10 * second, 10 * second, 1_800 * second).filter(event => event.time % (40 * second) > 0)
  expect findings(explain(with_events(1_800 * second, events))) == [
    "Verdict: 135 hitches (13.50 s in all).",
    "Rhythm: 90 hitches, about every 20.00 s.",
    "Rhythm: 45 hitches, about every 40.00 s.",
  ]
}

test "an unmarked timer that's halfway between another's beats is read with half its period" {
  events = timer(20 * second, 20 * second, 1_800 * second)
    + timer(30 * second, 60 * second, 1_800 * second)
  expect findings(explain(with_events(1_800 * second, events))) == [
    "Verdict: 119 hitches (11.90 s in all).",
    "Rhythm: 60 hitches, about every 20.00 s.",
    "Rhythm: 59 hitches, about every 30.00 s.",
  ]
}

// ## A timer that starts again

test "a timer that starts again with each level has its own period" {
  var draws = List<Draw>()
  for level in 1..=12 {
    draws.append(repeated(3, stretch(2_995, 20) + stretch(1, 100, Activity.saving.bit)))
    draws.append(stretch(200 * level, 20) + stretch(500, 20, frames.loading_screen_bit))
  }

  expect findings(explain(with_draws(draws))) == [
    "Verdict: 36 hitches (3.60 s in all).",
    "Likely cause: saving, in 36 of 36 hitches (100.0%) and 0.0% of smooth play.",
    "Rhythm: 36 hitches, about every 60.00 s, 36 of them during saving.",
  ]
}

test "a timer that keeps starting again has its own period, or none if its runs are short" (
  seed: u32,
) {
  var rng = random.new(seed), times = List<Int>(), start = 0
  (period, fewest) = (rng.between(10_000, 120_000), rng.between(3, 6))
  for _ in 0..rng.between(8, 20) {
    count = fewest + rng.below(3)
    times.append(beats_ms(period, count).map(time => time + start))
    start += count * period + rng.between(period / 5, period)
  }

  expect finds_periods(times, [period]) or (fewest == 3 and finds_periods(times, []))
}
