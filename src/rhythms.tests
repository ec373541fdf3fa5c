import random
import ./beats { all_the_time, at_times, beats_ms, finds_periods, frame_time, random_ms }

test "a regular period is found, and not one of its multiples" {
  period = each(250, 333, 500, 1_000, 2_000, 7_300, 30_000, 300_000, 1_190_000)
  expect finds_periods(beats_ms(period, 40), [period])
}

test "four evenly spaced hitches can be a rhythm, and three aren't" {
  expect finds_periods(beats_ms(30_000, 4), [30_000])
  expect finds_periods(beats_ms(30_000, each(0..4)), [])
}

test "a rhythm is found when a third of its beats are lost" {
  var rng = random.new(each(0..20))
  expect finds_periods(beats_ms(2_000, 150).filter(_ => rng.below(3) > 0), [2_000])
}

test "a rhythm is found among twice as many other hitches" {
  expect finds_periods(beats_ms(5_000, 60) + random_ms(120, 300_000, each(0..20)), [5_000])
}

test "two rhythms are told apart" {
  (fast, slow) = each((2_000, 30_000), (3_000, 5_000), (1_000, 7_500), (2_663, 24_879))
  times = beats_ms(fast, 300_000 / fast) + beats_ms(slow, 300_000 / slow).map(t => t + 400)
  expect finds_periods(times, [fast, slow])
}

test "a period that varies by a few percent is still a rhythm" {
  var rng = random.new(each(0..10)), times: List<Int> = [0]
  for i in 0..100 { times.push(times[i] + rng.between(3_700, 4_300)) }
  expect finds_periods(times, [4_000])
}

test "hitches in pairs have the period of the pairs" {
  firsts = beats_ms(30_000, 30)
  expect finds_periods(firsts + firsts.map(time => time + 300), [30_000])
}

test "random hitches have no rhythm" {
  expect finds_periods(random_ms(each(6, 20, 100, 1_000), 300_000, each(0..25)), [])
}

test "a connection that drops out regularly doesn't give random hitches a rhythm" {
  times = random_ms(600, 600_000, each(0..10))
  arriving_ms = each(500, 1_000, 1_600)
  var judged = Coverage()
  for ms in 0..600_000 by 2_000 {
    judged.add(ms * millisecond, (ms + arriving_ms + 16) * millisecond)
  }

  expect finds_periods(times.filter(time => time % 2_000 < arriving_ms), [], judged)
}

test "each hitch is in one rhythm or is still free" (periods: [u8; 3], noise: u8) {
  times = periods.flat_map(period => beats_ms(200 + 20 * Int(period), 12))
  found = at_times(times + random_ms(noise % 32, 60_000, noise))
  var rhythms = List<Rhythm>()
  var search = Search(Timing { judged: all_the_time(), gaps: [], frame_time, hitches: found })
  search.run(edit rhythms)
  expect (rhythms.flat_map(rhythm => rhythm.hitches) + search.free).sorted_by(hitch => hitch.start)
    == found
}

// ## Exact timers

test "two timers that begin together each have their own period" (seed: u32) {
  var rng = random.new(seed)
  (unit, fast) = (rng.between(1_000, 30_000), rng.between(2, 8))
  slow = fast * rng.between(1, 2) + rng.between(1, fast - 1)
  count = rng.between(12, 60)
  times = beats_ms(fast * unit, count * slow / fast) + beats_ms(slow * unit, count)
  expect finds_periods(times, [fast * unit, slow * unit])
}

test "so do two that have thousands of hitches" {
  expect finds_periods(beats_ms(2_000, 1_500) + beats_ms(3_000, 1_000), [2_000, 3_000])
}

test "so do two of which one begins when the other stops" (seed: u32) {
  var rng = random.new(seed)
  fast = rng.between(2_000, 20_000)
  slow = fast * rng.between(2, 12)
  (first, then) = if rng.chance(0.5) { (fast, slow) } else { (slow, fast) }
  count = rng.between(20, 100)
  later = beats_ms(then, rng.between(20, 100)).map(time => time + (count - 1) * first + then)
  expect finds_periods(beats_ms(first, count) + later, [fast, slow])
}

test "so do two that are over a tenth of the faster one's period apart" (seed: u32) {
  var rng = random.new(seed)
  (fast, multiple) = (rng.between(4_000, 30_000), rng.between(2, 4))
  offset = fast * rng.between(12, 88) / 100

  // Exactly halfway, the times would be just those of a timer with half of an odd multiple.
  slow = if multiple == 3 and offset == fast / 2 { 3 * fast / 2 } else { multiple * fast }
  others = beats_ms(multiple * fast, 60 / multiple).map(time => time + offset)
  expect finds_periods(beats_ms(fast, 60) + others, [fast, slow])
}

test "a timer that keeps starting again has its own period, or none if its runs are short" (
  seed: u32,
) {
  var rng = random.new(seed), times = List<Int>(), start = 0
  (period, fewest) = (rng.between(10_000, 120_000), rng.between(3, 6))
  for _ in 0..rng.between(8, 20) {
    count = fewest + rng.below(3)
    times.append(beats_ms(period, count).map(time => time + start))
    start += count * period + rng.between(period / 5, period)
  }

  expect finds_periods(times, [period]) or (fewest == 3 and finds_periods(times, []))
}

test "a timer is one rhythm, however often it misses up to six beats" (seed: u32) {
  var rng = random.new(seed), times = List<Int>(), beat = 0
  period = rng.between(1_000, 30_000)
  for _ in 0..20 {
    count = rng.between(1, 15)
    times.append(beats_ms(period, count).map(time => time + beat * period))
    beat += count + rng.between(1, 6)
  }

  expect finds_periods(times, [period])
}
