import random
import ./beats { all_the_time, at_times, beats_ms, finds_periods, frame_time, random_ms }

test "a regular period is found, and not one of its multiples" {
  period = each(250, 333, 500, 1_000, 2_000, 7_300, 30_000, 300_000, 1_190_000)
  expect finds_periods(beats_ms(period, 40), [period])
}

test "four evenly spaced hitches can be a rhythm, and three aren't" {
  expect finds_periods(beats_ms(30_000, 4), [30_000])
  expect finds_periods(beats_ms(30_000, each(0..4)), [])
}

test "a rhythm is found when a third of its beats are lost" {
  var rng = random.new(each(0..20))
  expect finds_periods(beats_ms(2_000, 150).filter(_ => rng.below(3) > 0), [2_000])
}

test "a rhythm is found among twice as many other hitches" {
  expect finds_periods(beats_ms(5_000, 60) + random_ms(120, 300_000, each(0..20)), [5_000])
}

test "two rhythms are told apart" {
  (fast, slow) = each((2_000, 30_000), (3_000, 5_000), (1_000, 7_500), (2_663, 24_879))
  times = beats_ms(fast, 300_000 / fast) + beats_ms(slow, 300_000 / slow).map(t => t + 400)
  expect finds_periods(times, [fast, slow])
}

test "a period that varies by a few percent is still a rhythm" {
  var rng = random.new(each(0..10)), times: List<Int> = [0]
  for i in 0..100 { times.push(times[i] + rng.between(3_700, 4_300)) }
  expect finds_periods(times, [4_000])
}

test "hitches in pairs have the period of the pairs" {
  firsts = beats_ms(30_000, 30)
  expect finds_periods(firsts + firsts.map(time => time + 300), [30_000])
}

test "random hitches have no rhythm" {
  expect finds_periods(random_ms(each(6, 20, 100, 1_000), 300_000, each(0..25)), [])
}

test "a connection that drops out regularly doesn't give random hitches a rhythm" {
  times = random_ms(600, 600_000, each(0..10))
  arriving_ms = each(500, 1_000, 1_600)
  var judged = Coverage()
  for ms in 0..600_000 by 2_000 {
    judged.add(ms * millisecond, (ms + arriving_ms + 16) * millisecond)
  }

  expect finds_periods(times.filter(time => time % 2_000 < arriving_ms), [], judged)
}

test "each hitch is in one rhythm or is still free" (periods: [u8; 3], noise: u8) {
  times = periods.flat_map(period => beats_ms(200 + 20 * Int(period), 12))
  found = at_times(times + random_ms(noise % 32, 60_000, noise))
  var rhythms = List<Rhythm>()
  var search = Search(Timing { judged: all_the_time(), gaps: [], frame_time, hitches: found })
  search.run(edit rhythms)
  expect (rhythms.flat_map(rhythm => rhythm.hitches) + search.free).sorted_by(hitch => hitch.start)
    == found
}

// ## Exact timers

test "a timer is one rhythm, however often it misses up to six beats" (seed: u32) {
  var rng = random.new(seed), times = List<Int>(), beat = 0
  period = rng.between(1_000, 30_000)
  for _ in 0..20 {
    count = rng.between(1, 15)
    times.append(beats_ms(period, count).map(time => time + beat * period))
    beat += count + rng.between(1, 6)
  }

  expect finds_periods(times, [period])
}
