import random
import ./beats { beats_ms, finds_periods, random_ms }
import ./diagnosis { diagnose, Diagnosis }
import ./frames { Frame, millisecond }
import ./games { any_hitch, Draw, stretch, timed, with_draws, with_losses }
import ./outcomes { periods }
import ./play { Play }
import ./report { explain }

// ## Finding their period

test "bursts that come regularly are a rhythm" {
  seed = each(0..20)
  times = beats_ms(60_000, 20).flat_map(time => random_ms(8, 2_000, time + seed).map(t => time + t))
  expect finds_periods(times, [60_000])
}

// One in 20 of the frames is long, in the first seconds of every 10.
fn bursting_game(burst_seconds: Int, seed: Int) -> List<Frame> {
  var x = seed
  timed(600 * second, at => {
    x = x * 48_271 % 2_147_483_647
    if at % (10 * second) < burst_seconds * second and x % 20 == 0 { 60_000 } else { 16_000 }
  })
}

test "bursts every 10 s are one rhythm, with that period" {
  (burst_seconds, seed, count) = each((3, 1, 343), (3, 4, 348), (2, 4, 236))
  lines = explain(bursting_game(burst_seconds, seed))
  expect lines[0].starts_with("Verdict: {count} hitches ")
  expect periods(lines) is [period] and 9.5 <= period <= 10.5
}

// Its bursts fill this share of the period, and have this many long frames on average.
data Bursting { period: Int, percent: Int, size: Int, phase: Int }

// How long the frame takes that starts at this time.
fn Bursting.duration(self, edit rng: random.Rng, at: Int) -> Int {
  length = @period * @percent / 100
  is_long = (at + @phase) % @period < length and rng.below(length) < @size * 16_000
  if is_long { 60_000 } else { 16_000 }
}

fn any_bursting(edit rng: random.Rng, min_percent: Int, max_percent: Int) -> Bursting {
  period = rng.between(6, 40) * second + rng.below(second)
  percent = rng.between(min_percent, max_percent)
  Bursting { period, percent, size: rng.between(4, 12), phase: rng.below(period) }
}

// Whether the rhythms have just these periods, to within 5%.
fn has_rough_periods(diagnosis: Diagnosis, expected: [Int]) -> Bool {
  periods = diagnosis.rhythms.map(rhythm => rhythm.period).sorted()
  periods.size == expected.size
    and every i, period in periods { 20 * (period - expected[i]).abs() <= expected[i] }
}

test "bursts that fill up to a third of their timer's period are one rhythm" (seed: u32) {
  var rng = random.new(seed)
  game = any_bursting(edit rng, 5, 33)
  sent = timed(rng.between(20, 80) * game.period, at => game.duration(edit rng, at))
  diagnosis = diagnose(Play(with_losses(sent, 60, [0.0, 0.05][rng.below(2)], seed)))
  expect has_rough_periods(diagnosis, [game.period])
}

test "bursts that fill over a third of their period have that rhythm or none" (seed: u32) {
  var rng = random.new(seed)
  game = any_bursting(edit rng, 34, 100)
  drawn = timed(rng.between(20, 80) * game.period, at => game.duration(edit rng, at))
  diagnosis = diagnose(Play(drawn))
  expect diagnosis.rhythms.is_empty() or has_rough_periods(diagnosis, [game.period])
}

test "bursts that fill half of their period are given no other period" {
  found = periods(explain(bursting_game(5, 1)))
  expect found.size <= 1 and found.all(period => 9.5 <= period <= 10.5)
}

fn in_bursts(beats: [Int], size: Int, length: Int, seed: Int) -> List<Int> {
  beats.flat_map(time => random_ms(size, length, time + seed).map(t => time + t))
}

test "long bursts are one rhythm, among other hitches or when their timer starts again" {
  (seed, beats) = (each(0..5), beats_ms(10_000, 60))
  expect finds_periods(in_bursts(beats, 8, 3_000, seed) + random_ms(200, 600_000, seed), [10_000])
  restarted = beats[..30] + beats[30..].map(time => time + 24_000)
  expect finds_periods(in_bursts(restarted, 8, 3_000, seed), [10_000])
}

test "the even spacing of a burst's hitches isn't a rhythm" {
  spacing = each(300, 500, 1_000)
  times = beats_ms(10_000, 60).flat_map(time => beats_ms(spacing, 4).map(t => time + t))
  expect finds_periods(times, [10_000])
}

// ## Bursts beside another timer

test "bursts are told apart from a faster timer, and from another timer's bursts" {
  seed = each(0..5)
  times = in_bursts(beats_ms(10_000, 60), 6, 2_000, seed)
  expect finds_periods(times + beats_ms(2_500, 240), [2_500, 10_000])
  slow = each(30_000, 37_000)
  others = in_bursts(beats_ms(slow, 600_000 / slow).map(time => time + 5_000), 4, 1_500, seed)
  expect finds_periods(times + others, [10_000, slow])
}

fn tells_timer_from_bursts(seed: Int) -> Bool {
  var rng = random.new(seed)
  game = any_bursting(edit rng, 5, 33)
  other_period = rng.between(2, 6) * game.period
  var next_tick = game.period * rng.between(155, 175) / 100 - game.phase
  drawn = timed(60 * game.period, at => {
    if at < next_tick { return game.duration(edit rng, at) }
    next_tick += other_period
    200_000
  })

  has_rough_periods(diagnose(Play(drawn)), [game.period, other_period])
}

test "a timer between the bursts is a rhythm of its own, at any multiple of their period" (
  seed: u32,
) {
  expect tells_timer_from_bursts(seed)
}

test "where most bursts are one hitch, their other hitches make no rhythm" {
  expect tells_timer_from_bursts(each(40, 957))
}

test "a timer's period isn't halved because the bursts have a hitch or two halfway between" {
  expect tells_timer_from_bursts(813_132_993)
}

// ## Bursts with no rhythm

test "random bursts have no rhythm" {
  seed = each(0..25)
  times =
    random_ms(12, 600_000, seed).flat_map(time => random_ms(15, 4_000, time).map(t => time + t))
  expect finds_periods(times, [])
}

test "a connection that's regularly patchy doesn't gather random hitches into bursts" (seed: u32) {
  set_time_limit(120s)
  var rng = random.new(seed), draws = List<Draw>()
  hitch = any_hitch(edit rng, 16)

  // The calm is longer than the hitches, or their own length would space them evenly.
  max_calm = 800 + hitch.sum(draw => draw.duration / millisecond) / 2
  for _ in 0..200 {
    draws.append(stretch(20 + rng.below(rng.between(1, max_calm)), 16) + hitch)
  }

  sent = with_draws(draws)
  (period, percent, spacing) =
    (rng.between(20, 60) * second, rng.between(20, 70), rng.between(2, 30))
  arrived = sent.filter(
    frame => 100 * (frame.start % period) >= percent * period or frame.number % spacing > 0
  )
  expect not diagnose(Play(arrived)).rhythms.any(rhythm => rhythm.has_bursts)
}
