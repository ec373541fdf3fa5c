import random
import ./games { aimed_at, Draw, repeated, simulated, steady, stretch, with_draws, with_durations }

test "a game is slow below 30 frames a second, but not when it's locked to 30" {
  expect slow_spells(simulated(10 * second, _ => Draw { ms: 33 })).is_empty()
  drawn = with_durations(steady(200, 35))
  expect slow_spells(drawn) == [Spell { first: drawn[0], frame_count: 200, time: 7 * second }]
}

test "a game that misses every other refresh at 30 frames a second is slow" {
  drawn = with_durations(List.filled_by(200, i => if i % 2 == 0 { 33 } else { 50 }))
  expect slow_spells(drawn).map(spell => spell.frame_count) == [200]
}

test "each slow spell is found, and a stray long frame isn't one" {
  drawn = with_durations(steady(40, 50) + [900] + steady(59, 16) + steady(20, 100) + steady(30, 16))
  expect slow_spells(drawn) == [
    Spell { first: drawn[0], frame_count: 40, time: 2 * second },
    Spell { first: drawn[100], frame_count: 20, time: 2 * second },
  ]
}

test "the frames after the last whole block are counted once" {
  drawn = with_durations(steady(each(20..=60), 50))
  expect slow_spells(drawn)
    == [Spell { first: drawn[0], frame_count: drawn.size, time: drawn.size * 50 * millisecond }]
}

// The first frame and the size of each spell, for a target of 20 ms.
fn below_target(draws: [Draw]) -> List<(Int, Int)> {
  spells = spells_below_target(with_draws(aimed_at(20, draws)))
  spells.map(spell => (Int(spell.first.number), spell.frame_count))
}

test "a block is below target with three late frames, or with half that aren't on time" {
  (count, ms) = each((3, 35), (10, 25), (10, 34))
  expect below_target(repeated(5, stretch(count, ms) + stretch(20 - count, 24))) == [(0, 100)]
  expect below_target(repeated(5, stretch(count - 1, ms) + stretch(21 - count, 24))).is_empty()
}

test "a frame without a target isn't below it" {
  aimed = each(9, 10)
  drawn = with_draws(repeated(5, aimed_at(20, stretch(aimed, 30)) + stretch(20 - aimed, 90)))
  expect spells_below_target(drawn).is_empty() == (aimed == 9)
}

test "each spell below target has to take a second" {
  (brief, calm) = (stretch(39, 25) + stretch(1, 24), stretch(20, 20))
  expect below_target(brief + calm + stretch(40, 25) + calm + brief) == [(60, 40)]
}

test "the last 20 frames are a block that can be below target" {
  expect below_target(stretch(40, 20) + stretch(3, 400)) == [(23, 20)]
  expect below_target(stretch(47, 30)) == [(0, 47)]
}

test "frames that keep getting longer are a slowdown, once there's a minute of them" {
  seconds = each(59, 61, 300)
  drawn = simulated(seconds * second, at => Draw { ms: 16 + 12 * at / (seconds * second) })
  expect slowdown(drawn)?.size == if seconds > 60 { 8 } else { none }
}

test "a steady rise over half of the time or more is a slowdown, however steep" (seed: u32) {
  var rng = random.new(seed)
  length = rng.between(61, 200) * second
  rise_time = rng.between(length / 2, length)
  from = rng.between(0, length - rise_time)
  (usual, rise) = (rng.between(3, 33), rng.between(20, [40, 300][rng.below(2)]))
  drawn =
    simulated(length, at => Draw { ms: usual + rise * (at - from).clamp(0, rise_time) / rise_time })
  expect slowdown(drawn) is not none
}

test "missing more and more refreshes is a slowdown" {
  drawn = with_durations(List.filled_by(8_000, i => if i % 100 < i / 180 { 33 } else { 16 }))
  expect slowdown(drawn) is not none
}

test "a steady rate, a sudden change and a recovery aren't slowdowns" {
  change_at = each(0..=16) * 5 * second
  expect slowdown(simulated(80 * second, at => Draw { ms: if at < change_at { 16 } else { 30 } }))
    is none
  expect slowdown(simulated(80 * second, at => Draw { ms: 40 - at / (4 * second) })) is none
}

// A level of 10 minutes, in which frames of 30 ms grow from its second minute on.
fn rising_level(seconds: Int, rise_ms: Int) -> List<Frame> {
  games.timed(600 * second, at => {
    30 * millisecond + games.ramp(at, 60 * second, (60 + seconds) * second, rise_ms * millisecond)
  })
}

test "a rise in a level has to be by a third, and one of half a minute is a step" {
  expect level_slowdown([rising_level(120, 10)]) is not none
  expect level_slowdown([rising_level(120, 9)]) is none
  expect level_slowdown([rising_level(30, each(15, 60, 200))]) is none
}

test "it doesn't count if the game gets back under that for 10 s before the level ends" {
  (ms, is_lasting) = each((30, false), (39, false), (40, true))
  var drawn = rising_level(120, 60)
  games.play_on(edit drawn, 10 * second, _ => ms * millisecond)
  games.play_on(edit drawn, each(0, 60) * second, _ => 90 * millisecond)
  expect (level_slowdown([drawn]) is not none) == is_lasting
}

test "of several levels' slowdowns, the greatest is given, from before it began" {
  levels = [rising_level(120, 20), rising_level(120, 60), rising_level(120, 40)]
  parts = level_slowdown(levels.map(level => level[..])) else panic("there's none")
  expect parts[0].typical_duration == 30_000 and parts[7].typical_duration == 90_000
  expect parts[0].first.start >= 30 * second and parts[7].first.start <= 190 * second
}
