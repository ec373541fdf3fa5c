import random
import ./frames { millisecond }
import ./games { Draw, simulated, with_ms }

test "frames that keep getting longer are a slowdown, once there's a minute of them" {
  seconds = each(59, 61, 300)
  drawn = simulated(seconds * second, at => Draw(16 + 12 * at / (seconds * second)))
  expect of_session(drawn)?.size == if seconds > 60 { 8 } else { none }
}

test "a steady rise over half of the time or more is a slowdown, however steep" (seed: u32) {
  var rng = random.new(seed)
  length = rng.between(61, 200) * second
  rise_time = rng.between(length / 2, length)
  from = rng.between(0, length - rise_time)
  (usual, rise) = (rng.between(3, 33), rng.between(20, [40, 300][rng.below(2)]))
  drawn = simulated(length, at => Draw(usual + rise * (at - from).clamp(0, rise_time) / rise_time))
  expect of_session(drawn) is not none
}

test "missing more and more refreshes is a slowdown" {
  drawn = with_ms(List.filled_by(8_000, i => if i % 100 < i / 180 { 33 } else { 16 }))
  expect of_session(drawn) is not none
}

test "a steady rate, a sudden change and a recovery aren't slowdowns" {
  change_at = each(0..=16) * 5 * second
  expect of_session(simulated(80 * second, at => Draw(if at < change_at { 16 } else { 30 })))
    is none
  expect of_session(simulated(80 * second, at => Draw(40 - at / (4 * second)))) is none
}

// A level of 10 minutes, in which frames of 30 ms grow from its second minute on.
fn rising_level(seconds: Int, rise_ms: Int) -> List<Frame> {
  games.timed(600 * second, at => {
    30 * millisecond + games.ramp(at, 60 * second, (60 + seconds) * second, rise_ms * millisecond)
  })
}

test "a rise in a level has to be by a third, and one of half a minute is a step" {
  expect of_levels([rising_level(120, 10)]) is not none
  expect of_levels([rising_level(120, 9)]) is none
  expect of_levels([rising_level(30, each(15, 60, 200))]) is none
}

test "it doesn't count if the game gets back under that for 10 s before the level ends" {
  (ms, is_lasting) = each((30, false), (39, false), (40, true))
  var drawn = rising_level(120, 60)
  games.play_on(edit drawn, 10 * second, _ => ms * millisecond)
  games.play_on(edit drawn, each(0, 60) * second, _ => 90 * millisecond)
  expect (of_levels([drawn]) is not none) == is_lasting
}

test "of several levels' slowdowns, the greatest is given, from before it began" {
  levels = [rising_level(120, 20), rising_level(120, 60), rising_level(120, 40)]
  parts = of_levels(levels.map(level => level[..])) else panic("there's none")
  expect parts[0].typical_duration == 30_000 and parts[7].typical_duration == 90_000
  expect parts[0].first.start >= 30 * second and parts[7].first.start <= 190 * second
}
