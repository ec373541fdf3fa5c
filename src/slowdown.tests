import random
import ./diagnosis { diagnose }
import ./frames { millisecond }
import ./games {
  add_loading_screen, Draw, loading_screen, play_on, ramp, simulated, stretch, timed, with_draws,
  with_losses, with_ms,
}
import ./outcomes { findings, slowdown_rates }
import ./report { explain }

// ## The whole session

test "frames that keep getting longer are a slowdown, once there's a minute of them" {
  seconds = each(59, 61, 300)
  drawn = simulated(seconds * second, at => Draw(16 + 12 * at / (seconds * second)))
  expect of_session(drawn)?.size == if seconds > 60 { 8 } else { none }
}

test "a steady rise over half of the time or more is a slowdown, however steep" (seed: u32) {
  var rng = random.new(seed)
  length = rng.between(61, 200) * second
  rise_time = rng.between(length / 2, length)
  from = rng.between(0, length - rise_time)
  (usual, rise) = (rng.between(3, 33), rng.between(20, [40, 300][rng.below(2)]))
  drawn = simulated(length, at => Draw(usual + rise * (at - from).clamp(0, rise_time) / rise_time))
  expect of_session(drawn) is not none
}

test "a game that sinks from 143 to 30 frames a second in its second half isn't called smooth" {
  half = 600 * second
  drawn = simulated(2 * half, at => Draw(7 + 26 * max(at - half, 0) / half))
  expect explain(drawn)[0] == "Verdict: gradual slowdown, no hitches."
}

test "missing more and more refreshes is a slowdown" {
  drawn = with_ms(List.filled_by(8_000, i => if i % 100 < i / 180 { 33 } else { 16 }))
  expect of_session(drawn) is not none
}

test "steady levels that are each slower than the last are called a slowdown" {
  levels = [14, 17, 20].map(ms => stretch(20_000, ms))
  expect findings(explain(with_draws(levels.join(loading_screen()))))
    == ["Verdict: gradual slowdown, no hitches.", "Gradual slowdown: from 71.4 fps to 50.0 fps."]
}

test "a steady rate, a sudden change and a recovery aren't slowdowns" {
  change_at = each(0..=16) * 5 * second
  expect of_session(simulated(80 * second, at => Draw(if at < change_at { 16 } else { 30 })))
    is none
  expect of_session(simulated(80 * second, at => Draw(40 - at / (4 * second)))) is none
}

// ## A stretch of one level

// A level of 10 minutes, in which frames of 30 ms grow from its second minute on.
fn rising_level(seconds: Int, rise_ms: Int) -> List<Frame> {
  timed(600 * second, at => {
    30 * millisecond + ramp(at, 60 * second, (60 + seconds) * second, rise_ms * millisecond)
  })
}

test "a rise in a level has to be by a third, and one of half a minute is a step" {
  expect of_levels([rising_level(120, 10)]) is not none
  expect of_levels([rising_level(120, 9)]) is none
  expect of_levels([rising_level(30, each(15, 60, 200))]) is none
}

test "a game that sinks within a few minutes has a slowdown, wherever they fall" {
  (from, to) = each((0, 240), (500, 620), (1_080, 1_200))
  drawn = timed(1_200 * second, at => 10_000 + ramp(at, from * second, to * second, 20_000))
  expect slowdown_rates(drawn) is some((first, last)) and first >= 75.0 and last <= 40.0
}

test "a game that sinks over again in each level has a slowdown" {
  var drawn = List<Frame>()
  for level in 0..3 {
    if level > 0 { add_loading_screen(edit drawn) }
    play_on(edit drawn, 300 * second, at => 14_000 + ramp(at, 0, 300 * second, 16_000))
  }

  expect slowdown_rates(drawn) is some((first, last)) and first >= 60.0 and last <= 40.0
}

// Makes a frame up to a tenth longer or shorter, and now and then a hitch.
fn roughly(edit rng: random.Rng, duration: Int) -> Int {
  if rng.below(500) == 0 { 5 * duration } else { duration * rng.between(90, 110) / 100 }
}

test "a steady rise by half in two minutes or more is a slowdown, if it lasts out its level" (
  seed: u32,
) {
  var rng = random.new(seed), drawn = List<Frame>()
  usual = rng.between(20, 100) * millisecond
  rise = usual / 2 + [0, rng.below(3 * usual)][rng.below(2)]
  from = [0, rng.below(600 * second)][rng.below(2)]
  to = from + 120 * second + [0, rng.below(600 * second)][rng.below(2)]
  length = to + [0, rng.below(600 * second)][rng.below(2)]
  own_level = rng.below(3)
  for level in 0..3 {
    if level > 0 { add_loading_screen(edit drawn) }
    if level == own_level {
      play_on(edit drawn, length, at => roughly(edit rng, usual + ramp(at, from, to, rise)))
    } else {
      other = rng.between(usual, 3 * usual)
      play_on(edit drawn, rng.below(300 * second), _ => roughly(edit rng, other))
    }
  }

  // A loading screen that's wholly lost looks just like a recovery, so each one's first frame
  // arrives.
  loss = [0.0, 0.1][rng.below(2)]
  arrived = drawn
    .chunks_by(frame => frame.is_loading_screen())
    .flat_map(run => { run[..1] + with_losses(run[1..], 20, loss, seed) })

  expect diagnose(Play(arrived)).slowdown is not none
}

test "of several levels' slowdowns, the greatest is given, from before it began" {
  levels = [rising_level(120, 20), rising_level(120, 60), rising_level(120, 40)]
  parts = of_levels(levels.map(level => level[..])) else panic("there's none")
  expect parts[0].typical_duration == 30_000 and parts[7].typical_duration == 90_000
  expect parts[0].first.start >= 30 * second and parts[7].first.start <= 190 * second
}

// ## Steps and recoveries

test "a rise is no slowdown if frames are under a third longer for 10 s before the level ends" {
  (ms, is_lasting) = each((30, false), (39, false), (40, true))
  var drawn = rising_level(120, 60)
  play_on(edit drawn, 10 * second, _ => ms * millisecond)
  play_on(edit drawn, each(0, 60) * second, _ => 90 * millisecond)
  expect (of_levels([drawn]) is not none) == is_lasting
}

test "a recovery during missing frames is still a recovery, but a loading screen ends the level" {
  var drawn = timed(200 * second, at => 14_000 + ramp(at, 0, 180 * second, 16_000))
  add_loading_screen(edit drawn)
  play_on(edit drawn, 200 * second, _ => 14_000)
  expect slowdown_rates(drawn) is some((first, last)) and first >= 60.0 and last <= 40.0
  expect explain(drawn.filter(frame => not frame.is_loading_screen()))[0] == "Verdict: smooth."
}

test "a sudden step is no slowdown, and nor is a heavier scene that the game recovers from" {
  stepped = timed(1_200 * second, at => if at < 240 * second { 10_000 } else { 30_000 })
  expect explain(stepped)[0] == "Verdict: smooth."
  peaked =
    timed(1_200 * second, at => 30_000 - ramp((at - 600 * second).abs(), 0, 120 * second, 20_000))
  expect explain(peaked)[0] == "Verdict: smooth."
}

test "a step and a heavier scene that passes are no slowdown, whatever is lost" (seed: u32) {
  var rng = random.new(seed)
  (usual, length) = (rng.between(30, 100) * millisecond, 1_800 * second)
  (step_at, step) = (rng.below(length), [0, rng.between(usual, 3 * usual)][rng.below(2)])

  // The scene is well clear of the step, and ends either at once or gradually.
  from = rng.below(100 * second) + if step_at < length / 2 { 1_200 * second } else { 0 }
  (peak, height) = (from + rng.between(1, 180) * second, rng.below(3 * usual))
  easing = peak + rng.below(60 * second)
  end = easing + [1, rng.between(1, 180 * second)][rng.below(2)]
  drawn = timed(length, at => {
    scene = ramp(at, from, peak, height) - ramp(at, easing, end, height)
    roughly(edit rng, usual + scene + if at < step_at { 0 } else { step })
  })

  arrived = with_losses(drawn, 50, [0.0, 0.2][rng.below(2)], seed)
  expect diagnose(Play(arrived)).slowdown is none
}
