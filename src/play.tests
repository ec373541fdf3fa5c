import random
import ./frames { Activity, second }
import ./games { Draw, freezing_game, simulated, steady_ms, stretch, with_draws, with_ms }
import ./outcomes { findings, spans }
import ./report { explain }

test "a loading screen has no hitches, and isn't compared with the play around it" {
  var drawn =
    with_ms(steady_ms(20, 1) + [900] + steady_ms(20, 1) + steady_ms(3, 30) + steady_ms(20, 1))
  for edit frame in drawn {
    if frame.duration != 30_000 { frame.markers = frames.loading_screen_bit }
  }

  expect spans(drawn).is_empty()
}

test "a freeze that's part of a loading screen is nothing" {
  lines = explain(freezing_game(Activity.saving.bit | frames.loading_screen_bit))
  expect findings(lines) == ["Verdict: smooth."]
}

test "a smooth game is called smooth, however long its loading screens are" (seed: u32) {
  var rng = random.new(seed), draws = List<Draw>()
  for _ in 0..10 {
    for _ in 0..rng.between(1, 40) {
      draws.push(Draw([1, 16, 90, 5_000][rng.below(4)], u8(8 + rng.below(8))))
    }

    draws.append(stretch(100, 16))
  }

  expect findings(explain(with_draws(draws))) == ["Verdict: smooth."]
}

// It saves in time with its hitches, has others at random, and gets gradually slower. A loading
// screen comes every 20 s, and lasts for up to this many frames.
fn game_with_loading_screens(edit rng: random.Rng, max_screen: Int) -> List<Frame> {
  var next_save = 3 * second, next_screen = 0, screen_left = 0
  simulated(80 * second, at => {
    if at >= next_screen {
      next_screen += 20 * second
      screen_left = rng.between(1, max_screen)
    }

    if screen_left > 0 {
      screen_left -= 1
      return Draw(30, frames.loading_screen_bit)
    }

    if at >= next_save {
      next_save += 7 * second
      return Draw(200, Activity.saving.bit)
    }

    Draw(if rng.below(300) == 0 { 150 } else { 24 + at / (4 * second) })
  })
}

// Gives each loading screen other frames and markers in the same time. One frame takes nearly all
// of what the others leave.
fn with_other_screens(edit rng: random.Rng, drawn: [Frame]) -> List<Frame> {
  var changed = List<Frame>()
  for run in drawn.chunks_by(frame => frame.is_loading_screen()) {
    if not run[0].is_loading_screen() {
      changed.extend(run)
      continue
    }

    var durations = run.map(frame => rng.between(1, [1_000, Int(frame.duration)][rng.below(2)]))
    spare = run.sum(frame => frame.duration) - durations.sum()
    durations[rng.below(run.size)] += spare
    var start: Int = run[0].start
    for at, duration in durations {
      changed.push(Frame { ..run[at], start, duration, markers: u8(8 + rng.below(8)) })
      start += duration
    }
  }

  changed
}

test "whatever happens on the loading screens, the report is the same" (seed: u32) {
  var rng = random.new(seed)
  drawn = game_with_loading_screens(edit rng, [3, 100][rng.below(2)])
  lines = explain(drawn)
  for kind in ["Likely cause: saving", "Rhythm: ", "Slowness: ", "Gradual slowdown: "] {
    expect lines.any(line => line.starts_with(kind))
  }

  expect explain(with_other_screens(edit rng, drawn)) == lines
  unsent = explain(drawn.filter(frame => not frame.is_loading_screen()))
  expect unsent[..2] == lines[..2] and unsent[3..] == lines[3..]
}
