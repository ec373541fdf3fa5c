import random
import ./frames { millisecond, second }
import ./games {
  Draw, Event, repeated, simulated, steady_ms, stretch, timer, with_draws, with_events, with_losses,
  with_ms,
}
import ./outcomes { findings, named_causes, periods }
import ./report { explain }

test "a smooth game has no findings, however many datagrams are lost" {
  sent = simulated(90 * second, _ => Draw(16))
  diagnosis = diagnose(Play(with_losses(sent, each(1, 10, 200), each(0.1, 0.5, 0.9, 1.0), 1)))
  expect diagnosis.hitches.is_empty() and diagnosis.slow_spells.is_empty()
  expect diagnosis.slowdown is none
}

test "a slow game can have hitches too" {
  drawn = with_ms(steady_ms(100, 50) + [400] + steady_ms(100, 50))
  diagnosis = diagnose(Play(drawn))
  expect diagnosis.hitches.size == 1 and diagnosis.unexplained == diagnosis.hitches
  expect diagnosis.slow_spells.map(spell => spell.time) == [10 * second]
}

// It saves every 30 seconds, and has other hitches at random.
fn autosaving_game(frames_per_other_hitch: Int) -> List<Frame> {
  var rng = random.new(1), next_save = 15 * second
  simulated(600 * second, at => {
    if at >= next_save {
      next_save += 30 * second
      return Draw(150, Activity.saving.bit)
    }

    Draw(if rng.below(frames_per_other_hitch) == 0 { 60 } else { 16 })
  })
}

test "an autosave and its rhythm are found, over a bad connection or among many other hitches" {
  (frames_per_other_hitch, loss) = each((2_000, 0.0), (2_000, 0.15), (20, 0.0))
  diagnosis = diagnose(Play(with_losses(autosaving_game(frames_per_other_hitch), 120, loss, 1)))
  expect named_causes(diagnosis) == [:saving]
  expect diagnosis.rhythms.map(rhythm => (rhythm.period + second / 2) / second) == [30]
  expect not diagnosis.unexplained.any(hitch => hitch.is_during(:saving))
  expect diagnosis.slow_spells.is_empty() and diagnosis.slowdown is none
}

test "the pieces of judder that losses cut up are unexplained, unless they have a cause" {
  markers = each(0, Activity.saving.bit)
  judder = repeated(600, stretch(1, 8, markers) + stretch(1, 42, markers))
  spells = each(1, 3)
  sent = with_draws(repeated(spells, stretch(12_060, 16) + judder + stretch(60, 16)))
  diagnosis = diagnose(Play(sent.filter(frame => frame.number % 120 >= 20)))
  expect diagnosis.hitches.size == 11 * spells and diagnosis.rhythms.is_empty()

  // One spell is an anecdote, in however many pieces.
  expect diagnosis.unexplained == if markers == 0 or spells == 1 { diagnosis.hitches } else { [] }
}

// It has loading hitches in the first 2 s of every 10, and shader hitches at random.
fn game_with_two_causes(seed: Int) -> List<Frame> {
  var x = seed, draws = List<Draw>(), at = 0
  while at < 1_800 * second {
    x = x * 48_271 % 2_147_483_647
    draw = if at % (10 * second) < 2 * second and x % 100 == 0 {
      Draw(80, Activity.loading.bit)
    } else if x % 200 == 1 {
      Draw(80, Activity.graphics.bit)
    } else {
      Draw(20)
    }

    draws.push(draw)
    at += draw.duration
  }

  with_draws(draws)
}

test "a cause in bursts and another at random are both reported, with the bursts' rhythm" {
  (seed, count, shaders, loads) = each((1, 571, 424, 159), (2, 577, 425, 162), (3, 596, 438, 168))
  lines = findings(explain(game_with_two_causes(seed)))
  expect lines[0].starts_with("Verdict: {count} hitches ")
  expect lines[1].starts_with("Likely cause: graphics preparation, in {shaders} of {count} ")
  expect lines[2].starts_with("Likely cause: loading, in {loads} of {count} ")
  expect periods(lines) is [period] and 9.5 <= period <= 10.5
}

// Four minutes of them, at random, in bursts or on a timer.
fn any_events(edit rng: random.Rng, markers: frames.Markers) -> List<Event> {
  period_ms = rng.between(3_000, 8_000)
  beats = timer(rng.below(period_ms) * millisecond, period_ms * millisecond, 240 * second, markers)
  match rng.below(3) {
    0 => List.filled_by(rng.between(30, 240), _ => Event { time: rng.below(240 * second), markers })
    1 => beats.flat_map(beat => List.filled_by(rng.below(4), _ => {
      Event { ..beat, time: beat.time + rng.below(period_ms * millisecond / 5) }
    }))
    else => beats
  }
}

test "any mix of causes gets a report that names them all, whatever their rhythms" (seed: u32) {
  var rng = random.new(seed)
  events = Activity.all.flat_map(activity => any_events(edit rng, activity.bit))
  sent = with_events(240 * second, events, 25 * millisecond)
  lines = explain(with_losses(sent, 60, [0.0, 0.05][rng.below(2)], seed))
  expect lines.count(line => line.starts_with("Likely cause: ")) == 3
}
