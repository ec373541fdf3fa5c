import random
import ./frames { second }
import ./games { Draw, simulated, with_losses }
import ./outcomes { named_causes }

// It saves every 30 seconds, and has other hitches at random.
fn autosaving_game(frames_per_other_hitch: Int) -> List<Frame> {
  var rng = random.new(1), next_save = 15 * second
  simulated(600 * second, at => {
    if at >= next_save {
      next_save += 30 * second
      return Draw(150, Activity.saving.bit)
    }

    Draw(if rng.below(frames_per_other_hitch) == 0 { 60 } else { 16 })
  })
}

test "an autosave and its rhythm are found, over a bad connection or among many other hitches" {
  (frames_per_other_hitch, loss) = each((2_000, 0.0), (2_000, 0.15), (20, 0.0))
  diagnosis = diagnose(Play(with_losses(autosaving_game(frames_per_other_hitch), 120, loss, 1)))
  expect named_causes(diagnosis) == [:saving]
  expect diagnosis.rhythms.map(rhythm => (rhythm.period + second / 2) / second) == [30]
  expect not diagnosis.unexplained.any(hitch => hitch.is_during(:saving))
  expect diagnosis.slow_spells.is_empty() and diagnosis.slowdown is none
}

test "a smooth game has no findings, however many datagrams are lost" {
  sent = simulated(90 * second, _ => Draw(16))
  diagnosis = diagnose(Play(with_losses(sent, each(1, 10, 200), each(0.1, 0.5, 0.9, 1.0), 1)))
  expect diagnosis.hitches.is_empty() and diagnosis.slow_spells.is_empty()
  expect diagnosis.slowdown is none
}

test "a slow game can have hitches too" {
  drawn = games.with_ms(games.steady_ms(100, 50) + [400] + games.steady_ms(100, 50))
  diagnosis = diagnose(Play(drawn))
  expect diagnosis.hitches.size == 1 and diagnosis.unexplained == diagnosis.hitches
  expect diagnosis.slow_spells.map(spell => spell.time) == [10 * second]
}

test "the pieces of judder that losses cut up are unexplained, unless they have a cause" {
  markers = each(0, Activity.saving.bit)
  judder = games.repeated(600, games.stretch(1, 8, markers) + games.stretch(1, 42, markers))
  spells = each(1, 3)
  sent = games.with_draws(
    games.repeated(spells, games.stretch(12_060, 16) + judder + games.stretch(60, 16))
  )
  diagnosis = diagnose(Play(sent.filter(frame => frame.number % 120 >= 20)))
  expect diagnosis.hitches.size == 11 * spells and diagnosis.rhythms.is_empty()

  // One spell is an anecdote, in however many pieces.
  expect diagnosis.unexplained == if markers == 0 or spells == 1 { diagnosis.hitches } else { [] }
}
