import random
import ./frames { millisecond, second }
import ./games { Draw, simulated, steady_ms, with_losses, with_ms }
import ./outcomes { named_causes }

// It saves every 30 seconds, and has other hitches at random.
fn autosaving_game(frames_per_other_hitch: Int) -> List<Frame> {
  var rng = random.new(1), next_save = 15 * second
  simulated(600 * second, at => {
    if at >= next_save {
      next_save += 30 * second
      return Draw(150, Activity.saving.bit)
    }

    Draw(if rng.below(frames_per_other_hitch) == 0 { 60 } else { 16 })
  })
}

test "an autosave and its rhythm are found, over a bad connection or among many other hitches" {
  (frames_per_other_hitch, loss) = each((2_000, 0.0), (2_000, 0.15), (20, 0.0))
  diagnosis = diagnose(Play(with_losses(autosaving_game(frames_per_other_hitch), 120, loss, 1)))
  expect named_causes(diagnosis) == [:saving]
  expect diagnosis.rhythms.map(rhythm => (rhythm.period + second / 2) / second) == [30]
  expect not diagnosis.unexplained.any(hitch => hitch.is_during(:saving))
  expect diagnosis.slow_spells.is_empty() and diagnosis.slowdown is none
}

test "a smooth game has no findings, however many datagrams are lost" {
  sent = simulated(90 * second, _ => Draw(16))
  diagnosis = diagnose(Play(with_losses(sent, each(1, 10, 200), each(0.1, 0.5, 0.9, 1.0), 1)))
  expect diagnosis.hitches.is_empty() and diagnosis.slow_spells.is_empty()
  expect diagnosis.slowdown is none
}

test "a slow game can have hitches too" {
  drawn = games.with_ms(games.steady_ms(100, 50) + [400] + games.steady_ms(100, 50))
  diagnosis = diagnose(Play(drawn))
  expect diagnosis.hitches.size == 1 and diagnosis.unexplained == diagnosis.hitches
  expect diagnosis.slow_spells.map(spell => spell.time) == [10 * second]
}

test "the pieces of judder that losses cut up are unexplained, unless they have a cause" {
  markers = each(0, Activity.saving.bit)
  judder = games.repeated(600, games.stretch(1, 8, markers) + games.stretch(1, 42, markers))
  spells = each(1, 3)
  sent = games.with_draws(
    games.repeated(spells, games.stretch(12_060, 16) + judder + games.stretch(60, 16))
  )
  diagnosis = diagnose(Play(sent.filter(frame => frame.number % 120 >= 20)))
  expect diagnosis.hitches.size == 11 * spells and diagnosis.rhythms.is_empty()

  // One spell is an anecdote, in however many pieces.
  expect diagnosis.unexplained == if markers == 0 or spells == 1 { diagnosis.hitches } else { [] }
}

// The frame times that a game can keep up without being slow.
type PlayMs = Int where 1 <= it <= 33

// Returns frames that are each much longer than both kinds of play, by a little or by a lot.
fn uneven_drop(edit rng: random.Rng, before: PlayMs, after: PlayMs, count: Int) -> List<Int> {
  slower = max(before, after)
  shortest = max((5 * slower).ceil_div(2), slower + 10) * [1, 1, 2, 20][rng.below(4)]
  spread = [0, 3, 2 * shortest][rng.below(3)]
  List.filled_by(count, _ => shortest + rng.below(spread + 1))
}

test "any stall of up to 3 s or 20 frames is one whole hitch, and isn't smooth play" (
  before: PlayMs,
  after: PlayMs,
  seed: u32,
) {
  var rng = random.new(seed)
  for _ in 0..10 {
    var stall = uneven_drop(edit rng, before, after, rng.between(1, [20, 300][rng.below(2)]))
    while stall.size > 20 and stall.sum() > 3_000 { stall.truncate(stall.size - 1) }
    lead = rng.between(8, 60)
    play = Play(with_ms(steady_ms(lead, before) + stall + steady_ms(rng.between(8, 60), after)))
    diagnosis = diagnose(play)
    expect diagnosis.hitches.map(hitch => (hitch.first, hitch.last))
      == [(lead, lead + stall.size - 1)]
    expect diagnosis.hitches[0].usual_duration(play) == min(before, after) * millisecond
    expect diagnosis.slow_spells.is_empty()
  }
}

test "stalls that come close together are each found whole" (usual: PlayMs, seed: u32) {
  var rng = random.new(seed)
  for _ in 0..10 {
    var durations = steady_ms(8, usual), stalled = List<Int>()
    for _ in 0..rng.between(2, 3) {
      for duration in uneven_drop(edit rng, usual, usual, rng.between(1, 20)) {
        stalled.push(durations.size)
        durations.push(duration)
      }

      durations.append(steady_ms(rng.between(1, 10), usual))
    }

    play = Play(with_ms(durations + steady_ms(7, usual)))
    found = diagnose(play).hitches
    expect stalled.all(at => found.any(hitch => hitch.first <= at <= hitch.last))
    expect found.sum(hitch => hitch.long_frames) == stalled.size
    expect found.all(hitch => hitch.usual_duration(play) == usual * millisecond)
  }
}

test "any drop of 10 s and 100 frames is no hitch, whichever of its frames are lost" (
  before: PlayMs,
  after: PlayMs,
  seed: u32,
) {
  var rng = random.new(seed)
  shortest = uneven_drop(edit rng, before, after, 1)[0]
  count = max(10_000.ceil_div(shortest), 100)
  drop = List.filled_by(count, _ => shortest + rng.below(shortest / 5))
  sent = with_ms(steady_ms(30, before) + drop + steady_ms(30, after))
  expect diagnose(Play(sent)).hitches.is_empty()
  for _ in 0..10 {
    from = rng.below(sent.size)
    to = rng.between(from, sent.size)
    expect diagnose(Play(sent[..from] + sent[to..])).hitches.is_empty()
    expect diagnose(Play(with_losses(sent, rng.between(1, 30), 0.3, from))).hitches.is_empty()
  }
}
