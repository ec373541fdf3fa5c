import random
import ./diagnosis { diagnose }
import ./frames { millisecond }
import ./games { steady_ms, with_ms }

// Whether the start of a hitch at frame 100 is seen, among frames of 10 ms.
fn has_start_without(from: Int, to: Int) -> Bool {
  drawn = with_ms(steady_ms(100, 10) + [50] + steady_ms(20, 10))
  play = Play(drawn[..from] + drawn[to..])
  with_seen_start(play, hitches.find(play)).size == 1
}

test "a start needs over 100 ms of calm before it, or over 200 ms with only short gaps" {
  expect has_start_without(20, 89) and not has_start_without(20, 90)
  expect has_start_without(0, 89) and not has_start_without(0, 90)
  expect has_start_without(80, 90) and not has_start_without(79, 90)
  expect has_start_without(11, 11) and not has_start_without(10, 92)
}

// It has spells of judder, either at random or on a timer of about 3 s.
fn juddering_game(edit rng: random.Rng) -> List<Frame> {
  (quick, spacing, is_on_timer) = (rng.between(5, 16), rng.between(1, 5), rng.chance(0.5))
  var durations = List<Int>()
  for _ in 0..60 {
    spell =
      List.filled(rng.between(2, 15), steady_ms(spacing, quick) + [50]).flat_map(run => copy run)
    calm_ms = if is_on_timer { 3_000 - spell.sum() } else { rng.between(300, 3_000) }
    durations.append(steady_ms(calm_ms / quick, quick) + spell)
  }

  with_ms(durations + steady_ms(8, quick))
}

test "whatever dropouts hide, a rhythm's hitches start when the game's did" (seed: u32) {
  var rng = random.new(seed)
  sent = juddering_game(edit rng)
  starts = Set.of(diagnose(Play(sent)).hitches.map(hitch => hitch.start))
  for _ in 0..4 {
    period = rng.between(1_000, 5_000) * millisecond
    dropout = rng.between(200 * millisecond, period * 2 / 3)
    diagnosis = diagnose(Play(sent.filter(frame => frame.start % period >= dropout)))
    expect diagnosis.rhythms.all(rhythm => rhythm.hitches.all(hitch => starts.has(hitch.start)))
  }
}

test "frames are watched if the whole of such a stall would have arrived, with play around it" {
  drawn = with_ms(steady_ms(20, 10) + steady_ms(30, 50) + steady_ms(150, 10))
  play = Play(drawn[..100] + drawn[101..])
  found = hitches.find(play)
  expect watched_frames(play, found, found) == drawn[11..20] + drawn[50..55] + drawn[117..163]
}
