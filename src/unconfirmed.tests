import random
import ./frames { Activity, millisecond }
import ./games {
  aimed_at, freezing_game, interrupted, loading_screen, steady_ms, stretch, with_draws, with_losses,
  with_ms,
}
import ./outcomes { findings, text_of, unconfirmed_line }
import ./report { explain }
import ./stall_models {
  model_is_late, model_is_on_time, model_unconfirmed, uneven_game, uneven_game_with_targets,
}

// ## What counts as an unconfirmed stall

test "a freeze just before each loading screen is unconfirmed, and has no cause or rhythm" {
  lines = explain(freezing_game(Activity.saving.bit))
  expect lines[0] == "Verdict: no hitches, 5 unconfirmed stalls."
  expect lines[3..] == [
    unconfirmed_line("5 stalls (25.00 s in all)"),
    "  at 0:32.0 (frame 2000): 5000.0 ms among frames of 16.0 ms, during saving",
    "  at 1:14.0 (frame 4051): 5000.0 ms among frames of 16.0 ms, during saving",
    "  at 1:56.0 (frame 6102): 5000.0 ms among frames of 16.0 ms, during saving",
  ]
}

test "a long frame after a loading screen is unconfirmed, until 8 frames lie between them" {
  between = each(0, 3, 7, 8)
  lead_in = loading_screen() + stretch(between, 16) + stretch(1, 400, Activity.graphics.bit)
  lines = findings(explain(interrupted(1, stretch(2_000, 16), lead_in)))
  if between < 8 {
    expect lines
      == ["Verdict: no hitches, 1 unconfirmed stall.", unconfirmed_line("1 stall (0.40 s in all)")]
  } else {
    expect lines[0] == "Verdict: 1 hitch (0.40 s in all)."
    expect not lines.any(line => line.starts_with("Unconfirmed"))
  }
}

test "a freeze at either end of a session is unconfirmed" {
  drawn =
    with_ms(each(steady_ms(2_000, 16) + [30_000], steady_ms(1, 30_000) + steady_ms(2_000, 16)))
  expect findings(explain(drawn))
    == ["Verdict: no hitches, 1 unconfirmed stall.", unconfirmed_line("1 stall (30.00 s in all)")]
}

test "a stall that lost a frame is two unconfirmed ones, until that frame arrives" {
  drawn = interrupted(1, stretch(2_000, 7), stretch(100, 30, Activity.saving.bit))
  lines = explain(drawn.filter(frame => frame.number != 2_050))
  expect lines[0] == "Verdict: no hitches, 2 unconfirmed stalls."
  expect lines[3..] == [
    unconfirmed_line("2 stalls (2.97 s in all)"),
    "  at 0:14.0 (frame 2000): 30.0 ms among frames of 7.0 ms, the worst of 50 in 1.50 s, during saving",
    "  at 0:15.5 (frame 2051): 30.0 ms among frames of 7.0 ms, the worst of 49 in 1.47 s, during saving",
  ]

  expect explain(drawn)[0] == "Verdict: 1 hitch (3.00 s in all)."
  expect not text_of(drawn).contains("Unconfirmed")
}

test "any stall that's cut off on one side is shown, and compared with the other" (seed: u32) {
  var rng = random.new(seed)
  for _ in 0..10 {
    (usual, count) = (rng.between(4, 33), rng.between(1, [3, 80][rng.below(2)]))
    long = 3 * usual + rng.between(10, [20, 5_000][rng.below(2)])
    var draws = stretch(11_000 / usual, usual) + stretch(count, long) + stretch(rng.below(8), usual)
    if rng.chance(0.7) {
      draws.append(loading_screen() + stretch(100, rng.between(4, 33)))
    }

    if rng.chance(0.5) { draws.reverse() }
    is_screen_lost = rng.chance(0.5)
    lines =
      explain(with_draws(draws).filter(frame => not (is_screen_lost and frame.is_loading_screen())))
    expect lines[0] != "Verdict: smooth."
    seconds = (F64(count * long) / 1_000.0).to_fixed(2)
    expect lines[3] == unconfirmed_line("1 stall ({seconds} s in all)")
    expect lines[4].contains(": {long}.0 ms among frames of {usual}.0 ms")
  }
}

test "the search for unconfirmed stalls agrees with a slow model" (seed: u32) {
  var rng = random.new(seed)
  for sent in [uneven_game(edit rng), uneven_game_with_targets(edit rng)] {
    play = Play(with_losses(sent, rng.between(1, 9), [0.0, 0.1, 0.3][rng.below(3)], seed))
    found = find(play, hitches.find(play))
    expect found.map(
      stall => (Int(play.frames[stall.first].number), Int(play.frames[stall.last].number))
    ) == model_unconfirmed(play, sent.size)
    for stall in found {
      usual = stall.usual_duration(play)
      is_late_among_on_time = stall.frames(play).any(model_is_late)
        and play.frames.any(frame => model_is_on_time(frame) and frame.duration == usual)
      expect 2 * stall.worst(play).duration >= 5 * usual or is_late_among_on_time
    }
  }
}

// ## What doesn't

// How many frames each unconfirmed stall has.
fn sizes(durations: [Int]) -> List<Int> {
  play = Play(with_ms(durations))
  find(play, hitches.find(play)).map(stall => stall.frames(play).size)
}

test "an unconfirmed stall's limit is measured to its own end" {
  (count, ms, expected) = each((160, 50, 160), (167, 50, 160), (80, 400, 80), (87, 400, 80))
  durations = steady_ms(20, 16) + steady_ms(count, ms)
  expect sizes(durations) == [expected] and sizes(durations.reversed()) == [expected]
}

test "a drop that goes on for 8 frames past the limit is no unconfirmed stall" {
  durations = steady_ms(20, 16) + each(steady_ms(168, 50), steady_ms(88, 400))
  expect sizes(durations).is_empty() and sizes(durations.reversed()).is_empty()
}

test "an unconfirmed stall stops short of a hitch" {
  expect sizes(steady_ms(20, 16) + steady_ms(10, 50) + [400] + steady_ms(10, 50)).is_empty()
  expect sizes(steady_ms(20, 16) + steady_ms(10, 50) + [400] + steady_ms(7, 50)) == [18]
}

test "slow play is no stall, at the end of a session or beside missing frames" {
  drawn = each(
    with_ms(steady_ms(1_000, 16) + steady_ms(200, 50)),
    with_ms(steady_ms(2_000, 50)).filter(frame => not (500 <= frame.number <= 529)),
  )
  expect explain(drawn)[0] == "Verdict: slowness, no hitches."
  expect not text_of(drawn).contains("Unconfirmed")
}

test "play that keeps to its target is no unconfirmed stall, at either end of a session" {
  played = aimed_at(16, stretch(300, 16))
  expect findings(explain(with_draws(played + stretch(600, 3) + played))) == ["Verdict: smooth."]
}
