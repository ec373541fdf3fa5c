import ./frames { Activity }
import ./games {
  aimed_at, Draw, game_with_target, interrupted, repeated, steady_ms, stretch, with_draws, with_ms,
}
import ./outcomes { findings, text_of }
import ./report { explain }

test "a save is reported at its whole length, and compared with the play around it" {
  (count, total) = each((12, "8.64"), (16, "11.52"), (30, "21.60"))
  lines = explain(interrupted(9, stretch(1_800, 16), stretch(count, 80, Activity.saving.bit)))
  expect lines[0] == "Verdict: 9 hitches ({total} s in all)."
  expect lines[3] == "Likely cause: saving, in 9 of 9 hitches (100.0%) and 0.0% of smooth play."
  moments = lines.filter(line => line.starts_with("  at "))
  expect moments.size == 6
  expect moments.all(line => line.contains(": 80.0 ms among frames of 16.0 ms"))
}

test "what's found of a stall that lost frames is compared with the play around it" {
  drawn = with_ms(steady_ms(20, 16) + steady_ms(16, 80) + steady_ms(20, 16))
  lines = explain(drawn.filter(frame => frame.number != 26 and frame.number != 29))
  expect lines[4]
    == "  at 0:00.8 (frame 27): 80.0 ms among frames of 16.0 ms, the worst of 2 in 0.16 s"
}

test "an uneven save is one hitch, compared with the on-time frames around it" {
  save = repeated(8, [40, 120, 30, 60].map(ms => Draw(ms, Activity.saving.bit)))
  lines = explain(interrupted(10, aimed_at(20, stretch(1_400, 20)), aimed_at(20, save)))
  expect findings(lines) == [
    "Verdict: 10 hitches (20.00 s in all).",
    "Likely cause: saving, in 10 of 10 hitches (100.0%) and 0.0% of smooth play.",
    "Rhythm: 10 hitches, about every 30.00 s, 10 of them during saving.",
  ]

  expect lines.count(line => line.contains("120.0 ms among frames of 20.0 ms, the worst of 24"))
    == 6
}

test "a late frame is compared with on-time ones, past those that are a little over their target" {
  calm = (1_000, 20_000)
  over = (10, 30_000)
  drawn = game_with_target(20_000, [calm, over, (1, 40_000), over, calm])
  expect text_of(drawn).contains("(frame 1010): 40.0 ms among frames of 20.0 ms")
}

test "on-time frames count as much shorter than late ones in an unconfirmed stall's moment too" {
  draws = stretch(1_000, 16) + stretch(7, 24) + stretch(1, 45)
  expect text_of(with_draws(draws)).ends_with(": 45.0 ms among frames of 16.0 ms")
  expect text_of(with_draws(aimed_at(20, draws))).ends_with(": 45.0 ms among frames of 24.0 ms")
}
