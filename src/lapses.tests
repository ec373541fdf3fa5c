import ./games {
  aimed_at, game_at_half_rate_for, game_with_one_late_frame, game_with_target, missed_refreshes,
  with_draws,
}
import ./outcomes { findings }
import ./report { explain }

test "a late frame takes 1.75 times its target and 5 ms more, among frames of up to 1.2 times" {
  (target, count, usual, odd, expected) = each(
    (20_000, 1_000, 20_000, 35_000, "1 hitch "),
    (20_000, 1_000, 20_000, 34_999, "smooth."),
    (20_000, 1_000, 24_000, 40_000, "1 hitch (0.04 s in all)."),
    (4_000, 3_000, 4_000, 9_000, "1 hitch (0.01 s in all)."),
    (4_000, 3_000, 4_000, 8_999, "smooth."),
  )
  drawn = game_with_target(u32(target), [(count, usual), (1, odd), (count, usual)])
  expect explain(drawn)[0].starts_with("Verdict: {expected}")
}

test "a missed refresh is a hitch with a cause and a rhythm, if the game has a target" {
  lines = explain(with_draws(aimed_at(20, missed_refreshes())))
  expect findings(lines) == [
    "Verdict: 300 hitches (12.00 s in all).",
    "Likely cause: graphics preparation, in 300 of 300 hitches (100.0%) and 0.0% of smooth play.",
    "Rhythm: 300 hitches, about every 1.00 s, 300 of them during graphics preparation.",
  ]

  moments = lines.filter(line => line.starts_with("  at "))
  expect moments.size == 6
  expect moments.all(line => line.contains(": 40.0 ms among frames of 20.0 ms"))
  expect findings(explain(with_draws(missed_refreshes()))) == ["Verdict: smooth."]
}

test "late frames that last for up to a stall's limit are one hitch" {
  expect explain(game_at_half_rate_for(400))[0] == "Verdict: 1 hitch (8.00 s in all)."
  (count, expected) = each((80, "1 hitch (32.00 s in all), slowness"), (81, "slowness, no hitches"))
  drawn = game_with_target(200_000, [(20, 200_000), (count, 400_000), (20, 200_000)])
  expect explain(drawn)[0] == "Verdict: {expected}."
}

test "a late frame is a hitch if 8 frames lie between it and a gap" {
  lost = each(991, 1_009)
  arrived = game_with_one_late_frame().filter(frame => frame.number != lost)
  expect explain(arrived)[0] == "Verdict: 1 hitch (0.04 s in all)."
}

test "a late frame near a gap or another target is no hitch, but the game isn't called smooth" {
  var drawn = game_with_one_late_frame()
  near = each(992, 1_008)
  match each(0..4) {
    0 => _ = drawn.remove(near)
    1 => drawn[near].markers = frames.loading_screen_bit
    2 => drawn[near].target = 21_000
    else => drawn[near].target = none
  }

  expect findings(explain(drawn)) == ["Verdict: no hitches, 1 late frame."]
}
