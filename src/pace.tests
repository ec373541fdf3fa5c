import ./games {
  aimed_at, Draw, game_at_half_rate_for, game_that_falls, game_with_target, repeated, simulated,
  steady_ms, stretch, with_draws, with_ms,
}
import ./outcomes { findings, target_lines, text_of }
import ./report { explain }

// ## Under 30 frames a second

test "a steady low frame rate is slowness with no hitches" {
  expect text_of(with_ms(steady_ms(1_000, 50))) == """
    Verdict: slowness, no hitches.
    Play: 0:50.0 at 20.0 fps on average, 98.4% of it checked for hitches.
    Left out: 0 frames missing, 0 frames on loading screens.
    Slowness: 0:50.0 of play was under 30 fps, at 20.0 fps on average.
      at 0:00.0 (frame 0): 20.0 fps for 50.00 s
    """
}

test "a game is slow below 30 frames a second, but not when it's locked to 30" {
  expect slow_spells(simulated(10 * second, _ => Draw(33))).is_empty()
  drawn = with_ms(steady_ms(200, 35))
  expect slow_spells(drawn) == [Spell { first: drawn[0], frame_count: 200, time: 7 * second }]
}

test "a game that misses every other refresh at 30 frames a second is slow" {
  drawn = with_ms(List.filled_by(200, i => if i % 2 == 0 { 33 } else { 50 }))
  expect slow_spells(drawn).map(spell => spell.frame_count) == [200]
}

test "each slow spell is found, and a stray long frame isn't one" {
  drawn =
    with_ms(steady_ms(40, 50) + [900] + steady_ms(59, 16) + steady_ms(20, 100) + steady_ms(30, 16))
  expect slow_spells(drawn) == [
    Spell { first: drawn[0], frame_count: 40, time: 2 * second },
    Spell { first: drawn[100], frame_count: 20, time: 2 * second },
  ]
}

test "the frames after the last whole block are counted once" {
  drawn = with_ms(steady_ms(each(20..=60), 50))
  expect slow_spells(drawn)
    == [Spell { first: drawn[0], frame_count: drawn.size, time: drawn.size * 50 * millisecond }]
}

test "a game that ends in a crawl isn't called smooth" {
  drawn = with_ms(steady_ms(4_000 + each(0..20), 16) + steady_ms(19, 1_000))
  expect explain(drawn)[0] == "Verdict: slowness, no hitches."
}

test "a game that's too slow to have drawn 20 frames isn't called smooth" {
  expect explain(with_ms(steady_ms(19, 4_000)))[0] == "Verdict: slowness, no hitches."
}

// ## Below target

// The first frame and the size of each spell, for a target of 20 ms.
fn below_target(draws: [Draw]) -> List<(Int, Int)> {
  spells = spells_below_target(with_draws(aimed_at(20, draws)))
  spells.map(spell => (Int(spell.first.number), spell.frame_count))
}

test "a block is below target with three late frames, or with half that aren't on time" {
  (count, ms) = each((3, 35), (10, 25), (10, 34))
  expect below_target(repeated(5, stretch(count, ms) + stretch(20 - count, 24))) == [(0, 100)]
  expect below_target(repeated(5, stretch(count - 1, ms) + stretch(21 - count, 24))).is_empty()
}

test "a frame without a target isn't below it" {
  aimed = each(9, 10)
  drawn = with_draws(repeated(5, aimed_at(20, stretch(aimed, 30)) + stretch(20 - aimed, 90)))
  expect spells_below_target(drawn).is_empty() == (aimed == 9)
}

test "each spell below target has to take a second" {
  (brief, calm) = (stretch(39, 25) + stretch(1, 24), stretch(20, 20))
  expect below_target(brief + calm + stretch(40, 25) + calm + brief) == [(60, 40)]
}

test "the last 20 frames are a block that can be below target" {
  expect below_target(stretch(40, 20) + stretch(3, 400)) == [(23, 20)]
  expect below_target(stretch(47, 30)) == [(0, 47)]
}

test "a late frame among frames that aren't on time is slowness, and no hitch" {
  drawn = game_with_target(20_000, [(1_000, 24_001), (1, 40_000), (1_000, 24_001)])
  expect findings(explain(drawn)) == [
    "Verdict: slowness, no hitches.",
    "Slowness: 0:48.0 of play was below its target, at 41.7 fps on average.",
  ]
}

test "late frames that go on past a stall's limit are slowness, and no hitch" {
  lines = explain(game_at_half_rate_for(401))
  expect lines[0] == "Verdict: slowness, no hitches."
  expect lines.last_items(2) == [
    "Slowness: 0:08.0 of play was below its target, at 50.0 fps on average.",
    "  at 0:10.0 (frame 1000): 50.0 fps for 8.00 s",
  ]
}

fn game_that_aims_higher_for(count: Int) -> List<Frame> {
  calm = aimed_at(20, stretch(1_000, 20))
  with_draws(calm + aimed_at(10, stretch(count, 20)) + calm)
}

test "steady frames that miss a higher target are late, or slow if that lasts, and never a hitch" {
  expect explain(game_that_aims_higher_for(40))[0] == "Verdict: no hitches, 40 late frames."
  expect target_lines(game_that_aims_higher_for(40)) == [
    "Target: 50.0 fps for 0:40.0 of play, at 50.0 fps on average, with 0 late frames.",
    "Target: 100.0 fps for 0:00.8 of play, at 50.0 fps on average, with 40 late frames.",
  ]

  expect findings(explain(game_that_aims_higher_for(100))) == [
    "Verdict: slowness, no hitches.",
    "Slowness: 0:02.0 of play was below its target, at 50.0 fps on average.",
  ]
}

test "a game that falls far below its target is slow, and so is one that misses every third frame" {
  expect findings(explain(game_that_falls())) == [
    "Verdict: slowness, no hitches.",
    "Slowness: 2:20.0 of play was below its target, at 35.7 fps on average.",
  ]

  uneven = with_draws(aimed_at(10, repeated(3_000, stretch(2, 10) + stretch(1, 20))))
  expect findings(explain(uneven)) == [
    "Verdict: slowness, no hitches.",
    "Slowness: 2:00.0 of play was below its target, at 75.0 fps on average.",
  ]
}

test "play under 30 frames a second is slow whatever its target, and may be below that too" {
  target = each(50, 20)
  lines = explain(with_draws(aimed_at(target, stretch(2_000, 50))))
  spell = "  at 0:00.0 (frame 0): 20.0 fps for 100.00 s"
  under = "Slowness: 1:40.0 of play was under 30 fps, at 20.0 fps on average.\n{spell}"
  below = "Slowness: 1:40.0 of play was below its target, at 20.0 fps on average.\n{spell}"
  details = if target == 50 { under } else { "{under}\n{below}" }
  expect lines[0] == "Verdict: slowness, no hitches."
  expect lines.join("\n").ends_with(" on loading screens.\n{details}")
}
