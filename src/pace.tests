import ./games { aimed_at, Draw, repeated, simulated, steady_ms, stretch, with_draws, with_ms }

test "a game is slow below 30 frames a second, but not when it's locked to 30" {
  expect slow_spells(simulated(10 * second, _ => Draw(33))).is_empty()
  drawn = with_ms(steady_ms(200, 35))
  expect slow_spells(drawn) == [Spell { first: drawn[0], frame_count: 200, time: 7 * second }]
}

test "a game that misses every other refresh at 30 frames a second is slow" {
  drawn = with_ms(List.filled_by(200, i => if i % 2 == 0 { 33 } else { 50 }))
  expect slow_spells(drawn).map(spell => spell.frame_count) == [200]
}

test "each slow spell is found, and a stray long frame isn't one" {
  drawn =
    with_ms(steady_ms(40, 50) + [900] + steady_ms(59, 16) + steady_ms(20, 100) + steady_ms(30, 16))
  expect slow_spells(drawn) == [
    Spell { first: drawn[0], frame_count: 40, time: 2 * second },
    Spell { first: drawn[100], frame_count: 20, time: 2 * second },
  ]
}

test "the frames after the last whole block are counted once" {
  drawn = with_ms(steady_ms(each(20..=60), 50))
  expect slow_spells(drawn)
    == [Spell { first: drawn[0], frame_count: drawn.size, time: drawn.size * 50 * millisecond }]
}

// The first frame and the size of each spell, for a target of 20 ms.
fn below_target(draws: [Draw]) -> List<(Int, Int)> {
  spells = spells_below_target(with_draws(aimed_at(20, draws)))
  spells.map(spell => (Int(spell.first.number), spell.frame_count))
}

test "a block is below target with three late frames, or with half that aren't on time" {
  (count, ms) = each((3, 35), (10, 25), (10, 34))
  expect below_target(repeated(5, stretch(count, ms) + stretch(20 - count, 24))) == [(0, 100)]
  expect below_target(repeated(5, stretch(count - 1, ms) + stretch(21 - count, 24))).is_empty()
}

test "a frame without a target isn't below it" {
  aimed = each(9, 10)
  drawn = with_draws(repeated(5, aimed_at(20, stretch(aimed, 30)) + stretch(20 - aimed, 90)))
  expect spells_below_target(drawn).is_empty() == (aimed == 9)
}

test "each spell below target has to take a second" {
  (brief, calm) = (stretch(39, 25) + stretch(1, 24), stretch(20, 20))
  expect below_target(brief + calm + stretch(40, 25) + calm + brief) == [(60, 40)]
}

test "the last 20 frames are a block that can be below target" {
  expect below_target(stretch(40, 20) + stretch(3, 400)) == [(23, 20)]
  expect below_target(stretch(47, 30)) == [(0, 47)]
}
