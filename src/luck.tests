import random
import ./frames { millisecond, second }
import ./games { Draw, repeated, simulated, steady_ms, stretch, with_draws, with_ms }
import ./outcomes { causes_in, findings }
import ./report { explain }

// ## Frequent activities

test "an activity on a fast timer isn't named because every long frame spans a tick" {
  tick = 150 * millisecond
  var rng = random.new(1)
  game = simulated(120 * second, at => {
    ms = if rng.below(100) == 0 { 200 } else { 16 }
    Draw(ms, if (at + ms * millisecond) / tick > at / tick { 1 } else { 0 })
  })

  expect causes_in(game).is_empty()
}

test "two hitches during an activity that fills a fifth of the play could be luck" {
  var durations = steady_ms(500, 16)
  for at in [30, 70] { durations[at] = 50 }
  var drawn = with_ms(durations)
  for at in 0..100 { drawn[at].markers = 1 }
  expect causes_in(drawn).is_empty()
}

// ## A rare activity may miss all of the smooth play

// Its 30 hitches take a quarter of the time.
fn game_of_long_hitches(is_save: fn(Int) -> Bool) -> List<Frame> {
  runs = List.filled_by(30, i => {
    stretch(50 + 37 * i * i % 200, 20)
      + stretch(1, 1_000, if is_save(i) { Activity.saving.bit } else { 0 })
  })

  with_draws(runs.flat_map(run => copy run) + stretch(100, 20))
}

test "two saves in hitches that take a quarter of the time could be coincidence" {
  expect findings(explain(game_of_long_hitches(i => i == 7 or i == 19)))[1..] == [
    "Unexplained: 30 hitches with no cause or rhythm.",
    "Could be coincidence: saving, in 2 of 30 hitches (6.7%) and 0.0% of smooth play.",
  ]
}

test "15 saves in long hitches are a cause, and so are two in hitches that take little of the time" {
  expect explain(game_of_long_hitches(i => i % 2 == 0))[3]
    == "Likely cause: saving, in 15 of 30 hitches (50.0%) and 0.0% of smooth play."
  save = stretch(1, each(100, 5_000), Activity.saving.bit)
  drawn = with_draws(stretch(4_000, 20) + save + stretch(6_000, 20) + save + stretch(4_000, 20))
  expect explain(drawn)[3]
    == "Likely cause: saving, in 2 of 2 hitches (100.0%) and 0.0% of smooth play."
}

// Marks this many saves, each at a random instant and for this long.
fn with_random_saves(edit rng: random.Rng, game: [Frame], count: Int, length: Int) -> List<Frame> {
  starts = List.filled_by(count, _ => rng.below(game[game.size - 1].end()))
  game.map(frame => {
    is_saving = starts.any(start => start < frame.end() and frame.start <= start + length)
    Frame { ..frame, markers: if is_saving { Activity.saving.bit } else { 0 } }
  })
}

// Luck may name it now and then, so the seed is fixed.
test "a rare bystander is named under once in 1,000 games, however long the hitches" {
  set_time_limit(120s)
  var rng = random.new(1), named = 0
  for _ in 0..3_000 {
    var draws = stretch(20, 100)
    (longest, max_calm) = (rng.between(300, 8_000), rng.between(20, 100))
    for _ in 0..rng.between(2, 20) {
      draws.append(stretch(1, rng.between(300, longest)) + stretch(rng.between(10, max_calm), 100))
    }

    length = [0, 0, rng.below(second)][rng.below(3)]
    game = with_random_saves(edit rng, with_draws(draws), rng.between(2, 8), length)
    named += causes_in(game).size
  }

  expect named < 3
}

test "saves that each have a brief hitch are named, though other hitches take much of the time" {
  others = repeated(10, stretch(1, each(1_000, 5_000)) + stretch(150, 20))
  save = stretch(1, 100, Activity.saving.bit) + stretch(150, 20)
  expect causes_in(with_draws(stretch(150, 20) + repeated(3, save + others))) == [:saving]
}
