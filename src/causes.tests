import random
import ./frames { millisecond, second }
import ./games { aimed_at, Draw, repeated, simulated, stretch, with_draws }
import ./outcomes { causes_in }

test "the activity that comes with the hitches is named, and a busy bystander isn't" {
  var rng = random.new(each(0..5))
  game = simulated(120 * second, at => {
    loading = if at % (10 * second) < 6 * second { Activity.loading.bit } else { 0 }
    if rng.below(200) == 0 { Draw(120, loading | Activity.graphics.bit) } else { Draw(16, loading) }
  })

  expect causes_in(game) == [:graphics]
  expect causes_in(games.with_losses(game, 60, 0.3, 1)) == [:graphics]
}

test "an activity that has nothing to do with the hitches isn't named, however common it is" {
  var rng = random.new(each(0..5))
  percent = each(1, 10, 50, 90, 100)
  game = simulated(60 * second, _ => {
    Draw(if rng.below(50) == 0 { 90 } else { 16 }, if rng.below(100) < percent { 1 } else { 0 })
  })

  expect causes_in(game).is_empty()
}

test "an activity on a fast timer isn't named because every long frame spans a tick" {
  tick = 150 * millisecond
  var rng = random.new(1)
  game = simulated(120 * second, at => {
    ms = if rng.below(100) == 0 { 200 } else { 16 }
    Draw(ms, if (at + ms * millisecond) / tick > at / tick { 1 } else { 0 })
  })

  expect causes_in(game).is_empty()
}

type FrameMs = Int where 4 <= it <= 30

// Hitches come by the clock. The activity fills one scene, or ticks in it on a fast timer. Scenes
// are too long to be stalls, which the activity really would cause.
test "a bystander isn't named, whatever the frame rate in its scene" (
  scene_ms: FrameMs,
  other_ms: FrameMs,
  is_on_timer: Bool,
  seed: u32,
) {
  var rng = random.new(seed), next_hitch = second / 2
  scene_length = rng.between(10, 30) * second
  tick = if is_on_timer { 150 * millisecond } else { millisecond }
  game = simulated(200 * second, at => {
    is_in_scene = at % (50 * second) < scene_length
    var ms: Int = if is_in_scene { scene_ms } else { other_ms }
    if at >= next_hitch {
      next_hitch += second
      ms = 200
    }

    has_tick = (at + ms * millisecond) / tick > at / tick
    Draw(ms, if is_in_scene and has_tick { Activity.loading.bit } else { 0 })
  })

  expect causes_in(game).is_empty()
}

test "an activity isn't named if it's just as common by frames, however little time it takes" {
  bit = Activity.loading.bit
  loading = stretch(100, 4, bit) + stretch(1, 100, bit) + stretch(100, 4, bit)
  other = stretch(100, 30) + stretch(1, 100) + stretch(100, 30)
  expect causes_in(with_draws(repeated(40, loading + repeated(4, other)))).is_empty()
}

test "a rare cause is named among many other hitches, but one coincidence isn't" {
  saves = each(1, 4)
  var rng = random.new(1), saved = 0
  game = simulated(300 * second, at => {
    if saved < saves and at > (saved + 1) * 60 * second {
      saved += 1
      return Draw(200, Activity.saving.bit)
    }

    Draw(if rng.below(200) == 0 { 60 } else { 16 })
  })

  expect causes_in(game).has(:saving) == (saves == 4)
}

test "two hitches during an activity that fills a fifth of the play could be luck" {
  var durations = games.steady_ms(500, 16)
  for at in [30, 70] { durations[at] = 50 }
  var drawn = games.with_ms(durations)
  for at in 0..100 { drawn[at].markers = 1 }
  expect causes_in(drawn).is_empty()
}

// ## A hitch's approach gives a bystander three more frames to land on

fn with_loading(draws: [Draw], is_loading: fn(Frame) -> Bool) -> List<Frame> {
  with_draws(draws).map(frame => Frame {
    ..frame,
    markers: if is_loading(frame) { Activity.loading.bit } else { 0 },
  })
}

fn spans_tick(frame: Frame, tick: Int) -> Bool { frame.end() / tick > frame.start / tick }

// Each game has from 8 frames between its hitches up to one of `max_calms`.
fn games_with_brief_bystander(seed: Int, max_calms: [Int]) -> List<List<Frame>> {
  var rng = random.new(seed)
  List.filled_by(5, _ => {
    (usual, max_calm) = (rng.between(5, 33), max_calms[rng.below(max_calms.size)])
    hitch = stretch([1, 1, 3][rng.below(3)], rng.between(2, 5) * usual)
    var draws = List<Draw>()
    for _ in 0..150 {
      draws.append(stretch(rng.between(8, max_calm), usual) + hitch)
    }

    (kind, spacing) = (rng.below(3), rng.between(2, 30))
    sent = with_loading(aimed_at(usual, draws), frame => match kind {
      0 => rng.below(spacing) == 0
      1 => frame.number % spacing == 0
      else => spans_tick(frame, spacing * usual * millisecond + 123)
    })

    games.with_losses(sent, rng.between(1, 30), [0.0, 0.05][rng.below(2)], seed)
  })
}

fn is_named_without_approaches(received: [Frame]) -> Bool {
  play = Play(received)
  found = hitches.find(play)
  smooth = hitches.smooth_frames(play, found)
  suspect = Suspect { activity: :loading, play, found, smooth }
  suspect.passes_on_own_frames(share_during(:loading, smooth))
}

// README.md lets luck name one in 1,000. It does with seed 2681376005, on the hitches' own frames.
test "a brief and frequent bystander isn't named, short of rare luck" (seed: u32) {
  named = games_with_brief_bystander(seed, [60]).filter(game => not causes_in(game).is_empty())
  expect named.size <= 1 and named.all(game => is_named_without_approaches(game))
}

test "nor because the stretches that span a hitch underrate its timer" {
  for game in games_with_brief_bystander(each(1_585, 1_632, 2_044, 3_678), [12, 60]) {
    expect causes_in(game).is_empty()
  }
}

// Such hitches can keep step with a timer, which then really is commoner in them. Once in about
// 15,000 games it's so in their approaches, so the seeds are fixed.
test "where hitches are close and nearly regular, their approaches get no bystander named" {
  for game in games_with_brief_bystander(each(0..50), [12]) {
    expect causes_in(game).has(:loading) == is_named_without_approaches(game)
  }
}

// Only the first of its two scenes has hitches.
fn uneven_scenes(first_ms: Int, second_ms: Int) -> List<Draw> {
  calm = stretch(20, first_ms)
  repeated(100, calm + stretch(1, 4 * first_ms) + calm) + stretch(60_000, second_ms)
}

test "one on a timer isn't named because the frames before the hitches are slower than most" {
  game = with_loading(uneven_scenes(30, 8), frame => spans_tick(frame, 210 * millisecond))
  expect causes_in(game).is_empty()
}

test "nor one on every fourth frame, because they're quicker than most" {
  expect causes_in(with_loading(uneven_scenes(4, 30), frame => frame.number % 4 == 0)).is_empty()
}

test "nor one that comes and goes in long lapses, whose hitches count together after a gap" {
  var rng = random.new(each(0..5))
  lapse = repeated(30, stretch(1, 40) + stretch(6, 20))
  draws = aimed_at(20, repeated(40, stretch(100, 20) + lapse))
  sent = with_loading(draws, _ => rng.chance(0.03))
  expect causes_in(sent.filter(frame => frame.number != 200)).is_empty()
}

test "but one that's on every long frame itself is named, though most stretches would have it" {
  game = with_loading(repeated(30, stretch(100, 20) + stretch(1, 60) + stretch(100, 20)), frame => {
    frame.duration > 20 * millisecond or frame.number % 6 == 0
  })

  expect causes_in(game) == [:loading]
}

// Four hitches are marked themselves, but lose their approaches. The other 40 are marked just
// before, but follow a gap that hides their start. Luck would mark those four about once in 2,300
// games, which is rare enough for their own frames, though it wouldn't be with approaches.
test "hitches that lost their approaches are held to the test for their own frames" {
  bit = Activity.loading.bit
  calm = stretch(400, 20) + stretch(140, 20, bit) + stretch(458, 20)
  marked_itself = calm + stretch(1, 20) + stretch(1, 60, bit)
  marked_before = calm + stretch(1, 20, bit) + stretch(1, 60)
  sent = with_draws(repeated(4, marked_itself) + repeated(40, marked_before) + calm)
  arrived = sent.filter(frame => {
    to_hitch = 999 - frame.number % 1_000
    not if frame.number < 4_000 { 1 <= to_hitch <= 3 } else { 2 <= to_hitch <= 7 }
  })

  expect causes_in(arrived) == [:loading]
}

// ## A rare activity may miss all of the smooth play by luck

// Marks this many saves, each at a random instant and for this long.
fn with_random_saves(edit rng: random.Rng, game: [Frame], count: Int, length: Int) -> List<Frame> {
  starts = List.filled_by(count, _ => rng.below(game[game.size - 1].end()))
  game.map(frame => {
    is_saving = starts.any(start => start < frame.end() and frame.start <= start + length)
    Frame { ..frame, markers: if is_saving { Activity.saving.bit } else { 0 } }
  })
}

// Luck may name it now and then, so the seed is fixed.
test "a rare bystander is named under once in 1,000 games, however long the hitches" {
  set_time_limit(120s)
  var rng = random.new(1), named = 0
  for _ in 0..3_000 {
    var draws = stretch(20, 100)
    (longest, max_calm) = (rng.between(300, 8_000), rng.between(20, 100))
    for _ in 0..rng.between(2, 20) {
      draws.append(stretch(1, rng.between(300, longest)) + stretch(rng.between(10, max_calm), 100))
    }

    length = [0, 0, rng.below(second)][rng.below(3)]
    game = with_random_saves(edit rng, with_draws(draws), rng.between(2, 8), length)
    named += causes_in(game).size
  }

  expect named < 3
}

test "saves that each have a brief hitch are named, though other hitches take much of the time" {
  others = repeated(10, stretch(1, each(1_000, 5_000)) + stretch(150, 20))
  save = stretch(1, 100, Activity.saving.bit) + stretch(150, 20)
  expect causes_in(with_draws(stretch(150, 20) + repeated(3, save + others))) == [:saving]
}
