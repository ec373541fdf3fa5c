import random
import ./diagnosis { diagnose }
import ./frames { millisecond, second }
import ./games {
  aimed_at, any_hitch, Draw, long_frame_after_save, repeated, simulated, stretch, usual_game,
  usual_moment, with_draws, with_losses,
}
import ./outcomes { causes_in, findings, named_causes }
import ./report { explain }

// ## Naming a cause

test "the activity that comes with the hitches is named, and a busy bystander isn't" {
  var rng = random.new(each(0..5))
  game = simulated(120 * second, at => {
    loading = if at % (10 * second) < 6 * second { Activity.loading.bit } else { 0 }
    if rng.below(200) == 0 { Draw(120, loading | Activity.graphics.bit) } else { Draw(16, loading) }
  })

  expect causes_in(game) == [:graphics]
  expect causes_in(with_losses(game, 60, 0.3, 1)) == [:graphics]
}

// It loads for a fifth of its smooth play, at a lower frame rate, and hitches every 2.5 s
// meanwhile.
fn loading_game(otherwise: [Draw]) -> List<Frame> {
  bit = Activity.loading.bit
  loading = stretch(60, 20, bit) + stretch(1, 100, bit) + stretch(60, 20, bit)
  with_draws(repeated(12, repeated(4, loading) + repeated(16, otherwise)))
}

test "loading is named if the game only hitches then, with its share of the time" {
  lines = explain(loading_game(stretch(300, 8)))
  expect lines[3] == "Likely cause: loading, in 48 of 48 hitches (100.0%) and 20.0% of smooth play."
}

test "a rare cause is named among many other hitches, but one coincidence isn't" {
  saves = each(1, 4)
  var rng = random.new(1), saved = 0
  game = simulated(300 * second, at => {
    if saved < saves and at > (saved + 1) * 60 * second {
      saved += 1
      return Draw(200, Activity.saving.bit)
    }

    Draw(if rng.below(200) == 0 { 60 } else { 16 })
  })

  expect causes_in(game).has(:saving) == (saves == 4)
}

// ## Bystanders

test "an activity that has nothing to do with the hitches isn't named, however common it is" {
  var rng = random.new(each(0..5))
  percent = each(1, 10, 50, 90, 100)
  game = simulated(60 * second, _ => {
    Draw(if rng.below(50) == 0 { 90 } else { 16 }, if rng.below(100) < percent { 1 } else { 0 })
  })

  expect causes_in(game).is_empty()
}

type FrameMs = Int where 4 <= it <= 30

// Hitches come by the clock. The activity fills one scene, or ticks in it on a fast timer. Scenes
// are too long to be stalls, which the activity really would cause.
test "a bystander isn't named, whatever the frame rate in its scene" (
  scene_ms: FrameMs,
  other_ms: FrameMs,
  is_on_timer: Bool,
  seed: u32,
) {
  var rng = random.new(seed), next_hitch = second / 2
  scene_length = rng.between(10, 30) * second
  tick = if is_on_timer { 150 * millisecond } else { millisecond }
  game = simulated(200 * second, at => {
    is_in_scene = at % (50 * second) < scene_length
    var ms: Int = if is_in_scene { scene_ms } else { other_ms }
    if at >= next_hitch {
      next_hitch += second
      ms = 200
    }

    has_tick = (at + ms * millisecond) / tick > at / tick
    Draw(ms, if is_in_scene and has_tick { Activity.loading.bit } else { 0 })
  })

  expect causes_in(game).is_empty()
}

test "an activity isn't named if it's just as common by frames, however little time it takes" {
  bit = Activity.loading.bit
  loading = stretch(100, 4, bit) + stretch(1, 100, bit) + stretch(100, 4, bit)
  other = stretch(100, 30) + stretch(1, 100) + stretch(100, 30)
  expect causes_in(with_draws(repeated(40, loading + repeated(4, other)))).is_empty()
}

test "loading isn't named if it has the same share of the hitches as of the time" {
  lines = explain(loading_game(stretch(150, 8) + stretch(1, 100) + stretch(150, 8)))
  expect findings(lines) == [
    "Verdict: 240 hitches (24.00 s in all).",
    "Rhythm: 240 hitches, about every 2.50 s.",
    "Could be coincidence: loading, in 48 of 240 hitches (20.0%) and 20.0% of smooth play.",
  ]
}

// ## Markers on an approach

fn usual_cause(title: Str) -> Text {
  "Likely cause: {title}, in 30 of 30 hitches (100.0%) and 0.2% of smooth play."
}

test "an activity that's marked up to three frames early is the cause, and counts in the rhythm" {
  lines = explain(usual_game([(each(-3..=-1), Activity.graphics.bit)]))
  expect findings(lines) == [
    "Verdict: 30 hitches (3.00 s in all).",
    usual_cause("graphics preparation"),
    "Rhythm: 30 hitches, about every 10.00 s, 30 of them during graphics preparation.",
  ]

  expect lines[4] == "{usual_moment}, just after graphics preparation" and lines[8] == lines[4]
  expect lines == explain(usual_game([(-1, Activity.graphics.bit)]))
}

test "an early marker still names the cause if a frame between it and the hitch is lost" {
  sent = usual_game([(-2, Activity.graphics.bit)])
  lines = explain(sent.filter(frame => frame.number % 496 != 494))
  expect lines[0] == "Verdict: 30 hitches (3.00 s in all)."
  expect lines[3] == usual_cause("graphics preparation")
}

test "an activity counts once for a hitch, though it's marked both before it and on it" {
  lines = explain(usual_game([(-1, 7), (0, Activity.saving.bit)]))
  expect lines[0] == "Verdict: 30 hitches (3.00 s in all)."
  for i, title in ["loading", "saving", "graphics preparation"] {
    expect lines[3 + 4 * i] == usual_cause(title)
    expect lines[4 + 4 * i]
      == "{usual_moment}, during saving, just after loading and graphics preparation"
  }
}

test "hitches with no rhythm are explained by what's marked just before them" {
  ending = stretch(1, 20, Activity.loading.bit) + stretch(1, 20) + stretch(1, 100)
  runs = [300, 470, 130, 810, 220, 590].flat_map(count => stretch(count - 2, 20) + ending)
  expect findings(explain(with_draws(runs + stretch(500, 20)))) == [
    "Verdict: 6 hitches (0.60 s in all).",
    "Likely cause: loading, in 6 of 6 hitches (100.0%) and 0.2% of smooth play.",
  ]
}

test "missed refreshes are explained by what's marked just before them" {
  ending = stretch(1, 20, Activity.graphics.bit) + stretch(1, 20) + stretch(1, 40)
  draws = repeated(300, stretch(46, 20) + ending) + stretch(50, 20)
  expect findings(explain(with_draws(aimed_at(20, draws)))) == [
    "Verdict: 300 hitches (12.00 s in all).",
    "Likely cause: graphics preparation, in 300 of 300 hitches (100.0%) and 2.1% of smooth play.",
    "Rhythm: 300 hitches, about every 1.00 s, 300 of them during graphics preparation.",
  ]
}

test "a marker just before a lone hitch could be coincidence" {
  lines = explain(with_draws(long_frame_after_save() + stretch(1_500, 20)))
  expect lines[3..] == [
    "Unexplained: 1 hitch with no cause or rhythm.",
    "  at 0:20.0 (frame 1000): 100.0 ms among frames of 20.0 ms, just after saving",
    "Could be coincidence: saving, in 1 of 1 hitch (100.0%) and 0.0% of smooth play.",
  ]
}

// ## An approach gives a bystander three more frames to land on

fn with_loading(draws: [Draw], is_loading: fn(Frame) -> Bool) -> List<Frame> {
  with_draws(draws).map(frame => Frame {
    ..frame,
    markers: if is_loading(frame) { Activity.loading.bit } else { 0 },
  })
}

fn spans_tick(frame: Frame, tick: Int) -> Bool { frame.end() / tick > frame.start / tick }

// Each game has from 8 frames between its hitches up to one of `max_calms`.
fn games_with_brief_bystander(seed: Int, max_calms: [Int]) -> List<List<Frame>> {
  var rng = random.new(seed)
  List.filled_by(5, _ => {
    (usual, max_calm) = (rng.between(5, 33), max_calms[rng.below(max_calms.size)])
    hitch = stretch([1, 1, 3][rng.below(3)], rng.between(2, 5) * usual)
    var draws = List<Draw>()
    for _ in 0..150 {
      draws.append(stretch(rng.between(8, max_calm), usual) + hitch)
    }

    (kind, spacing) = (rng.below(3), rng.between(2, 30))
    sent = with_loading(aimed_at(usual, draws), frame => match kind {
      0 => rng.below(spacing) == 0
      1 => frame.number % spacing == 0
      else => spans_tick(frame, spacing * usual * millisecond + 123)
    })

    with_losses(sent, rng.between(1, 30), [0.0, 0.05][rng.below(2)], seed)
  })
}

fn is_named_without_approaches(received: [Frame]) -> Bool {
  play = Play(received)
  found = hitches.find(play)
  smooth = hitches.smooth_frames(play, found)
  suspect = Suspect { activity: :loading, play, found, smooth }
  suspect.passes_on_own_frames(share_during(:loading, smooth))
}

// README.md lets luck name one in 1,000. It does with seed 2681376005, on the hitches' own frames.
test "a brief and frequent bystander isn't named, short of rare luck" (seed: u32) {
  named = games_with_brief_bystander(seed, [60]).filter(game => not causes_in(game).is_empty())
  expect named.size <= 1 and named.all(game => is_named_without_approaches(game))
}

test "a bystander isn't named because the stretches that span a hitch underrate its timer" {
  for game in games_with_brief_bystander(each(1_585, 1_632, 2_044, 3_678), [12, 60]) {
    expect causes_in(game).is_empty()
  }
}

// Such hitches can keep step with a timer, which then really is commoner in them. Once in about
// 15,000 games it's so in their approaches, so the seeds are fixed.
test "where hitches are close and nearly regular, their approaches get no bystander named" {
  for game in games_with_brief_bystander(each(0..50), [12]) {
    expect causes_in(game).has(:loading) == is_named_without_approaches(game)
  }
}

// Only the first of its two scenes has hitches.
fn uneven_scenes(first_ms: Int, second_ms: Int) -> List<Draw> {
  calm = stretch(20, first_ms)
  repeated(100, calm + stretch(1, 4 * first_ms) + calm) + stretch(60_000, second_ms)
}

test "a bystander on a timer isn't named because the approaches are slower than most frames" {
  game = with_loading(uneven_scenes(30, 8), frame => spans_tick(frame, 210 * millisecond))
  expect causes_in(game).is_empty()
}

test "a bystander on every fourth frame isn't named because the approaches are quicker than most" {
  expect causes_in(with_loading(uneven_scenes(4, 30), frame => frame.number % 4 == 0)).is_empty()
}

test "a bystander isn't named in long lapses, whose hitches count together after a gap" {
  var rng = random.new(each(0..5))
  lapse = repeated(30, stretch(1, 40) + stretch(6, 20))
  draws = aimed_at(20, repeated(40, stretch(100, 20) + lapse))
  sent = with_loading(draws, _ => rng.chance(0.03))
  expect causes_in(sent.filter(frame => frame.number != 200)).is_empty()
}

test "an activity on every long frame is named, though most stretches would have it" {
  game = with_loading(repeated(30, stretch(100, 20) + stretch(1, 60) + stretch(100, 20)), frame => {
    frame.duration > 20 * millisecond or frame.number % 6 == 0
  })

  expect causes_in(game) == [:loading]
}

// Four hitches are marked themselves, but lose their approaches. The other 40 are marked just
// before, but follow a gap that hides their start. Luck would mark those four about once in 2,300
// games, which is rare enough for their own frames, though it wouldn't be with approaches.
test "hitches that lost their approaches are held to the test for their own frames" {
  bit = Activity.loading.bit
  calm = stretch(400, 20) + stretch(140, 20, bit) + stretch(458, 20)
  marked_itself = calm + stretch(1, 20) + stretch(1, 60, bit)
  marked_before = calm + stretch(1, 20, bit) + stretch(1, 60)
  sent = with_draws(repeated(4, marked_itself) + repeated(40, marked_before) + calm)
  arrived = sent.filter(frame => {
    to_hitch = 999 - frame.number % 1_000
    not if frame.number < 4_000 { 1 <= to_hitch <= 3 } else { 2 <= to_hitch <= 7 }
  })

  expect causes_in(arrived) == [:loading]
}

// ## Losses

// It hitches in the same way all along, and loads during the first of its scenes.
fn game_of_like_scenes(scenes: Int, scene: [Draw]) -> List<Frame> {
  loading = scene.map(draw => Draw { ..draw, markers: Activity.loading.bit })
  with_draws(loading + repeated(scenes - 1, scene))
}

fn has_cause(received: [Frame]) -> Bool {
  explain(received).any(line => line.starts_with("Likely cause: "))
}

test "loading isn't blamed because losses cut its one spell of judder into pieces" {
  judder = repeated(600, stretch(1, 16) + stretch(1, 50))
  sent = game_of_like_scenes(5, stretch(1_000, 16) + judder + stretch(1_000, 16))
  expect not has_cause(sent)
  expect not has_cause(sent.filter(frame => frame.number > 3_200 or frame.number % 60 >= 10))
}

test "loading isn't blamed because losses hide the hitches of the other play" {
  stall = each(stretch(1, 100), stretch(30, 80))
  sent = game_of_like_scenes(2, repeated(60, stretch(100, 16) + stall + stretch(100, 16)))
  (period, kept) = if stall.size == 1 { (20, 10) } else { (30, 29) }
  expect not has_cause(sent)
  expect not has_cause(sent.filter(frame => frame.markers != 0 or frame.number % period < kept))
}

test "loading isn't blamed because losses hide the lapses of the other play" {
  lapse = each(stretch(101, 32), stretch(50, 24) + stretch(1, 32) + stretch(50, 24))
  scene = aimed_at(16, repeated(60, stretch(100, 16) + lapse + stretch(100, 16)))
  sent = game_of_like_scenes(2, scene)
  expect not has_cause(sent)
  expect not has_cause(sent.filter(frame => frame.markers != 0 or frame.number % 110 > 0))
}

test "loading isn't blamed if the other play loses as many frames, but closer to its late ones" {
  scene = aimed_at(16, repeated(300, stretch(9, 16) + stretch(1, 32) + stretch(10, 16)))
  arrived = game_of_like_scenes(2, scene).filter(frame => {
    if frame.markers == 0 { frame.number % 10 > 0 } else { 1 <= frame.number % 20 <= 18 }
  })

  expect explain(arrived)[0].starts_with("Verdict: 300 hitches ") and not has_cause(arrived)
}

// The game hitches in the same way all along. It loads in one scene, where the connection is better
// or worse than elsewhere.
fn game_with_bystander(edit rng: random.Rng, calm: Draw, hitch: [Draw]) -> List<Frame> {
  var draws = List<Draw>()
  for _ in 0..[6, 100][rng.below(2)] {
    draws.append(List.filled(rng.between(100, 200), calm) + hitch)
  }

  scene_size = draws.size * rng.between(10, 60) / 100
  for edit draw in draws[..scene_size] { draw.markers = Activity.loading.bit }
  sent = with_draws(draws + List.filled(100, calm))
  (batch_size, loss) = (rng.between(1, [4, 40][rng.below(2)]), F64(rng.between(2, 60)) / 100.0)
  (scene_loss, other_loss) = [(loss, 0.0), (0.0, loss), (loss / 4.0, loss)][rng.below(3)]
  with_losses(sent[..scene_size], batch_size, scene_loss, rng.below(1_000))
    + with_losses(sent[scene_size..], batch_size, other_loss, rng.below(1_000))
}

test "a bystander isn't named, whatever the connection is like in its scene" (seed: u32) {
  var rng = random.new(seed)
  for _ in 0..6 {
    usual = rng.between(5, 20)
    hitch = any_hitch(edit rng, usual)
    arrived = game_with_bystander(edit rng, Draw(usual), hitch)
    expect named_causes(diagnose(Play(arrived))).is_empty()
  }
}

// Returns late frames that are no stall: one, a run, a spell of judder, or one amid slow frames.
fn any_lapse(edit rng: random.Rng, target: Int) -> List<Draw> {
  late = stretch(1, 2 * target)
  aimed_at(target, match rng.below(4) {
    0 => late
    1 => repeated(rng.between(2, 60), late)
    2 => repeated(rng.between(2, 40), late + stretch(rng.between(1, 7), target))
    else => {
      slow = stretch(rng.between(1, 60), 3 * target / 2)
      slow + late + slow
    }
  })
}

fn expect_no_cause_of_lapses(seed: Int) {
  var rng = random.new(seed)
  for _ in 0..6 {
    target = rng.between(5, 20)
    lapse = any_lapse(edit rng, target)
    arrived =
      game_with_bystander(edit rng, Draw { ..lapse[0], duration: target * millisecond }, lapse)
    expect named_causes(diagnose(Play(arrived))).is_empty()
  }
}

test "a bystander isn't named for late frames, which losses hide sooner" (seed: u32) {
  expect_no_cause_of_lapses(seed)
}

test "a bystander isn't named because the only lapse to arrive whole has many hitches" {
  expect_no_cause_of_lapses(each(544, 3_194, 3_582))
}

test "a real cause is named, though a tenth of the datagrams are lost" (seed: u32) {
  var rng = random.new(seed), draws = List<Draw>()
  usual = rng.between(5, 20)
  save = any_hitch(edit rng, usual).map(draw => Draw { ..draw, markers: Activity.saving.bit })

  // Most stretches of smooth play that are as long as a save have no saving in them.
  calm_size = 200 + 4 * save.sum(draw => draw.duration / millisecond) / usual
  for _ in 0..30 {
    draws.append(stretch(calm_size + rng.below(200), usual) + save)
  }

  arrived = with_losses(with_draws(draws), rng.between(20, 100), 0.1, seed)
  expect named_causes(diagnose(Play(arrived))) == [:saving]
}

test "a real cause of late frames is named, though a tenth of the datagrams are lost" (seed: u32) {
  var rng = random.new(seed), draws = List<Draw>()
  target = rng.between(5, 20)
  save = any_lapse(edit rng, target).map(draw => Draw { ..draw, markers: Activity.saving.bit })

  // Only a fifth of the longest lapses arrive whole.
  for _ in 0..100 {
    draws.append(stretch(200 + 8 * save.size + rng.below(200), target) + save)
  }

  sent = with_draws(aimed_at(target, draws))
  expect named_causes(diagnose(Play(with_losses(sent, rng.between(20, 100), 0.1, seed))))
    == [:saving]
}
