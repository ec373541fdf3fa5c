import random
import ./diagnosis { diagnose }
import ./frames { Activity }
import ./games {
  aimed_at, drop_of, interrupted, repeated, steady_ms, stretch, with_draws, with_losses, with_ms,
}
import ./outcomes { findings, spans, spans_amid }
import ./report { explain }
import ./stall_models { model_long_numbers, uneven_game, uneven_game_with_targets }

// ## What counts as a stall

test "a long frame is two and a half times its neighbors, and 10 ms longer" {
  expect spans_amid(16, [40]) == [(20, 20)] and spans_amid(16, [39]).is_empty()
  expect spans_amid(4, [14]) == [(20, 20)] and spans_amid(4, [13]).is_empty()
  expect spans_amid(100, [250]) == [(20, 20)] and spans_amid(100, [249]).is_empty()
}

test "a stall's every frame has to be much longer than the play on both sides" {
  expect spans_amid(16, steady_ms(30, 40)) == [(20, 49)]
    and spans_amid(16, steady_ms(30, 39)).is_empty()
  expect spans_amid(4, steady_ms(30, 14)) == [(20, 49)]
    and spans_amid(4, steady_ms(30, 13)).is_empty()
  expect spans_amid(16, [25, 35] + steady_ms(30, 80) + [35, 25]) == [(22, 51)]
  expect spans_amid(16, steady_ms(15, 30) + [45] + steady_ms(15, 30)).is_empty()
  (before, after) = each((16, 33), (33, 16))
  expect spans(with_ms(steady_ms(20, before) + steady_ms(30, 80) + steady_ms(20, after))).is_empty()
}

test "a few quick frames don't turn slow play into stalls" {
  quick = steady_ms(each(1..=7), 16)
  slow = List.filled(10, steady_ms(30, 50) + quick).flat_map(part => copy part)
  expect spans_amid(50, slow).is_empty() and spans_amid(16, slow).is_empty()
}

// The frame times that a game can keep up without being slow.
type PlayMs = Int where 1 <= it <= 33

// Returns frames that are each much longer than both kinds of play, by a little or by a lot.
fn uneven_drop(edit rng: random.Rng, before: PlayMs, after: PlayMs, count: Int) -> List<Int> {
  slower = max(before, after)
  shortest = max((5 * slower).ceil_div(2), slower + 10) * [1, 1, 2, 20][rng.below(4)]
  spread = [0, 3, 2 * shortest][rng.below(3)]
  List.filled_by(count, _ => shortest + rng.below(spread + 1))
}

test "any stall of up to 3 s or 20 frames is one whole hitch, and isn't smooth play" (
  before: PlayMs,
  after: PlayMs,
  seed: u32,
) {
  var rng = random.new(seed)
  for _ in 0..10 {
    var stall = uneven_drop(edit rng, before, after, rng.between(1, [20, 300][rng.below(2)]))
    while stall.size > 20 and stall.sum() > 3_000 { stall.truncate(stall.size - 1) }
    lead = rng.between(8, 60)
    play = Play(with_ms(steady_ms(lead, before) + stall + steady_ms(rng.between(8, 60), after)))
    diagnosis = diagnose(play)
    expect diagnosis.hitches.map(hitch => (hitch.first, hitch.last))
      == [(lead, lead + stall.size - 1)]
    expect diagnosis.hitches[0].usual_duration(play) == min(before, after) * millisecond
    expect diagnosis.slow_spells.is_empty()
  }
}

test "a drop to 33 frames a second at every save is a hitch each time" {
  lines = explain(interrupted(30, stretch(1_400, 7), stretch(20, 30, Activity.saving.bit)))
  expect findings(lines) == [
    "Verdict: 30 hitches (18.00 s in all).",
    "Likely cause: saving, in 30 of 30 hitches (100.0%) and 0.0% of smooth play.",
    "Rhythm: 30 hitches, about every 10.40 s, 30 of them during saving.",
  ]
}

test "play that keeps to its target is no hitch between visits to an uncapped menu" {
  (menu, played) = (stretch(600, 3), stretch(300, 16))
  lines = explain(with_draws(repeated(20, menu + aimed_at(16, played)) + menu))
  expect findings(lines) == ["Verdict: smooth."]
  without_target = explain(with_draws(repeated(20, menu + played) + menu))
  expect without_target[0] == "Verdict: 20 hitches (96.00 s in all)."
}

// ## A stall's limit

test "a stall lasts for up to 8 s or 80 frames, and no part of a longer drop is one" {
  expect spans_amid(16, steady_ms(160, 50)) == [(20, 179)]
  expect spans_amid(16, steady_ms(80, 400)) == [(20, 99)]
  over = each(1..20)
  expect spans_amid(16, steady_ms(160 + over, 50)).is_empty()
  expect spans_amid(16, steady_ms(80 + over, 400)).is_empty()
}

test "a stall of 3 s, or of 20 frames, is one hitch" {
  expect explain(drop_of(60, 50))[0] == "Verdict: 1 hitch (3.00 s in all)."
  expect explain(drop_of(20, 400))[0] == "Verdict: 1 hitch (8.00 s in all)."
}

test "a change of frame rate isn't a hitch, even next to a gap" {
  drawn = with_ms(steady_ms(40, 10) + steady_ms(170, 60) + steady_ms(40, 10))
  lost = each(0..210)
  expect spans(drawn[..lost] + drawn[lost + 36..]).is_empty()
}

test "a drop of 10 s is slowness, and no hitch even if most of it is lost or a loading screen" {
  var drawn = drop_of(200, 50)
  expect explain(drawn)[0] == "Verdict: slowness, no hitches."
  expect explain(drawn[..1_020] + drawn[1_180..])[0] == "Verdict: slowness, no hitches."
  for edit frame in drawn[1_020..1_180] { frame.markers = frames.loading_screen_bit }
  expect explain(drawn)[0] == "Verdict: slowness, no hitches."
}

test "any drop of 10 s and 100 frames is no hitch, whichever of its frames are lost" (
  before: PlayMs,
  after: PlayMs,
  seed: u32,
) {
  var rng = random.new(seed)
  shortest = uneven_drop(edit rng, before, after, 1)[0]
  count = max(10_000.ceil_div(shortest), 100)
  drop = List.filled_by(count, _ => shortest + rng.below(shortest / 5))
  sent = with_ms(steady_ms(30, before) + drop + steady_ms(30, after))
  expect diagnose(Play(sent)).hitches.is_empty()
  for _ in 0..10 {
    from = rng.below(sent.size)
    to = rng.between(from, sent.size)
    expect diagnose(Play(sent[..from] + sent[to..])).hitches.is_empty()
    expect diagnose(Play(with_losses(sent, rng.between(1, 30), 0.3, from))).hitches.is_empty()
  }
}

// ## Stalls beside other stalls and gaps

test "a stall doesn't hide a long frame or another stall that's just beside it" {
  between = steady_ms(each(1..=6), 16)
  (earlier, later) = each(
    (steady_ms(1, 50), steady_ms(30, 80)),
    (steady_ms(30, 80), steady_ms(1, 50)),
    (steady_ms(60, 50), steady_ms(30, 80)),
    (steady_ms(20, 400), steady_ms(20, 400)),
  )
  all = earlier + between + later
  expect spans_amid(16, all) == [(20, 19 + all.size)]
}

test "stalls that come close together are each found whole" (usual: PlayMs, seed: u32) {
  var rng = random.new(seed)
  for _ in 0..10 {
    var durations = steady_ms(8, usual), stalled = List<Int>()
    for _ in 0..rng.between(2, 3) {
      for duration in uneven_drop(edit rng, usual, usual, rng.between(1, 20)) {
        stalled.push(durations.size)
        durations.push(duration)
      }

      durations.append(steady_ms(rng.between(1, 10), usual))
    }

    play = Play(with_ms(durations + steady_ms(7, usual)))
    found = diagnose(play).hitches
    expect stalled.all(at => found.any(hitch => hitch.first <= at <= hitch.last))
    expect found.sum(hitch => hitch.long_frames) == stalled.size
    expect found.all(hitch => hitch.usual_duration(play) == usual * millisecond)
  }
}

test "a stall is found when a few frames next to it are lost" {
  drawn = with_ms(steady_ms(20, 16) + steady_ms(30, 80) + steady_ms(20, 16))
  expect spans(drawn[..10] + drawn[18..50] + drawn[58..]) == [(20, 49)]
}

test "the search for long frames agrees with a slow model, with and without losses" (seed: u32) {
  var rng = random.new(seed)
  for sent in [uneven_game(edit rng), uneven_game_with_targets(edit rng)] {
    play = Play(with_losses(sent, rng.between(1, 9), [0.0, 0.1][rng.below(2)], seed))
    expect long_frames(play).map(at => Int(play.frames[at].number))
      == model_long_numbers(play.frames, sent.size)
  }
}
