import random
import ./diagnosis { diagnose }
import ./games { add_loading_screen, Draw, play_on, ramp, rise, stretch, timed, with_draws }
import ./outcomes { slowdown_rates }
import ./report { explain }

// ## Brief spells

fn sunken_game(halfway: [Draw]) -> List<Draw> {
  rise(10_000, 14, 21) + stretch(15_000, 21) + halfway + stretch(15_000, 21)
}

test "a map that's open for up to 5 s doesn't hide a slowdown, but a recovery does" {
  expect slowdown_rates(with_draws(sunken_game(stretch(each(0, 143, 714), 7)))) == (69.1, 47.8)
  expect explain(with_draws(sunken_game(stretch(2_000, 14))))[0] == "Verdict: smooth."
}

// Up to five minutes of play, with a rise that lasts, a step, a heavier scene or a slight
// drift.
fn any_pace(edit rng: random.Rng, usual: Int) -> List<Draw> {
  from = rng.below(60 * second)
  to = from + rng.between(70, 150) * second
  (kind, height) = (rng.below(5), usual * rng.between(30, 120) / 100)
  drawn = timed(
    to + rng.between(30, 90) * second,
    at => usual + match kind {
      0 | 1 => ramp(at, from, to, height)
      2 => if at < to { 0 } else { height }
      3 => if at < to { ramp(at, from, to, height) } else { 0 }
      else => ramp(at, from, to, usual / 7)
    },
  )

  drawn.map(frame => Draw { duration: frame.duration })
}

// What each part says that frames take, and what the frame of its moment took.
fn slowdown_figures(draws: [Draw]) -> List<(Int, Int)> {
  parts = diagnose(Play(with_draws(draws))).slowdown else return []
  parts.map(each_part => (each_part.typical_duration, Int(each_part.first.duration)))
}

test "quick spells of up to 5 s change nothing about a slowdown, wherever they fall" (seed: u32) {
  var rng = random.new(seed), draws = List<Draw>()
  usual = rng.between(16_000, 30_000)
  played = any_pace(edit rng, usual)
  var wait = [0, rng.between(20, 60) * second][rng.below(2)]
  for at in 0..=played.size {
    if wait <= 0 or (at == played.size and wait < 20 * second) {
      quick = usual * rng.between(20, 75) / 100
      draws.append(List.filled(rng.between(second / 2, 5 * second) / quick, Draw {
        duration: quick,
      }))

      wait = rng.between(50, 90) * second
    }

    draw = played.get(at) else break
    draws.push(draw)
    wait -= draw.duration
  }

  expect slowdown_figures(draws) == slowdown_figures(played)
}

test "quick play at the end of a level is no recovery, though the next level is as quick" {
  var drawn = with_draws(rise(10_000, 14, 21) + stretch(5_000, 21) + stretch(357, 14))
  add_loading_screen(edit drawn)
  play_on(edit drawn, 300 * second, _ => 14_000)
  expect slowdown_rates(drawn) is some((first, last)) and first >= 65.0 and last <= 50.0
}

// ## Menus

test "a much quicker menu changes nothing about a slowdown, however long it's open" (seed: u32) {
  var rng = random.new(seed)
  usual = rng.between(16_000, 30_000)
  played = any_pace(edit rng, usual)
  quick = usual * rng.between(20, 39) / 100
  menu = List.filled(rng.between(5, 120) * second / quick, Draw { duration: quick })
  at = [0, rng.below(played.size), rng.below(played.size), played.size][rng.below(4)]
  expect slowdown_figures(played[..at] + menu + played[at..]) == slowdown_figures(played)
}

test "quitting through a menu doesn't hide a slowdown" {
  expect slowdown_rates(with_draws(rise(50_000, 14, 30) + stretch(each(0, 1_000), 3)))
    == (67.1, 34.6)
}

test "a long menu is in neither a slowdown's figures nor its moments" {
  played = rise(50_000, 14, 30)
  lines = explain(with_draws(played[..25_000] + stretch(10_000, 3) + played[25_000..]))
  expect lines[0] == "Verdict: gradual slowdown, no hitches."
  expect lines[3..].join("\n") == """
    Gradual slowdown: from 67.1 fps to 34.6 fps.
      at 0:00.0 (frame 0): frames take 14.9 ms
      at 7:59.9 (frame 35000): frames take 22.9 ms
      at 15:48.7 (frame 53750): frames take 28.9 ms
    """
}

test "a menu at the start doesn't give a smooth game a slowdown" {
  drawn = with_draws(stretch(each(0, 1_000), 3) + rise(50_000, 14, 16))
  expect explain(drawn)[0] == "Verdict: smooth."
}

test "a menu before a loading screen doesn't give a smooth game a slowdown" {
  var drawn = with_draws(stretch(each(1_000, 10_000), 3))
  add_loading_screen(edit drawn)
  play_on(edit drawn, 750 * second, at => 14_000 + ramp(at, 0, 750 * second, 2_000))
  expect explain(drawn)[0] == "Verdict: smooth."
}

test "play isn't a menu because the game is much slower after it" {
  (count, map) = (each(100, 3_000), stretch(each(0, 1_000), 3))
  lines = explain(with_draws(rise(10_000, 14, 21) + map + stretch(5_000, 21) + stretch(count, 100)))
  expect lines[0] == "Verdict: slowness, gradual slowdown, no hitches."
}

// ## Menus that are recoveries

test "a long menu is a recovery unless it's 2.5 times quicker than all of the play" {
  expect slowdown_rates(with_draws(sunken_game(List.filled(5_000, Draw { duration: 5_600 }))))
    == (69.1, 47.8)
  expect explain(with_draws(sunken_game(List.filled(5_000, Draw { duration: 5_700 }))))[0]
    == "Verdict: smooth."
}

test "a menu at the game's first frame rate is in no figure, but is a recovery after the rise" {
  played = rise(20_000, 10, 33) + stretch(2_000, 33)
  menu = stretch(3_000, 10)
  expect slowdown_rates(with_draws(played[..17_000] + menu + played[17_000..])) is some((from, to))
    and 80.0 <= from <= 100.0
    and 30.0 <= to <= 32.0
  expect explain(with_draws(played + menu))[0] == "Verdict: smooth."
}

test "a much heavier scene that the game comes back from is no slowdown, but play between menus is" {
  (light, scene) = (stretch(12_000, 7), rise(12_000, 21, 32))
  expect explain(with_draws(light + scene + light))[0] == "Verdict: smooth."
  expect slowdown_rates(with_draws(light[..4_000] + scene + light[..4_000])) is some((from, to))
    and from < 48.0
    and to < 33.0
}
