import ./frames { Target }
import ./games {
  Draw, game_with_one_late_frame, game_with_target, loading_screen, long_frame_after_save, repeated,
  steady_ms, stretch, usual_game, usual_moment, with_draws, with_ms,
}
import ./outcomes { findings, text_of, unconfirmed_line }

// ## Its lines, and their order

test "a report names the cause, the rhythm and the moments" {
  var durations = steady_ms(3_000, 20)
  for i in 1..=6 { durations[i * 400] = 100 + i }
  durations[2_750] = 60
  durations[2_752] = 70
  var drawn = with_ms(durations)
  for edit frame in drawn {
    if frame.number < 100 { frame.markers |= frames.loading_screen_bit }
    if frame.number % 800 == 0 or frame.number % 4 == 1 { frame.markers |= Activity.loading.bit }
    if frame.duration > 100_000 { frame.markers |= Activity.saving.bit }
  }

  expect text_of(drawn[..2_900] + drawn[2_950..]) == """
    Verdict: 7 hitches (0.77 s in all).
    Play: 0:57.5 at 49.5 fps on average, 98.9% of it checked for hitches.
    Left out: 50 frames missing, 100 frames on loading screens.
    Likely cause: saving, in 6 of 7 hitches (85.7%) and 0.0% of smooth play.
      at 0:48.4 (frame 2400): 106.0 ms among frames of 20.0 ms, during loading and saving
      at 0:40.3 (frame 2000): 105.0 ms among frames of 20.0 ms, during saving, just after loading
      at 0:32.2 (frame 1600): 104.0 ms among frames of 20.0 ms, during loading and saving
    Rhythm: 6 hitches, about every 8.08 s, 6 of them during saving.
      at 0:08.0 (frame 400): 101.0 ms among frames of 20.0 ms, during saving, just after loading
      at 0:16.0 (frame 800): 102.0 ms among frames of 20.0 ms, during loading and saving
      at 0:24.1 (frame 1200): 103.0 ms among frames of 20.0 ms, during saving, just after loading
    Unexplained: 1 hitch with no cause or rhythm.
      at 0:55.5 (frame 2752): 70.0 ms among frames of 20.0 ms, the worst of 2 in 0.15 s, just after loading
    Could be coincidence: loading, in 7 of 7 hitches (100.0%) and 25.1% of smooth play.
    """
}

test "unconfirmed stalls come after the unexplained hitches, worst first, and change no verdict" {
  var draws = stretch(100, 16) + stretch(1, 60) + stretch(100, 16) + stretch(400, 35)
  for ms in [200, 500, 300, 400] {
    draws.append(stretch(99, 16) + stretch(1, ms) + loading_screen())
  }

  lines = explain(with_draws(draws))
  expect lines[0] == "Verdict: 1 hitch (0.06 s in all), slowness."
  expect lines[3].starts_with("Unexplained: 1 hitch ") and lines[9].starts_with("Slowness: ")
  expect lines[5] == unconfirmed_line("4 stalls (1.40 s in all)")
  for i, ms in [500, 400, 300] { expect lines[6 + i].contains(": {ms}.0 ms among") }
  expect findings(explain(with_ms(steady_ms(100, 16) + [400])))
    == ["Verdict: too little play to judge.", unconfirmed_line("1 stall (0.40 s in all)")]
}

data Run {
  count: u8,
  duration: u32,
  markers: frames.Markers,
  frames_lost: u8,
  pause: u32,
  target: Target?,
}

test "any session gets a report" (runs: List<Run>) {
  var received = List<Frame>(), number = 0, start = 0
  for run in runs {
    number += run.frames_lost
    start += run.pause
    for _ in 0..run.count {
      // The server refuses an empty frame, and one that ends too late.
      if run.duration == 0 or start + run.duration > frames.max_time { break }
      received.push(Frame {
        number,
        start,
        duration: run.duration,
        markers: run.markers,
        target: run.target,
      })

      number += 1
      start += run.duration
    }
  }

  text = text_of(received)
  expect text.starts_with("Verdict: ") and not text.lower_ascii().contains("nan")
}

// ## The verdict

test "a game is only called smooth if enough of it could be checked" {
  drawn = with_ms(steady_ms(5_000, 16))
  expect explain(drawn)[0] == "Verdict: smooth."
  too_little = "Verdict: too little play to judge."
  expect explain([])[0] == too_little and explain(drawn[..600])[0] == too_little
  expect explain(drawn.filter(frame => frame.number % 30 < 10))[0] == too_little
}

test "a session with no frames has nothing to judge" {
  expect explain([]) == ["Verdict: too little play to judge.", "No frames have arrived."]
}

test "a session that's all loading screen has nothing to judge" {
  drawn = with_ms(steady_ms(50, 900)).map(frame => Frame { ..frame, markers: 8 })
  expect explain(drawn) == [
    "Verdict: too little play to judge.",
    "Left out: 0 frames missing, 50 frames on loading screens.",
  ]
}

test "a frame isn't late if it's just under the limit, or on a loading screen" {
  var with_screen = game_with_one_late_frame()
  with_screen[1_000].markers = frames.loading_screen_bit
  nearly_late = game_with_target(20_000, [(1_000, 20_000), (1, 34_999), (1_000, 20_000)])
  lines = explain(each(with_screen, nearly_late))
  expect lines[0] == "Verdict: smooth." and lines[2].ends_with(", with 0 late frames.")
}

test "a late frame changes no verdict but that of a smooth game" {
  (count, last, expected) = each(
    (100, 40_000, "too little play to judge"),
    (1_000, 90_000, "no hitches, 1 unconfirmed stall"),
  )
  drawn = game_with_target(20_000, [(count, 20_000), (1, last)])
  expect explain(drawn)[0] == "Verdict: {expected}."
}

// ## Moments

test "a moment is during what's marked on its hitch, and just after what's up to 3 frames before" {
  distance = each(-3..=0)
  lines = explain(usual_game([(distance, Activity.graphics.bit)]))
  ending = ", {if distance == 0 { "during" } else { "just after" }} graphics preparation"
  moments = lines.filter(line => line.starts_with("  at "))
  expect moments[0] == usual_moment + ending and moments.all(line => line.ends_with(ending))
}

test "a marker just before an unconfirmed stall isn't mentioned" {
  text = text_of(with_draws(long_frame_after_save()))
  expect text.starts_with("Verdict: no hitches, 1 unconfirmed stall.")
  expect not text.contains("saving")
}

test "a rhythm's moments are its first hitches, even if a later one is far worse" {
  var draws = repeated(201, stretch(47, 20) + stretch(1, 60)) + stretch(100, 20)
  draws[100 * 48 + 47] = Draw(5_000)
  lines = explain(with_draws(draws))
  expect lines[0] == "Verdict: 201 hitches (17.00 s in all)."
  expect lines[3..] == [
    "Rhythm: 201 hitches, about every 1.00 s.",
    "  at 0:00.9 (frame 47): 60.0 ms among frames of 20.0 ms",
    "  at 0:01.9 (frame 95): 60.0 ms among frames of 20.0 ms",
    "  at 0:02.9 (frame 143): 60.0 ms among frames of 20.0 ms",
  ]
}

test "a slowdown is shown at its start, its middle and its end" {
  lines = explain(with_ms(List.filled_by(8_000, i => 10 + i / 1_000)))
  expect lines[0] == "Verdict: gradual slowdown, no hitches."
  expect lines[3..].join("\n") == """
    Gradual slowdown: from 100.0 fps to 58.8 fps.
      at 0:00.0 (frame 0): frames take 10.0 ms
      at 0:46.0 (frame 4000): frames take 14.0 ms
      at 1:31.0 (frame 7000): frames take 17.0 ms
    """
}
