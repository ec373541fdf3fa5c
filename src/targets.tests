import ./games {
  aimed_at, Draw, game_that_falls, game_with_one_late_frame, loading_screen, missed_refreshes,
  repeated, stretch, with_draws,
}
import ./outcomes { target_lines }
import ./report { explain }

test "a target's line comes after the Play line, and covers its hitches too" {
  lines = explain(with_draws(aimed_at(20, missed_refreshes())))
  expect lines[1].starts_with("Play: ") and lines[3].starts_with("Left out: ")
  expect lines[2]
    == "Target: 50.0 fps for 5:01.0 of play, at 49.0 fps on average, with 300 late frames."
  expect target_lines(game_that_falls())
    == ["Target: 142.9 fps for 4:40.0 of play, at 89.3 fps on average, with 5,000 late frames."]
  expect target_lines(game_with_one_late_frame())
    == ["Target: 50.0 fps for 0:40.0 of play, at 50.0 fps on average, with 1 late frame."]
}

test "a target's line leaves out frames without a target, and loading screens" {
  expect target_lines(with_draws(missed_refreshes())).is_empty()
  (menu, played) = (stretch(600, 3), aimed_at(16, stretch(300, 16)))
  screen = each(List<Draw>(), aimed_at(16, loading_screen()), aimed_at(33, loading_screen()))
  expect target_lines(with_draws(repeated(20, menu + played) + menu + screen))
    == ["Target: 62.5 fps for 1:36.0 of play, at 62.5 fps on average, with 0 late frames."]
}

test "the five targets with the most time are given, and on a tie the higher frame rate first" {
  runs = [(50, 30), (100, 10), (25, 20), (40, 25), (10, 5), (20, 20), (125, 10), (40, 25)]
  drawn = with_draws(runs.flat_map(((target, count)) => aimed_at(target, stretch(count, 10))))
  expect target_lines(drawn).map(line => line.first_bytes(12))
    == ["Target: 25.0", "Target: 20.0", "Target: 50.0", "Target: 40.0", "Target: 10.0"]
}
