import ./games { steady_ms, with_ms }

// Whether the start of a hitch at frame 100 is seen, among frames of 10 ms.
fn has_start_without(from: Int, to: Int) -> Bool {
  drawn = with_ms(steady_ms(100, 10) + [50] + steady_ms(20, 10))
  play = Play(drawn[..from] + drawn[to..])
  with_seen_start(play, hitches.find(play)).size == 1
}

test "a start needs over 100 ms of calm before it, or over 200 ms with only short gaps" {
  expect has_start_without(20, 89) and not has_start_without(20, 90)
  expect has_start_without(0, 89) and not has_start_without(0, 90)
  expect has_start_without(80, 90) and not has_start_without(79, 90)
  expect has_start_without(11, 11) and not has_start_without(10, 92)
}

test "frames are watched if the whole of such a stall would have arrived, with play around it" {
  drawn = with_ms(steady_ms(20, 10) + steady_ms(30, 50) + steady_ms(150, 10))
  play = Play(drawn[..100] + drawn[101..])
  found = hitches.find(play)
  expect watched_frames(play, found, found) == drawn[11..20] + drawn[50..55] + drawn[117..163]
}
