import ./games { steady_ms, with_ms }

// How many frames each unconfirmed stall has.
fn sizes(durations: [Int]) -> List<Int> {
  play = Play(with_ms(durations))
  find(play, hitches.find(play)).map(stall => stall.frames(play).size)
}

test "a stall's limit is measured to the run's own end" {
  (count, ms, expected) = each((160, 50, 160), (167, 50, 160), (80, 400, 80), (87, 400, 80))
  durations = steady_ms(20, 16) + steady_ms(count, ms)
  expect sizes(durations) == [expected] and sizes(durations.reversed()) == [expected]
}

test "a drop that goes on for 8 frames past the limit is no stall" {
  durations = steady_ms(20, 16) + each(steady_ms(168, 50), steady_ms(88, 400))
  expect sizes(durations).is_empty() and sizes(durations.reversed()).is_empty()
}

test "a run stops short of a hitch" {
  expect sizes(steady_ms(20, 16) + steady_ms(10, 50) + [400] + steady_ms(10, 50)).is_empty()
  expect sizes(steady_ms(20, 16) + steady_ms(10, 50) + [400] + steady_ms(7, 50)) == [18]
}
