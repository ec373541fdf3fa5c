import ./games { steady, with_durations }

// How many frames each unconfirmed stall has.
fn sizes(durations: [Int]) -> List<Int> {
  play = Play(with_durations(durations))
  find(play, hitches.find(play)).map(stall => stall.frames(play).size)
}

test "a stall's limit is measured to the run's own end" {
  (count, ms, expected) = each((160, 50, 160), (167, 50, 160), (80, 400, 80), (87, 400, 80))
  durations = steady(20, 16) + steady(count, ms)
  expect sizes(durations) == [expected] and sizes(durations.reversed()) == [expected]
}

test "a drop that goes on for 8 frames past the limit is no stall" {
  durations = steady(20, 16) + each(steady(168, 50), steady(88, 400))
  expect sizes(durations).is_empty() and sizes(durations.reversed()).is_empty()
}

test "a run stops short of a hitch" {
  expect sizes(steady(20, 16) + steady(10, 50) + [400] + steady(10, 50)).is_empty()
  expect sizes(steady(20, 16) + steady(10, 50) + [400] + steady(7, 50)) == [18]
}
