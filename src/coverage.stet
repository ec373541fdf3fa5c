// The parts of a session's time in which a hitch would have been noticed.

// `earlier` is the total length of the spans before this one.
data Span { start: Int, end: Int, earlier: Int }

pub type Coverage { spans: List<Span> = [] }

pub fn Coverage.new() -> Coverage { Coverage {} }

// Time has to be added in order of both its start and its end. It may overlap.
pub fn Coverage.add(edit self, start: Int, end: Int) {
  earlier = @total()
  if edit @spans.last() is some(span) and span.end >= start {
    span.end = end
  } else {
    @spans.push(Span { start, end, earlier })
  }
}

pub fn Coverage.total(self) -> Int {
  span = @spans.last() else return 0
  span.earlier + span.end - span.start
}

pub fn Coverage.has(self, time: Int) -> Bool { @between(time, time + 1) == 1 }

// How much is covered from `from` up to `to`.
pub fn Coverage.between(self, from: Int, to: Int) -> Int { @before(to) - @before(from) }

pub fn Coverage.without(self, holes: Coverage) -> Coverage {
  var rest = Coverage()
  for span in @spans {
    var from = span.start
    for hole in holes.spans[holes.spans.partition_point(other => other.end <= span.start)..] {
      if hole.start >= span.end { break }
      if from < hole.start { rest.add(from, hole.start) }
      from = hole.end
    }

    if from < span.end { rest.add(from, span.end) }
  }

  rest
}

fn Coverage.before(self, time: Int) -> Int {
  span = @spans[..@spans.partition_point(each_span => each_span.start < time)].last() else return 0
  span.earlier + min(time, span.end) - span.start
}

test "only covered time is counted" {
  var coverage = Coverage()
  for (start, end) in [(10, 20), (20, 25), (40, 50)] { coverage.add(start, end) }
  expect coverage.total() == 25 and coverage.between(0, 99) == 25
  expect coverage.between(22, 41) == 4 and coverage.between(25, 40) == 0
}

test "holes take out just their own time" (covered: [Bool; 12], hidden: [Bool; 12]) {
  var coverage = Coverage(), holes = Coverage()
  for time in 0..12 {
    if covered[time] { coverage.add(time, time + 1) }
    if hidden[time] { holes.add(time, time + 1) }
  }

  rest = coverage.without(holes)
  for time in 0..12 {
    expect rest.has(time) == (covered[time] and not hidden[time])
  }
}
