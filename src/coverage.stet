// The parts of a session's time in which a hitch would have been noticed.

// `earlier` is the total length of the spans before this one.
data Span { start: Int, end: Int, earlier: Int }

pub type Coverage { spans: List<Span> = [] }

pub fn Coverage.new() -> Coverage { Coverage {} }

// Time has to be added in order.
pub fn Coverage.add(edit self, start: Int, end: Int) {
  earlier = @total()
  if edit @spans.last() is some(span) and span.end == start {
    span.end = end
  } else {
    @spans.push(Span { start, end, earlier })
  }
}

pub fn Coverage.total(self) -> Int {
  span = @spans.last() else return 0
  span.earlier + span.end - span.start
}

pub fn Coverage.has(self, time: Int) -> Bool { @between(time, time + 1) == 1 }

// How much is covered from `from` up to `to`.
pub fn Coverage.between(self, from: Int, to: Int) -> Int { @before(to) - @before(from) }

fn Coverage.before(self, time: Int) -> Int {
  span = @spans[..@spans.partition_point(each_span => each_span.start < time)].last() else return 0
  span.earlier + min(time, span.end) - span.start
}

test "only covered time is counted" {
  var coverage = Coverage()
  for (start, end) in [(10, 20), (20, 25), (40, 50)] { coverage.add(start, end) }
  expect coverage.total() == 25 and coverage.between(0, 99) == 25
  expect coverage.between(22, 41) == 4 and coverage.between(25, 40) == 0
}
