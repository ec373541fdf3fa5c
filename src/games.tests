// Made-up games, for the tests. A time is in microseconds, as in the program, unless its name has
// "ms" in it.
//
// Some tests fix a seed because it draws a game that once failed. Any change to what's drawn from
// an Rng, or to the order, gives them another game.
import random
import ./frames { Activity, Frame, Markers, millisecond, second, Target }

// ## Frame by frame

// A frame that has no number or start yet.
pub data Draw { duration: Int, markers: Markers = 0, target: Target? = none }

pub fn Draw.new(ms: Int, markers: Markers = 0) -> Draw {
  Draw { duration: ms * millisecond, markers }
}

pub fn stretch(count: Int, ms: Int, markers: Markers = 0) -> List<Draw> {
  List.filled(count, Draw(ms, markers))
}

// Frames that grow evenly from one duration toward another.
pub fn rise(count: Int, from_ms: Int, to_ms: Int) -> List<Draw> {
  (from, height) = (from_ms * millisecond, (to_ms - from_ms) * millisecond)
  List.filled_by(count, i => Draw { duration: from + ramp(i, 0, count, height) })
}

pub fn loading_screen() -> List<Draw> { stretch(50, 100, frames.loading_screen_bit) }

pub fn aimed_at(target_ms: Int, draws: [Draw]) -> List<Draw> {
  draws.map(draw => Draw { ..draw, target: u32(target_ms * millisecond) })
}

pub fn repeated(times: Int, draws: [Draw]) -> List<Draw> {
  var all = List<Draw>()
  for _ in 0..times { all.extend(draws) }
  all
}

// Returns a long frame, a stall or a spell of judder.
pub fn any_hitch(edit rng: random.Rng, usual_ms: Int) -> List<Draw> {
  match rng.below(3) {
    0 => stretch(1, 100)
    1 => stretch(rng.between(2, 60), 60)
    else => repeated(rng.between(2, 200), stretch(1, 60) + stretch(1, usual_ms))
  }
}

// Returns frames that follow one another with no gap.
pub fn with_draws(draws: [Draw]) -> List<Frame> {
  var drawn = List<Frame>(), start = 0
  for number, draw in draws {
    Draw { duration, markers, target } = draw
    drawn.push(Frame { number, start, duration, markers, target })
    start += duration
  }

  drawn
}

// A shorter way to write frames that have no markers or target:
// `with_ms(steady_ms(20, 16) + [50])`.
pub fn with_ms(durations_ms: [Int]) -> List<Frame> { with_draws(durations_ms.map(ms => Draw(ms))) }

pub fn steady_ms(count: Int, ms: Int) -> List<Int> { List.filled(count, ms) }

// ## By the clock

// Plays for this long. `draw` is given each frame's start. Every frame takes up to half a
// millisecond more than it says.
pub fn simulated(length: Int, draw: fn(Int) -> Draw) -> List<Frame> {
  var rng = random.new(length), drawn = List<Frame>(), start = 0
  while start < length {
    Draw { duration: least, markers, target } = draw(start)
    duration = least + rng.below(500)
    drawn.push(Frame { number: drawn.size, start, duration, markers, target })
    start += duration
  }

  drawn
}

// Plays on for this long. `duration` is given the time from here to each frame's start.
pub fn play_on(edit drawn: List<Frame>, length: Int, duration: fn(Int) -> Int) {
  origin = drawn.last()?.end() else 0
  var at = 0
  while at < length {
    frame = Frame { number: drawn.size, start: origin + at, duration: duration(at) }
    drawn.push(frame)
    at += frame.duration
  }
}

pub fn timed(length: Int, duration: fn(Int) -> Int) -> List<Frame> {
  var drawn = List<Frame>()
  play_on(edit drawn, length, duration)
  drawn
}

pub fn add_loading_screen(edit drawn: List<Frame>) {
  from = drawn.size
  play_on(edit drawn, 5 * second, _ => 100_000)
  for edit frame in drawn[from..] { frame.markers = frames.loading_screen_bit }
}

// Grows evenly from 0 to `height`, as `at` goes from `from` to `to`.
pub fn ramp(at: Int, from: Int, to: Int, height: Int) -> Int {
  height * (at.clamp(from, to) - from) / (to - from)
}

// It has this many long frames, each of which starts as soon as it can after a timer's tick.
pub fn with_timer(period: Int, count: Int, usual_ms: Int) -> List<Frame> {
  var ticks = 0
  simulated(4 * second + count * period, at => {
    if ticks == count or at < 2 * second + ticks * period { return Draw(usual_ms) }
    ticks += 1
    Draw(3 * usual_ms + 10)
  })
}

// ## Event by event

// Something that makes a frame long.
pub data Event { time: Int, markers: Markers = 0 }

// The ticks of a timer, from `first` until just before `end`.
pub fn timer(first: Int, period: Int, end: Int, markers: Markers = 0) -> List<Event> {
  List.filled_by((end - first).ceil_div(period), i => Event { time: first + i * period, markers })
}

// The first frame to start at or after an event takes five times as long, and has its markers.
pub fn with_events(length: Int, events: [Event], usual: Int = 20 * millisecond) -> List<Frame> {
  var due = events.sorted_by(event => -event.time), drawn = List<Frame>(), start = 0
  while start < length {
    var frame = Frame { number: drawn.size, start, duration: usual }
    while due.last() is some(event) and event.time <= start {
      frame.duration = 5 * usual
      frame.markers |= event.markers
      _ = due.pop()
    }

    drawn.push(frame)
    start = frame.end()
  }

  drawn
}

// ## Losses

// Loses datagrams at random.
pub fn with_losses(sent: [Frame], batch_size: Int, chance: F64, seed: Int) -> List<Frame> {
  var rng = random.new(seed), arrived = List<Frame>()
  for batch in sent.chunks(batch_size) {
    if not rng.chance(chance) { arrived.extend(batch) }
  }

  arrived
}

// ## Whole games that several modules are tested on

// Calm play, which is interrupted this many times.
pub fn interrupted(times: Int, calm: [Draw], interruption: [Draw]) -> List<Frame> {
  with_draws(repeated(times, calm + interruption) + calm)
}

pub fn drop_of(count: Int, ms: Int) -> List<Frame> {
  with_ms(steady_ms(1_000, 16) + steady_ms(count, ms) + steady_ms(1_000, 16))
}

pub fn freezing_game(markers: frames.Markers) -> List<Frame> {
  interrupted(5, stretch(2_000, 16), stretch(1, 5_000, markers) + loading_screen())
}

pub fn long_frame_after_save() -> List<Draw> {
  stretch(999, 20) + stretch(1, 20, Activity.saving.bit) + stretch(1, 100)
}

// It has 30 long frames, 10 s apart. Each mark is a distance from those, and the markers there.
pub fn usual_game(marks: [(Int, u8)]) -> List<Frame> {
  var drawn = with_draws(repeated(30, stretch(495, 20) + stretch(1, 100)) + stretch(500, 20))
  for long in 495..30 * 496 by 496 {
    for (distance, markers) in marks { drawn[long + distance].markers = markers }
  }

  drawn
}

pub const usual_moment = "  at 0:09.9 (frame 495): 100.0 ms among frames of 20.0 ms"

// It misses a screen refresh each second.
pub fn missed_refreshes() -> List<Draw> {
  repeated(300, stretch(48, 20) + stretch(1, 40, Activity.graphics.bit)) + stretch(50, 20)
}

// Each run is a count and a duration.
pub fn game_with_target(target: Target, runs: [(Int, Int)]) -> List<Frame> {
  var drawn = List<Frame>()
  for (count, duration) in runs { play_on(edit drawn, count * duration, _ => duration) }
  drawn.map(frame => Frame { ..frame, target })
}

pub fn game_with_one_late_frame() -> List<Frame> {
  game_with_target(20_000, [(1_000, 20_000), (1, 40_000), (1_000, 20_000)])
}

pub fn game_at_half_rate_for(count: Int) -> List<Frame> {
  game_with_target(10_000, [(1_000, 10_000), (count, 20_000), (1_000, 10_000)])
}

pub fn game_that_falls() -> List<Frame> {
  game_with_target(7_000, [(20_000, 7_000), (5_000, 28_000)])
}
