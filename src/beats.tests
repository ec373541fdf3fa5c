// Made-up hitches at given times, for testing rhythms without drawing every frame.
import random
import ./coverage { Coverage }
import ./frames { millisecond }
import ./hitches { Hitch }
import ./rhythms { Timing }

pub const frame_time = 16 * millisecond

// Each hitch starts up to a frame late. Those that would be one hitch are left out.
pub fn at_times(times_ms: [Int]) -> List<Hitch> {
  var rng = random.new(times_ms.size), found = List<Hitch>()
  for time in times_ms.sorted() {
    start = time * millisecond + rng.below(frame_time)
    if found.last() is some(latest) and start <= latest.end + 100 * millisecond { continue }
    at = found.size
    length = 50 * millisecond
    found.push(Hitch {
      first: at,
      last: at,
      worst: at,
      long_frames: 1,
      start,
      end: start + length,
      length,
      markers: 0,
    })
  }

  found
}

pub fn beats_ms(period_ms: Int, count: Int) -> List<Int> {
  List.filled_by(count, i => 777 + i * period_ms)
}

pub fn random_ms(count: Int, length_ms: Int, seed: Int) -> List<Int> {
  var rng = random.new(seed)
  List.filled_by(count, _ => rng.below(length_ms))
}

pub fn all_the_time() -> Coverage {
  var judged = Coverage()
  judged.add(0, frames.max_time)
  judged
}

// Whether hitches at these times have rhythms with just these periods, to within 1%.
pub fn finds_periods(
  times_ms: [Int],
  periods_ms: [Int],
  judged: Coverage = all_the_time(),
) -> Bool {
  found = rhythms.find(Timing { judged, gaps: [], frame_time, hitches: at_times(times_ms) }, [])
  periods = found.map(rhythm => rhythm.period).sorted()
  periods.size == periods_ms.size
    and every i, period in periods { (period - periods_ms[i] * millisecond).abs() <= period / 100 }
}
