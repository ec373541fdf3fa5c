// Finds a timer whose beats are bursts of hitches.
//
// In a burst, hitches may come at any time, so they only echo each other by luck. But they keep to
// one part of the timer's cycle. Think of the cycle as a clock's face, and of each hitch as a pull
// toward its place on it. Cycle after cycle they pull the same way, while on the face of a multiple
// of the period they cancel out.
import math { tau }
import ./chance { Share }
import ./coverage { Coverage }
import ./frames { second }

// These are the periods that are searched, in steps of 2%.
const min_period = second
const max_period = 1_200 * second

// Fewer can line up at many periods that they don't have.
const min_hitches = 20

// A cycle is only compared with those that are this close, so a timer may drift or start again.
const memory = 6

// Hundreds of periods are tried, so this is much stricter than the test for a cause.
const min_surprise = 13.0
const min_surprise_of_one_try = 4.5

// A long session makes any slight lean unlikely, so it has to have this much strength for each
// hitch.
const min_strength = 0.15

// Hitches that are only roughly spaced agree a little with the cycles just before them.
const min_agreement = 0.5

// Any closer agreement counts as this, so that it takes five bursts or more.
const max_agreement = 0.999

// `spans` has the times that the bursts take up, which are these shares of the hitches and a cycle.
pub data Bursts { period: Int, spans: Coverage, of_hitches: Share, of_cycle: Share }

// Whether they have more hitches than this many, and than luck would add to those.
pub fn Bursts.has_more_than(self, count: Int) -> Bool {
  if @of_hitches.part <= count { return false }
  others = Share { part: @of_hitches.part - count, whole: @of_hitches.whole - count }
  others.beats_chance(@of_cycle, min_surprise_of_one_try)
}

// `starts` has the hitches' times, and `gaps` has those at which frames went missing, in order.
pub fn find(starts: [Int], judged: Coverage, gaps: [Int]) -> Bursts? {
  var candidates = List<Evidence>(), period = min_period
  while period <= max_period {
    if convincing(starts, judged, period) is some(evidence) { candidates.push(evidence) }
    period += period / 50
  }

  // Short bursts pull as hard at a fraction of their period, and even ones at their hitches'
  // spacing. So it's the longest period that pulls half as hard as any, or the best one near that.
  greatest = (try candidates.max_by(evidence => evidence.strength)).strength
  longest = (try candidates.last_where(evidence => 2.0 * evidence.strength >= greatest)).period
  candidates.retain(evidence => 4 * evidence.period >= 3 * longest)
  own = whole_period(starts, (try candidates.max_by(evidence => evidence.strength)).period)
  if is_patchy_at(gaps, own) { none } else { locate(starts, starts, own) }
}

// The same, where `guide` has some of the hitches, and they seem to come with this period. Another
// timer's bursts can't then pull these ones out of place.
pub fn around(guide: [Int], period: Int, starts: [Int], judged: Coverage, gaps: [Int]) -> Bursts? {
  own = weigh(starts, (try convincing(starts, judged, period)).period).period
  if is_patchy_at(gaps, own) { none } else { locate(guide, starts, own) }
}

fn convincing(starts: [Int], judged: Coverage, period: Int) -> Evidence? {
  rough = weigh(balanced(starts, judged, period), period)
  if rough.strength <= min_strength * F64(starts.size) { return none }
  tuned = weigh(balanced(starts, judged, rough.period), rough.period)
  if tuned.surprise >= min_surprise { tuned } else { none }
}

// If there are few bursts, only a fraction of their period may have been beyond luck.
fn whole_period(starts: [Int], period: Int) -> Int {
  fraction = weigh(starts, period)
  for multiple in reverse 2..=memory {
    whole = weigh(starts, multiple * fraction.period)
    if 3.0 * whole.strength >= 2.0 * fraction.strength
        and whole.surprise >= min_surprise_of_one_try {
      return whole.period
    }
  }

  fraction.period
}

// Leaves out a hitch unless the opposite place in its cycle was judged too. Then random hitches
// cancel out, even over a connection that drops out regularly.
fn balanced(starts: [Int], judged: Coverage, period: Int) -> List<Int> {
  starts.filter(start => judged.has(start - start % period + (start + period / 2) % period))
}

// A patchy connection hides stalls and cuts up judder, though its time counts as judged. So if the
// gaps come in bursts with this period, the hitches may only seem to.
fn is_patchy_at(gaps: [Int], period: Int) -> Bool {
  evidence = weigh(gaps, period)
  evidence.surprise >= min_surprise_of_one_try
    and evidence.strength >= 1.5 * evidence.tries
    and evidence.strength >= min_strength / 2.0 * F64(gaps.size)
}

// `strength` is how many hitches' worth of pull went the same way as in the cycles before, and
// `tries` is how many cycles had any before them.
data Evidence { period: Int, tries: F64 = 0.0, strength: F64 = 0.0, surprise: F64 = 0.0 }

// The period that's returned is the one that was tried, corrected by how late the cycles came.
fn weigh(starts: [Int], period: Int) -> Evidence {
  cycles = cycles_of(starts, period)
  var tries = 0.0, agreement = 0.0, strength = 0.0, lateness = 0.0, cycles_waited = 0.0
  for at, cycle in cycles {
    earlier = near(cycles[..at].last_items(memory), cycle.number)
    (x, y) = (earlier.sum(other => other.x), earlier.sum(other => other.y))
    (force, earlier_force) = (force_of(cycle.x, cycle.y), force_of(x, y))
    if force == 0.0 or earlier_force == 0.0 { continue }
    along = (cycle.x * x + cycle.y * y) / earlier_force
    tries += 1.0
    agreement += along / force
    strength += along
    lateness += (cycle.y * x - cycle.x * y) / earlier_force
    cycles_waited += force * F64(earlier.sum(other => cycle.number - other.number))
      / F64(earlier.size)
  }

  if agreement <= min_agreement * tries or strength <= 0.0 { return Evidence { period } }

  // This is within a few percent of Chernoff's bound, for cycles that each pull a random way.
  square = min(agreement / tries, max_agreement).powi(2)
  surprise = tries * (square - (1.0 - square).ln()) / 2.0
  Evidence { period: period + time_at(lateness / cycles_waited, period), tries, strength, surprise }
}

// A burst's middle is where the guide's cycles around it pull.
fn locate(guide: [Int], starts: [Int], period: Int) -> Bursts? {
  cycles = cycles_of(guide, period)
  half = period / 2
  var middles = List<Int>(), distances = List<Int>()
  for start in starts {
    around = near(cycles, start / period)
    if around.size < 2 { continue }
    offset = (start - time_at(direction(around), period) + half).floor_mod(period) - half
    middles.push(start - offset)
    distances.push(offset.abs())
  }

  // It reaches as far as the hitches beat luck the most, and a quarter further for its stragglers.
  // If most bursts are one hitch, that would leave out the rest, so it takes a tenth of a cycle or
  // more.
  distances.sort()
  surprises = List.filled_by(distances.size, i => {
    within = Share { part: i + 1, whole: distances.size }
    within.surprise(Share { part: distances[i] + 1, whole: half + 1 })
  })

  reach =
    (distances[try surprises.find_max_by(surprise => surprise)] * 5 / 4).clamp(period / 20, half)
  of_hitches = Share { part: distances.count(distance => distance <= reach), whole: starts.size }
  if of_hitches.part < min_hitches { return none }
  var spans = Coverage()
  for middle in middles.sorted() { spans.add(middle - reach, middle + reach + 1) }
  Bursts { period, spans, of_hitches, of_cycle: Share { part: reach, whole: half } }
}

// ## The clock's face

// `x` and `y` are the total pull of its hitches.
data Cycle { number: Int, x: F64 = 0.0, y: F64 = 0.0 }

// Returns those that have hitches, in order.
fn cycles_of(starts: [Int], period: Int) -> List<Cycle> {
  var cycles = List<Cycle>()
  for start in starts {
    number = start / period
    if cycles.last()?.number != number { cycles.push(Cycle { number }) }
    angle = tau * F64(start % period) / F64(period)
    edit cycle = cycles[cycles.size - 1]
    cycle.x += angle.cos()
    cycle.y += angle.sin()
  }

  cycles
}

fn near(cycles: [Cycle], number: Int) -> [Cycle] {
  from = cycles.partition_point(cycle => cycle.number < number - memory)
  cycles[from..cycles.partition_point(cycle => cycle.number <= number + memory)]
}

fn force_of(x: F64, y: F64) -> F64 { (x * x + y * y).sqrt() }

// The angle at which they pull together.
fn direction(cycles: [Cycle]) -> F64 {
  cycles.sum(cycle => cycle.y).atan2(cycles.sum(cycle => cycle.x))
}

fn time_at(angle: F64, period: Int) -> Int {
  (angle / tau * F64(period)).round().to_int() else panic("an angle is finite")
}
