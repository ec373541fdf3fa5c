// Finds hitches that come at a regular period, among other hitches and despite missing beats.
//
// A hitch has an "echo" if another comes one period after it. A period is a rhythm if far more
// hitches have echoes than chance would explain, and those echoes join up in chains. Bursts of
// hitches have a search of their own.
part merging, timers

import ./bursts { Bursts }
import ./chance { Share }
import ./coverage { Coverage }
import ./frames { Activity, millisecond, second }
import ./hitches { Hitch, max_pause_in_hitch }

// These are the periods that are searched. A faster rhythm is found through a multiple of its own.
const min_period = 200 * millisecond
const max_period = 1_200 * second

const max_rhythms_per_search = 6

// Thousands of periods are tried, so this is much stricter than the test for a cause.
const min_surprise = 13.0

const min_echoes_in_chain = 3
const min_echoes_in_plain_rhythm = 7
const max_pause_in_burst = second

// Chances are counted in these parts.
const certain = 10_000

// A chain goes on past this many beats that were lost, skipped or spent on a loading screen.
const max_missed_beats = 6

// The largest multiple of a period that's checked for, so that it isn't mistaken for the period.
const max_multiple = 30

// How far an echo may be from its beat. A timer is exact, and a garbage collector is often rough.
table Precision | per_mille: Int | min_period: Int {
  exact         | 4              | 5 * second
  close         | 20             | second
  rough         | 100            | min_period
}

pub data Rhythm { period: Int, hitches: List<Hitch>, has_bursts: Bool = false }

// Whether two of its hitches are at most a period and a tenth apart.
fn Rhythm.shows_beat(self) -> Bool {
  any i in 1..@hitches.size {
    0 < 10 * (@hitches[i].start - @hitches[i - 1].start) <= 11 * @period
  }
}

fn are_alike(period: Int, other: Int) -> Bool { 50 * (other - period).abs() <= period }

// Whether no two have periods within 2% of each other.
pub spec fn are_distinct(list: [Rhythm]) -> Bool {
  every later in 0..list.size {
    every earlier in 0..later {
      50 * (list[later].period - list[earlier].period).abs() > list[earlier].period
    }
  }
}

// Whether each has two hitches that are at most a tenth further apart than its period.
pub spec fn are_no_fractions(list: [Rhythm]) -> Bool {
  every rhythm in list {
    any earlier in rhythm.hitches {
      any later in rhythm.hitches {
        earlier.start < later.start and 100 * (later.start - earlier.start) <= 110 * rhythm.period
      }
    }
  }
}

// Hitches start on frames, so their times are only as exact as the `frame_time` before them.
// `gaps` has the time at which each gap in the play begins. `hitches` has all whose start was seen,
// in a rhythm or not.
pub data Timing { judged: Coverage, gaps: List<Int>, frame_time: Int, hitches: List<Hitch> }

data Beat { period: Int, precision: Precision, frame_time: Int }

fn Timing.beat(self, period: Int, precision: Precision) -> Beat {
  Beat { period, precision, frame_time: @frame_time }
}

// `echoes` is out of the hitches that had any chance of one.
data Evidence { beat: Beat, echoes: Share, by_chance: Share }

fn Evidence.surprise(self) -> F64 { @echoes.surprise(@by_chance) }

// Returns the rhythms of all the hitches, and then any more that each cause's have. No hitch is in
// two. Every hitch has to start in judged time.
pub fn find(timing: Timing, causes: [Activity]) -> List<Rhythm> {
  claim are_distinct(result)
  claim are_no_fractions(result)

  var known = List<Rhythm>(), among_all = Search(timing)
  among_all.run(edit known)

  // A cause's rhythm may be drowned out among all the hitches, so its own are searched again.
  for cause in causes {
    var among_own = among_all.split_off(cause)
    among_own.run(edit known)
  }

  known
}

// `free` has the hitches that are searched and are in no rhythm yet. Each search has its own
// `timing`, since bursts take their time out of it along with their hitches. That way the free
// hitches always start in judged time, which `weigh` relies on.
data Search { free: List<Hitch>, timing: Timing }

fn Search.new(timing: Timing) -> Search { Search { free: timing.hitches, timing } }

// Moves the cause's free hitches into a search of their own.
fn Search.split_off(edit self, cause: Activity) -> Search {
  own = @free.filter(hitch => hitch.involves(cause))
  @free.retain(hitch => not hitch.involves(cause))
  Search { free: own, timing: @timing }
}

fn Search.run(edit self, edit known: List<Rhythm>) {
  claim if are_distinct(old known) { are_distinct(known) }
  claim if are_no_fractions(old known) { are_no_fractions(known) }

  var count = 0
  while count < max_rhythms_per_search {
    next = @next_rhythms()
    if next.is_empty() { break }
    for rhythm in next.first_items(max_rhythms_per_search - count) {
      @free = without(@free, rhythm.hitches)
      record(rhythm, @timing, edit known)
      count += 1
    }
  }
}

// Returns the first candidate that holds up, or the timers that it's made of.
fn Search.next_rhythms(edit self) -> List<Rhythm> {
  for candidate in next_candidates(@free, @timing) {
    match reading_of(candidate.rhythm, @free, @timing) {
      :no_rhythm => continue
      :timers(timers) => return timers
      :as_found => {
        // The search can't see what bursts cover, and mustn't take it for a regular calm.
        if candidate.burst_times is some(times) { @timing.judged = @timing.judged.without(times) }
        return [candidate.rhythm]
      }
    }
  }

  []
}

// A rhythm that the hitches seem to have. If it has bursts, they take up the `burst_times`.
data Candidate { rhythm: Rhythm, burst_times: Coverage? = none }

// Returns up to one of bursts, and then up to one of echoes.
fn next_candidates(free: [Hitch], timing: Timing) -> List<Candidate> {
  var found = List<Candidate>()
  by_echoes = strongest(free, timing)
  if bursts_before(by_echoes, free, timing) is some(Bursts { period, spans, .. }) {
    members = free.filter(hitch => spans.has(hitch.start))
    rhythm = Rhythm { period, hitches: members, has_bursts: true }
    found.push(Candidate { rhythm, burst_times: spans })
  }

  if by_echoes is some(rhythm) { found.push(Candidate { rhythm }) }
  found
}

// Returns those of these hitches that are in none of the rhythms.
pub fn outside(known: [Rhythm], found: [Hitch]) -> List<Hitch> {
  found.filter(hitch => not known.any(rhythm => is_among(rhythm.hitches, hitch)))
}

// `found` has to be in order.
fn is_among(found: [Hitch], hitch: Hitch) -> Bool {
  found.get(found.partition_point(other => other.first < hitch.first))?.first == hitch.first
}

fn without(found: [Hitch], taken: [Hitch]) -> List<Hitch> {
  found.filter(hitch => not is_among(taken, hitch))
}

// Hitches in bursts echo each other near any multiple of their period. So bursts come first, unless
// the echoes plainly show a timer of single hitches.
fn bursts_before(by_echoes: Rhythm?, found: [Hitch], timing: Timing) -> Bursts? {
  starts = starts_of(found)
  if by_echoes is some(rhythm) and rhythm.has_most_beats(timing) {
    around =
      bursts.around(starts_of(rhythm.hitches), rhythm.period, starts, timing.judged, timing.gaps)
    has_company = around is some(whole) and whole.has_more_than(rhythm.hitches.size)
    if rhythm.has_single_hitches(timing) and not has_company { return none }

    // If it's only a small part of the bursts, it may be a chain that luck drew through them.
    if around is some(whole) and whole.of_hitches.part < 2 * rhythm.hitches.size { return whole }
  }

  bursts.find(starts, timing.judged, timing.gaps)
}

fn Rhythm.delays(self) -> List<Int> {
  List.filled_by(@hitches.size - 1, i => @hitches[i + 1].start - @hitches[i].start)
}

fn starts_of(found: [Hitch]) -> List<Int> { found.map(hitch => Int(hitch.start)) }

fn Rhythm.has_most_beats(self, timing: Timing) -> Bool {
  time = timing.judged.between(@hitches[0].start, @hitches[@hitches.size - 1].start)
  4 * @hitches.size >= 3 * (time / @period)
}

// Whether the next of its hitches usually comes a whole period later.
fn Rhythm.has_single_hitches(self, timing: Timing) -> Bool {
  tolerance = timing.beat(@period, :rough).tolerance()
  echoes = @delays().count(delay => (delay - @period).abs() <= tolerance)
  tries = @hitches.count(hitch => timing.judged.has(hitch.start + @period))
  echoes >= min_echoes_in_plain_rhythm and 4 * echoes >= 3 * tries
}

// How many periods come nearest to this time.
fn nearest_multiple(time: Int, period: Int) -> Int { (time + period / 2) / period }

fn strongest(found: [Hitch], timing: Timing) -> Rhythm? {
  candidates = beats_to_try(found, timing).filter_map(beat => weigh(found, timing.judged, beat))
  for candidate in candidates.sorted_by(evidence => -evidence.surprise()) {
    if confirm(found, timing.judged, candidate) is some(rhythm) {
      return fundamental(found, timing, rhythm)
    }
  }

  none
}

fn beats_to_try(found: [Hitch], timing: Timing) -> List<Beat> {
  if found.size <= min_echoes_in_chain { return [] }
  span = found[found.size - 1].start - found[0].start
  var beats = List<Beat>()
  for precision in Precision.all {
    var beat = timing.beat(precision.min_period, precision)

    // Once a beat is wider than the average pause between hitches, nearly all have echoes anyway.
    while beat.period <= max_period and 2 * beat.tolerance() * (found.size - 1) <= span {
      beats.push(beat)
      beat.period += beat.tolerance() / 2
    }
  }

  beats
}

// Two delays of an exact timer can be a frame apart, and a little more since frames vary.
fn Beat.tolerance(self) -> Int {
  max(@period * @precision.per_mille / 1_000, @frame_time * 5 / 4)
}

// Returns none unless there are too many echoes for chance. Chance is judged for each hitch from
// how many others are within half a period of its beat, and from how much of that time was judged.
// So neither a busy scene nor a connection that drops out regularly makes a rhythm.
fn weigh(found: [Hitch], judged: Coverage, beat: Beat) -> Evidence? {
  half = beat.period / 2
  tolerance = beat.tolerance()
  var tries = 0, echoes = 0, chances = 0
  var near_from = 0, near_to = 0, on_beat = 0
  for at, hitch in found {
    // A burst gets one try, or a few bursts that lined up by luck would look like many echoes.
    if at > 0 and hitch.start - found[at - 1].start < min(max_pause_in_burst, half / 2) { continue }
    due = hitch.start + beat.period

    // No other hitch can start before this, and random ones bunch up just after it.
    earliest = hitch.end + max_pause_in_hitch
    if due - 2 * tolerance < earliest { continue }
    near_from = skip_to(found, near_from, due - half)
    near_to = skip_to(found, near_to, due + half)
    if near_from == near_to { continue }
    tries += 1

    time_on_beat = judged.between(due - tolerance, due + tolerance + 1)
    time_near = judged.between(max(due - half, earliest), due + half)
    chances += min((certain * time_on_beat).ceil_div(time_near) * (near_to - near_from), certain)

    on_beat = skip_to(found, on_beat, due - tolerance)
    if on_beat < found.size and found[on_beat].start <= due + tolerance { echoes += 1 }
  }

  seen = Share { part: echoes, whole: tries }
  by_chance = Share { part: chances, whole: certain * tries }
  if not seen.beats_chance(by_chance, min_surprise) { return none }
  Evidence { beat, echoes: seen, by_chance }
}

// Returns the position of the first hitch, from `from` on, that starts at `time` or later.
fn skip_to(found: [Hitch], from: Int, time: Int) -> Int {
  var at = from
  while at < found.size and found[at].start < time { at += 1 }
  at
}

// Returns the position of the hitch that's nearest to `due`, if that's on the beat.
fn hitch_on_beat(found: [Hitch], beat: Beat, due: Int) -> Int? {
  hitch_near(found, due, beat.tolerance())
}

fn hitch_near(found: [Hitch], due: Int, tolerance: Int) -> Int? {
  from = found.partition_point(hitch => hitch.start < due - tolerance)
  to = found.partition_point(hitch => hitch.start <= due + tolerance)
  from + try found[from..to].find_min_by(hitch => (hitch.start - due).abs())
}

// The periods that are tried are only near the real one, which is the usual delay of an echo.
fn tuned(found: [Hitch], beat: Beat) -> Beat {
  delays = found.filter_map(hitch => {
    found[try hitch_on_beat(found, beat, hitch.start + beat.period)].start - hitch.start
  })

  Beat { ..beat, period: delays.sorted()[delays.size / 2] }
}

// Hitches that come in pairs have echoes too. In a rhythm, chains account for most of the echoes
// that chance doesn't.
fn confirm(found: [Hitch], judged: Coverage, evidence: Evidence) -> Rhythm? {
  beat = tuned(found, evidence.beat)
  var is_taken = List.filled(found.size, false), members = List<Hitch>(), delays = List<Int>()
  for first in 0..found.size {
    if is_taken[first] { continue }
    chain = follow_chain(found, beat, first, edit is_taken)
    if chain.keeps_beat(beat, judged) {
      members.append(chain.hitches)
      delays.append(chain.delays)
    }
  }

  unexplained = evidence.echoes.part - evidence.by_chance.part / certain
  if delays.is_empty() or 2 * delays.size < unexplained { return none }
  members.sort_by(hitch => hitch.start)
  Rhythm { period: delays.sum() / delays.size, hitches: members }
}

// `delays` has the time between each two hitches that are on consecutive beats.
data Chain { hitches: List<Hitch> = [], delays: List<Int> = [] }

// Two rhythms together can touch a third beat now and then, but few of their hitches echo on it.
// A hitch whose next beat was lost had no chance to.
fn Chain.keeps_beat(self, beat: Beat, judged: Coverage) -> Bool {
  if @delays.size < min_echoes_in_chain { return false }
  tries = @hitches.count(hitch => judged.has(hitch.start + beat.period))
  3 * @delays.size >= tries
}

fn follow_chain(found: [Hitch], beat: Beat, first: Int, edit is_taken: [Bool]) -> Chain {
  var chain = Chain { hitches: [found[first]] }, latest = found[first].start, missed = 0
  while missed <= max_missed_beats {
    due = latest + (missed + 1) * beat.period
    if hitch_on_beat(found, beat, due) is some(next) and not is_taken[next] {
      is_taken[next] = true
      chain.hitches.push(found[next])
      if missed == 0 { chain.delays.push(found[next].start - latest) }
      latest = found[next].start
      missed = 0
    } else {
      missed += 1
    }
  }

  chain
}

// Hitches that come every 2 seconds also come every 4 and every 6.
fn fundamental(found: [Hitch], timing: Timing, take rhythm: Rhythm) -> Rhythm {
  var fastest = rhythm
  loop {
    fastest = faster_rhythm(found, timing, fastest) else return with_own_period(fastest, timing)
  }
}

fn faster_rhythm(found: [Hitch], timing: Timing, rhythm: Rhythm) -> Rhythm? {
  for multiple in reverse 2..=min(max_multiple, rhythm.period / min_period) {
    period = rhythm.period / multiple
    precisions = Precision.all.filter(precision => precision.min_period <= period)
    candidates = precisions.filter_map(
      precision => weigh(found, timing.judged, timing.beat(period, precision))
    )
    best = candidates.max_by(evidence => evidence.surprise()) else continue
    if confirm(found, timing.judged, best) is some(faster) { return faster }
  }

  none
}

// A rhythm can be found at a multiple of its period, as several chains that take turns. If so, its
// own hitches come at an even fraction of that for most of the time, apart from missed beats.
fn with_own_period(take rhythm: Rhythm, timing: Timing) -> Rhythm {
  longest = rhythm.period + timing.beat(rhythm.period, :rough).tolerance()
  delays = rhythm.delays().filter(delay => delay <= longest)
  if delays.is_empty() { return rhythm }
  multiple = nearest_multiple(rhythm.period, median_by_time(delays))
  if multiple < 2 { return rhythm }
  beat = timing.beat(rhythm.period / multiple, :rough)
  on_beat = delays.filter(delay => (delay - beat.period).abs() <= beat.tolerance())
  if 2 * on_beat.sum() <= delays.sum() { return rhythm }
  Rhythm { ..rhythm, period: on_beat.sum() / on_beat.size }
}

// Half of the time is spent in delays that are no longer than this one.
fn median_by_time(delays: [Int]) -> Int {
  var left = delays.sum() / 2
  for delay in delays.sorted() {
    if delay >= left { return delay }
    left -= delay
  }

  panic("a rhythm has delays")
}
