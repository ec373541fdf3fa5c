// Finds hitches that come at a regular period, among other hitches and despite missing beats.
//
// A search takes one rhythm at a time from the hitches that are in none yet:
// 1. echoes.stet proposes a rhythm of single hitches, and bursts.stet one of bursts.
// 2. timers.stet says whether the proposal is right, or is really made of other timers.
// 3. merging.stet adds the result to the rhythms that are known.
part echoes, merging, timers

import ./bursts { Bursts }
import ./chance { Share }
import ./coverage { Coverage }
import ./frames { Activity, millisecond, second }
import ./hitches { Hitch, max_pause_in_hitch }
import ./median

const max_rhythms_per_search = 6

// It takes three echoes to make a rhythm, and seven to overrule another reading of its hitches.
const min_echoes_in_chain = 3
const min_echoes_in_plain_rhythm = 7

// A chain goes on past this many beats that were lost, skipped or spent on a loading screen.
const max_missed_beats = 6

pub data Rhythm { period: Int, hitches: List<Hitch>, has_bursts: Bool = false }

// Whether two of its hitches are at most a period and a tenth apart.
fn Rhythm.shows_beat(self) -> Bool {
  any i in 1..@hitches.size {
    0 < 10 * (@hitches[i].start - @hitches[i - 1].start) <= 11 * @period
  }
}

fn Rhythm.delays(self) -> List<Int> {
  List.filled_by(@hitches.size - 1, i => @hitches[i + 1].start - @hitches[i].start)
}

fn are_alike(period: Int, other: Int) -> Bool { 50 * (other - period).abs() <= period }

// How many periods come nearest to this time.
fn nearest_multiple(time: Int, period: Int) -> Int { (time + period / 2) / period }

// Whether no two have periods within 2% of each other.
pub spec fn are_distinct(list: [Rhythm]) -> Bool {
  every later in 0..list.size {
    every earlier in 0..later {
      50 * (list[later].period - list[earlier].period).abs() > list[earlier].period
    }
  }
}

// Whether each has two hitches that are at most a tenth further apart than its period.
pub spec fn are_no_fractions(list: [Rhythm]) -> Bool {
  every rhythm in list {
    any earlier in rhythm.hitches {
      any later in rhythm.hitches {
        earlier.start < later.start and 100 * (later.start - earlier.start) <= 110 * rhythm.period
      }
    }
  }
}

// Hitches start on frames, so their times are only as exact as the `frame_time` before them.
// `gaps` has the time at which each gap in the play begins. `hitches` has all whose start was seen,
// in a rhythm or not.
pub data Timing { judged: Coverage, gaps: List<Int>, frame_time: Int, hitches: List<Hitch> }

// ## The search

// Returns the rhythms of all the hitches, and then any more that each cause's have. No hitch is in
// two. Every hitch has to start in judged time.
pub fn find(take timing: Timing, causes: [Activity]) -> List<Rhythm> {
  claim are_distinct(result)
  claim are_no_fractions(result)

  var known = List<Rhythm>(), among_all = Search(timing)
  among_all.run(edit known)

  // A cause's rhythm may be drowned out among all the hitches, so its own are searched again.
  for cause in causes {
    var among_own = among_all.split_off(cause)
    among_own.run(edit known)
  }

  known
}

// `free` has the hitches that are searched and are in no rhythm yet. Each search has its own
// `timing`, since bursts take their time out of it along with their hitches. That way the free
// hitches always start in judged time, which `weigh` relies on.
data Search { free: List<Hitch>, timing: Timing }

fn Search.new(take timing: Timing) -> Search { Search { free: timing.hitches, timing } }

// Moves the cause's free hitches into a search of their own.
fn Search.split_off(edit self, cause: Activity) -> Search {
  own = @free.filter(hitch => hitch.involves(cause))
  @free.retain(hitch => not hitch.involves(cause))
  Search { free: own, timing: @timing }
}

fn Search.run(edit self, edit known: List<Rhythm>) {
  claim if are_distinct(old known) { are_distinct(known) }
  claim if are_no_fractions(old known) { are_no_fractions(known) }

  var count = 0
  while count < max_rhythms_per_search {
    next = @next_rhythms()
    if next.is_empty() { break }
    for rhythm in next.first_items(max_rhythms_per_search - count) {
      @free = without(@free, rhythm.hitches)
      record(rhythm, @timing, edit known)
      count += 1
    }
  }
}

// Returns the first candidate that holds up, or the timers that it's made of.
fn Search.next_rhythms(edit self) -> List<Rhythm> {
  for candidate in next_candidates(@free, @timing) {
    match reading_of(candidate.rhythm, @free, @timing) {
      :no_rhythm => continue
      :timers(timers) => return timers
      :as_found => {
        // The search can't see what bursts cover, and mustn't take it for a regular calm.
        if candidate.burst_times is some(times) { @timing.judged = @timing.judged.without(times) }
        return [candidate.rhythm]
      }
    }
  }

  []
}

// ## Choosing between echoes and bursts

// A rhythm that the hitches seem to have. If it has bursts, they take up the `burst_times`.
data Candidate { rhythm: Rhythm, burst_times: Coverage? = none }

// Returns up to one of bursts, and then up to one of echoes.
fn next_candidates(free: [Hitch], timing: Timing) -> List<Candidate> {
  var found = List<Candidate>()
  by_echoes = strongest(free, timing)
  if bursts_before(by_echoes, free, timing) is some(Bursts { period, spans, .. }) {
    members = free.filter(hitch => spans.has(hitch.start))
    rhythm = Rhythm { period, hitches: members, has_bursts: true }
    found.push(Candidate { rhythm, burst_times: spans })
  }

  if by_echoes is some(rhythm) { found.push(Candidate { rhythm }) }
  found
}

// Hitches in bursts echo each other near any multiple of their period. So bursts come first, unless
// the echoes plainly show a timer of single hitches.
fn bursts_before(by_echoes: Rhythm?, found: [Hitch], timing: Timing) -> Bursts? {
  starts = starts_of(found)
  if by_echoes is some(rhythm) and rhythm.has_most_beats(timing) {
    around =
      bursts.around(starts_of(rhythm.hitches), rhythm.period, starts, timing.judged, timing.gaps)
    has_company = around is some(whole) and whole.has_more_than(rhythm.hitches.size)
    if rhythm.has_single_hitches(timing) and not has_company { return none }

    // If it's only a small part of the bursts, it may be a chain that luck drew through them.
    if around is some(whole) and whole.of_hitches.part < 2 * rhythm.hitches.size { return whole }
  }

  bursts.find(starts, timing.judged, timing.gaps)
}

fn Rhythm.has_most_beats(self, timing: Timing) -> Bool {
  time = timing.judged.between(@hitches[0].start, @hitches[@hitches.size - 1].start)
  4 * @hitches.size >= 3 * (time / @period)
}

// Whether the next of its hitches usually comes a whole period later.
fn Rhythm.has_single_hitches(self, timing: Timing) -> Bool {
  tolerance = timing.beat(@period, :rough).tolerance()
  echoes = @delays().count(delay => (delay - @period).abs() <= tolerance)
  tries = @hitches.count(hitch => timing.judged.has(hitch.start + @period))
  echoes >= min_echoes_in_plain_rhythm and 4 * echoes >= 3 * tries
}

// ## Lists of hitches

// Returns those of these hitches that are in none of the rhythms.
pub fn outside(known: [Rhythm], found: [Hitch]) -> List<Hitch> {
  found.filter(hitch => not known.any(rhythm => is_among(rhythm.hitches, hitch)))
}

// `found` has to be in order.
fn is_among(found: [Hitch], hitch: Hitch) -> Bool {
  found.get(found.partition_point(other => other.first < hitch.first))?.first == hitch.first
}

fn without(found: [Hitch], taken: [Hitch]) -> List<Hitch> {
  found.filter(hitch => not is_among(taken, hitch))
}

fn starts_of(found: [Hitch]) -> List<Int> { found.map(hitch => Int(hitch.start)) }
