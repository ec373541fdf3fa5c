// Finds the strongest rhythm of single hitches.
//
// A hitch has an "echo" if another comes one period after it. A period is a rhythm if far more
// hitches have echoes than chance would explain, and those echoes join up in chains.
part of rhythms

// These are the periods that are searched. A faster rhythm is found through a multiple of its own.
const min_period = 200 * millisecond
const max_period = 1_200 * second

// Thousands of periods are tried, so this is much stricter than the test for a cause.
const min_surprise = 13.0

const max_pause_in_burst = second

// Chances are counted in these parts.
const certain = 10_000

// The largest multiple of a period that's checked for, so that it isn't mistaken for the period.
const max_multiple = 30

// How far an echo may be from its beat. A timer is exact, and a garbage collector is often rough.
table Precision | per_mille: Int | min_period: Int {
  exact         | 4              | 5 * second
  close         | 20             | second
  rough         | 100            | min_period
}

data Beat { period: Int, precision: Precision, frame_time: Int }

fn Timing.beat(self, period: Int, precision: Precision) -> Beat {
  Beat { period, precision, frame_time: @frame_time }
}

// `echoes` is out of the hitches that had any chance of one.
data Evidence { beat: Beat, echoes: Share, by_chance: Share }

fn Evidence.surprise(self) -> F64 { @echoes.surprise(@by_chance) }

fn strongest(found: [Hitch], timing: Timing) -> Rhythm? {
  candidates = beats_to_try(found, timing).filter_map(beat => weigh(found, timing.judged, beat))
  for candidate in candidates.sorted_by(evidence => -evidence.surprise()) {
    if confirm(found, timing.judged, candidate) is some(rhythm) {
      return fundamental(found, timing, rhythm)
    }
  }

  none
}

fn beats_to_try(found: [Hitch], timing: Timing) -> List<Beat> {
  if found.size <= min_echoes_in_chain { return [] }
  span = found[found.size - 1].start - found[0].start
  var beats = List<Beat>()
  for precision in Precision.all {
    var beat = timing.beat(precision.min_period, precision)

    // Once a beat is wider than the average pause between hitches, nearly all have echoes anyway.
    while beat.period <= max_period and 2 * beat.tolerance() * (found.size - 1) <= span {
      beats.push(beat)
      beat.period += beat.tolerance() / 2
    }
  }

  beats
}

// Two delays of an exact timer can be a frame apart, and a little more since frames vary.
fn Beat.tolerance(self) -> Int {
  max(@period * @precision.per_mille / 1_000, @frame_time * 5 / 4)
}

// Returns none unless there are too many echoes for chance. Chance is judged for each hitch from
// how many others are within half a period of its beat, and from how much of that time was judged.
// So neither a busy scene nor a connection that drops out regularly makes a rhythm.
fn weigh(found: [Hitch], judged: Coverage, beat: Beat) -> Evidence? {
  half = beat.period / 2
  tolerance = beat.tolerance()
  var tries = 0, echoes = 0, chances = 0
  var near_from = 0, near_to = 0, on_beat = 0
  for at, hitch in found {
    // A burst gets one try, or a few bursts that lined up by luck would look like many echoes.
    if at > 0 and hitch.start - found[at - 1].start < min(max_pause_in_burst, half / 2) { continue }
    due = hitch.start + beat.period

    // No other hitch can start before this, and random ones bunch up just after it.
    earliest = hitch.end + max_pause_in_hitch
    if due - 2 * tolerance < earliest { continue }
    near_from = skip_to(found, near_from, due - half)
    near_to = skip_to(found, near_to, due + half)
    if near_from == near_to { continue }
    tries += 1

    time_on_beat = judged.between(due - tolerance, due + tolerance + 1)
    time_near = judged.between(max(due - half, earliest), due + half)
    chances += min((certain * time_on_beat).ceil_div(time_near) * (near_to - near_from), certain)

    on_beat = skip_to(found, on_beat, due - tolerance)
    if on_beat < found.size and found[on_beat].start <= due + tolerance { echoes += 1 }
  }

  seen = Share { part: echoes, whole: tries }
  by_chance = Share { part: chances, whole: certain * tries }
  if not seen.beats_chance(by_chance, min_surprise) { return none }
  Evidence { beat, echoes: seen, by_chance }
}

// Returns the position of the first hitch, from `from` on, that starts at `time` or later.
fn skip_to(found: [Hitch], from: Int, time: Int) -> Int {
  var at = from
  while at < found.size and found[at].start < time { at += 1 }
  at
}

// Returns the position of the hitch that's nearest to `due`, if that's on the beat.
fn hitch_on_beat(found: [Hitch], beat: Beat, due: Int) -> Int? {
  hitch_near(found, due, beat.tolerance())
}

fn hitch_near(found: [Hitch], due: Int, tolerance: Int) -> Int? {
  from = found.partition_point(hitch => hitch.start < due - tolerance)
  to = found.partition_point(hitch => hitch.start <= due + tolerance)
  from + try found[from..to].find_min_by(hitch => (hitch.start - due).abs())
}

// The periods that are tried are only near the real one, which is the usual delay of an echo.
fn tuned(found: [Hitch], beat: Beat) -> Beat {
  delays = found.filter_map(hitch => {
    found[try hitch_on_beat(found, beat, hitch.start + beat.period)].start - hitch.start
  })

  Beat { ..beat, period: median.upper(delays) }
}

// Hitches that come in pairs have echoes too. In a rhythm, chains account for most of the echoes
// that chance doesn't.
fn confirm(found: [Hitch], judged: Coverage, evidence: Evidence) -> Rhythm? {
  beat = tuned(found, evidence.beat)
  var is_taken = List.filled(found.size, false), members = List<Hitch>(), delays = List<Int>()
  for first in 0..found.size {
    if is_taken[first] { continue }
    chain = follow_chain(found, beat, first, edit is_taken)
    if chain.keeps_beat(beat, judged) {
      members.append(chain.hitches)
      delays.append(chain.delays)
    }
  }

  unexplained = evidence.echoes.part - evidence.by_chance.part / certain
  if delays.is_empty() or 2 * delays.size < unexplained { return none }
  members.sort_by(hitch => hitch.start)
  Rhythm { period: delays.sum() / delays.size, hitches: members }
}

// `delays` has the time between each two hitches that are on consecutive beats.
data Chain { hitches: List<Hitch> = [], delays: List<Int> = [] }

// Two rhythms together can touch a third beat now and then, but few of their hitches echo on it.
// A hitch whose next beat was lost had no chance to.
fn Chain.keeps_beat(self, beat: Beat, judged: Coverage) -> Bool {
  if @delays.size < min_echoes_in_chain { return false }
  tries = @hitches.count(hitch => judged.has(hitch.start + beat.period))
  3 * @delays.size >= tries
}

fn follow_chain(found: [Hitch], beat: Beat, first: Int, edit is_taken: [Bool]) -> Chain {
  var chain = Chain { hitches: [found[first]] }, latest = found[first].start, missed = 0
  while missed <= max_missed_beats {
    due = latest + (missed + 1) * beat.period
    if hitch_on_beat(found, beat, due) is some(next) and not is_taken[next] {
      is_taken[next] = true
      chain.hitches.push(found[next])
      if missed == 0 { chain.delays.push(found[next].start - latest) }
      latest = found[next].start
      missed = 0
    } else {
      missed += 1
    }
  }

  chain
}

// Hitches that come every 2 seconds also come every 4 and every 6.
fn fundamental(found: [Hitch], timing: Timing, take rhythm: Rhythm) -> Rhythm {
  var fastest = rhythm
  loop {
    fastest = faster_rhythm(found, timing, fastest) else return with_own_period(fastest, timing)
  }
}

fn faster_rhythm(found: [Hitch], timing: Timing, rhythm: Rhythm) -> Rhythm? {
  for multiple in reverse 2..=min(max_multiple, rhythm.period / min_period) {
    period = rhythm.period / multiple
    precisions = Precision.all.filter(precision => precision.min_period <= period)
    candidates = precisions.filter_map(
      precision => weigh(found, timing.judged, timing.beat(period, precision))
    )
    best = candidates.max_by(evidence => evidence.surprise()) else continue
    if confirm(found, timing.judged, best) is some(faster) { return faster }
  }

  none
}

// A rhythm can be found at a multiple of its period, as several chains that take turns. If so, its
// own hitches come at an even fraction of that for most of the time, apart from missed beats.
fn with_own_period(take rhythm: Rhythm, timing: Timing) -> Rhythm {
  longest = rhythm.period + timing.beat(rhythm.period, :rough).tolerance()
  delays = rhythm.delays().filter(delay => delay <= longest)
  if delays.is_empty() { return rhythm }
  multiple = nearest_multiple(rhythm.period, median.weighted(delays))
  if multiple < 2 { return rhythm }
  beat = timing.beat(rhythm.period / multiple, :rough)
  on_beat = delays.filter(delay => (delay - beat.period).abs() <= beat.tolerance())
  if 2 * on_beat.sum() <= delays.sum() { return rhythm }
  Rhythm { ..rhythm, period: on_beat.sum() / on_beat.size }
}
