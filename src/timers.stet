// Finds the exact timers behind a rhythm that the game doesn't have.
//
// Timers of 50 and 60 s both keep to a beat of 10 s, and so may one of 60 s that starts again with
// each level. But a real timer of 10 s would miss its beats at random. So a rhythm is taken apart
// if its hitches lie in runs: chains of exact beats, which miss none that could have been seen.
part of rhythms

// Luck often draws a shorter run through the hitches of a timer that misses beats.
const min_run = 6

// Runs are looked for from up to this many of a rhythm's hitches, toward the next few of each.
const max_origins = 500
const max_hitches_in_period = 16
const max_periods_tried = 12

// What a rhythm turns out to be. It's either right as it was found, or made of one or more other
// timers, or there's none.
type Reading = as_found | timers(List<Rhythm>) | no_rhythm

// `free` has the hitches that are in no rhythm yet, which include this one's.
fn reading_of(rhythm: Rhythm, free: [Hitch], timing: Timing) -> Reading {
  if unbroken_timers(rhythm, free, timing) is some(timers) { return :timers(timers) }
  if restarting_period(rhythm, timing) is some(period)
      and runs_in_turn(free, period, timing) is some(runs) {
    // Hitches that only come in pairs have no timer at all.
    if runs.all(run => run.hitches.size < 3) { return :no_rhythm }
    if timer_of(runs, free) is some(timer) { return :timers([timer]) }
  }

  // Bursts that would be dropped mustn't take the hitches of the candidate after them.
  if rhythm.has_bursts and not rhythm.shows_beat() { :no_rhythm } else { :as_found }
}

// ## Timers that share a beat

fn unbroken_timers(rhythm: Rhythm, free: [Hitch], timing: Timing) -> List<Rhythm>? {
  split = try take_apart(rhythm, free, timing)
  if split.is_better_than(rhythm, timing) { split.timers } else { none }
}

// The timers that were found in a rhythm, how many runs they have, and its hitches that are in
// none.
data Split { timers: List<Rhythm> = [], run_count: Int = 0, left: List<Hitch> }

// The fastest is taken first, since its hitches make runs at every multiple of its period too.
// Returns none if the runs don't fall into a few separate timers.
fn take_apart(rhythm: Rhythm, free: [Hitch], timing: Timing) -> Split? {
  var split = Split { left: rhythm.hitches }, still_free = copy free, tried = List<Int>()
  for lead in leads(rhythm, timing) {
    if tried.any(period => are_alike(period, lead.period)) { continue }
    if not lead.is_promising(split.left, rhythm.period, timing) { continue }
    if tried.size == max_periods_tried { return none }
    tried.push(lead.period)

    runs = try runs_in_turn(still_free, lead.period, timing)
    if not are_long_runs(runs.size, runs.sum(run => run.hitches.size)) { continue }
    timer = timer_of(runs, still_free) else continue
    if split.timers.any(faster => shared_period(faster, timer, timing) is not none) { return none }

    still_free = without(still_free, timer.hitches)
    split.left = without(split.left, timer.hitches)
    split.run_count += runs.size
    split.timers.push(timer)
  }

  split
}

// Whether there are runs, and on average they're too long for luck.
fn are_long_runs(run_count: Int, hitch_count: Int) -> Bool {
  run_count > 0 and hitch_count >= min_run * run_count
}

fn Split.is_better_than(self, rhythm: Rhythm, timing: Timing) -> Bool {
  if @timers.all(timer => are_alike(rhythm.period, timer.period)) { return false }

  // The rhythm accounts for all of its hitches, so what replaces it has to account for most.
  if 2 * @left.size >= rhythm.hitches.size { return false }

  // A hitch that's left over suggests that the runs were picked out of a timer that misses beats,
  // so it counts as a run with nothing in it. A blend of timers may have swept up some chance
  // hitches, though, and those don't echo.
  strays = @left.count(hitch => {
    @timers.size == 1 or @timers.any(timer => timing.echoes(rhythm.hitches, hitch, timer.period))
  })

  are_long_runs(@run_count + strays, @timers.sum(timer => timer.hitches.size))
}

// A hitch from which a long enough run goes on at this period.
data Lead { first: Hitch, period: Int }

// Whether its run could be a timer of the hitches that are `left`. One that fits in a single
// `cycle` of the rhythm is a burst.
fn Lead.is_promising(self, left: [Hitch], cycle: Int, timing: Timing) -> Bool {
  if not is_among(left, @first) { return false }
  run = timing.run_from(@first, @period)
  run.is_timer_of(left) and run.last_start() - @first.start > cycle
}

// Returns them from the fastest on.
fn leads(rhythm: Rhythm, timing: Timing) -> List<Lead> {
  var found = List<Lead>()

  // They're taken in groups, since evenly spaced ones could all be on the same timer.
  spacing = rhythm.hitches.size.ceil_div(max_origins)
  for at, first in rhythm.hitches {
    if at / max_hitches_in_period % spacing > 0 { continue }

    // A timer's next beat may be outside this rhythm, which may even have just every other one.
    delays = delays_from(first, rhythm.hitches) + delays_from(first, timing.hitches)
    for delay in delays + [rhythm.period / 2] {
      run = timing.run_from(first, delay, min_run)
      if run.hitches.size == min_run and run.delays.size >= min_echoes_in_chain {
        found.push(Lead { first, period: run.delays.sum() / run.delays.size })
      }
    }
  }

  found.sorted_by(lead => lead.period)
}

fn delays_from(first: Hitch, found: [Hitch]) -> List<Int> {
  later = found[found.partition_point(hitch => hitch.start <= first.start)..]
  later.first_items(max_hitches_in_period).map(hitch => hitch.start - first.start)
}

// ## A timer that starts again

// A timer that starts again with each level has short runs, but its delay is far commoner than any
// other. Returns that delay, if the rhythm has one.
fn restarting_period(rhythm: Rhythm, timing: Timing) -> Int? {
  delays = rhythm.delays().sorted()
  usual = commonest(delays, timing)
  if usual.size < min_echoes_in_plain_rhythm { return none }

  // A timer that misses beats has several common delays, and one may lead by luck. So this one has
  // to be over twice as common as the next.
  others = delays.filter(delay => delay < usual[0] or delay > usual[usual.size - 1])
  if usual.size <= 2 * commonest(others, timing).size { return none }

  // If the rhythm's period is false, two hitches are that far apart only by chance, across a
  // restart. So it stands if there's even one such delay to every five of these.
  on_own_beat = delays.count(delay => are_alike(rhythm.period, delay))
  if usual.size <= 5 * on_own_beat { return none }

  // A delay of under three quarters of the period is the spacing of a burst's hitches.
  period = usual.sum() / usual.size
  if 4 * period < 3 * rhythm.period { none } else { period }
}

// The most of these sorted delays that one exact timer could have.
fn commonest(delays: [Int], timing: Timing) -> [Int] {
  var best = delays[..0]
  for at, delay in delays {
    alike = delays[at..delays.partition_point(other => other <= delay + 2 * timing.slack(delay))]
    if alike.size > best.size { best = alike }
  }

  best
}

// ## Runs

// A hitch that's on two timers stays with the one that has it, unless this one would then have no
// two on consecutive beats. In that case it takes them over, or else it's no timer.
fn timer_of(runs: [Chain], free: [Hitch]) -> Rhythm? {
  delays = runs.flat_map(run => run.delays)
  whole = Rhythm { period: delays.sum() / delays.size, hitches: runs.flat_map(run => run.hitches) }
  own = Rhythm { ..whole, hitches: whole.hitches.filter(hitch => is_among(free, hitch)) }
  if own.shows_beat() { return own }

  // A marker that only its own hitches have shows that they're a slower timer, between the beats of
  // the other.
  others = without(whole.hitches, free)
  has_own_marker = Activity.all.any(activity => {
    own.hitches.all(hitch => hitch.involves(activity))
      and not others.any(hitch => hitch.involves(activity))
  })

  // Beats that fall in another rhythm's bursts count as hidden, so a lucky hitch or two there would
  // halve a period. So three in four of its hitches have to follow one on the beat before.
  fills_its_beats = 4 * delays.size >= 3 * whole.hitches.size
  if fills_its_beats and not has_own_marker { whole } else { none }
}

// Returns the runs of one timer, which follow each other, and begin and end with free hitches. Long
// ones side by side are bursts, or a faster timer that misses beats in a pattern, and then it
// returns none.
fn runs_in_turn(free: [Hitch], period: Int, timing: Timing) -> List<Chain>? {
  var followed = Set<Int>(), runs = List<Chain>()
  for first in free {
    if followed.has(first.first) { continue }
    var run = timing.run_from(first, period)
    followed.extend(run.hitches.map(hitch => Int(hitch.first)))
    last = run.hitches.find_last_where(hitch => is_among(free, hitch)) else panic("its first is")
    if last == 0 or run.delays.is_empty() { continue }
    run.hitches.truncate(last + 1)
    if edit runs.last() is some(latest) and latest.last_start() > first.start {
      if run.is_timer_of(free) and latest.is_timer_of(free) { return none }
      if run.hitches.size > latest.hitches.size { latest = run }
    } else {
      runs.push(run)
    }
  }

  runs
}

// It goes through all the hitches, since two timers may share one.
fn Timing.run_from(self, first: Hitch, period: Int, max_size: Int = Int.max_value()) -> Chain {
  var run = Chain { hitches: [first] }, hidden = 0
  while hidden <= max_missed_beats and run.hitches.size < max_size {
    latest = run.last_start()
    due = latest + (hidden + 1) * period
    if hitch_near(@hitches, due, @slack(period)) is some(next) {
      run.hitches.push(@hitches[next])
      if hidden == 0 { run.delays.push(@hitches[next].start - latest) }
      hidden = 0
    } else if @hides(due) {
      hidden += 1
    } else {
      break
    }
  }

  run
}

fn Chain.last_start(self) -> Int { @hitches[@hitches.size - 1].start }

// Whether it's long enough, and has enough of these hitches for a rhythm.
fn Chain.is_timer_of(self, found: [Hitch]) -> Bool {
  @hitches.size >= min_run and @hitches.count(hitch => is_among(found, hitch)) > min_echoes_in_chain
}

// How far a run's next hitch may be from its beat. The period it's given may be a frame out too.
fn Timing.slack(self, period: Int) -> Int { min(max(2 * @frame_time, period / 1_000), period / 4) }

// Whether a hitch's start could have gone unseen at this time, or been part of an earlier hitch.
fn Timing.hides(self, time: Int) -> Bool {
  earlier = @hitches[..@hitches.partition_point(hitch => hitch.start < time)]
  margin = max_pause_in_hitch + @frame_time
  @judged.between(time - margin, time + margin) < 2 * margin
    or (earlier.last() is some(hitch) and time <= hitch.end + max_pause_in_hitch)
}

// Whether another of these hitches is exactly a period before or after this one.
fn Timing.echoes(self, found: [Hitch], hitch: Hitch, period: Int) -> Bool {
  [-period, period].any(delay => hitch_near(found, hitch.start + delay, @slack(period)) is not none)
}
