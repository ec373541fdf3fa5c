// Keeps the list of known rhythms, so that no hitch and no period is in it twice.
part of rhythms

fn record(take rhythm: Rhythm, timing: Timing, edit known: List<Rhythm>) {
  claim if are_distinct(old known) { are_distinct(known) }
  claim if are_no_fractions(old known) { are_no_fractions(known) }

  give_up(rhythm.hitches, edit known)
  whole = join_parts(rhythm, timing, edit known)
  if whole.shows_beat() { known.push(whole) }
}

// A timer may have taken over the hitches that it shares with a known rhythm. That one loses them,
// and is dropped if the rest don't show its beat.
fn give_up(taken: [Hitch], edit known: List<Rhythm>) {
  claim if are_distinct(old known) { are_distinct(known) }
  claim are_no_fractions(known)

  for edit other in known { other.hitches = without(other.hitches, taken) }
  known.retain(other => other.shows_beat())
}

// A search may take only some of a rhythm's hitches, and a later one finds more. This removes the
// parts of the same rhythm from those that are known, and returns the whole.
fn join_parts(take rhythm: Rhythm, timing: Timing, edit known: List<Rhythm>) -> Rhythm {
  claim if are_distinct(old known) { are_distinct(known) }
  claim if are_no_fractions(old known) { are_no_fractions(known) }
  claim every other in known { 50 * (result.period - other.period).abs() > other.period }

  var whole = rhythm
  while known.find_where(other => shared_period(other, whole, timing) is not none) is some(at) {
    other = known.remove(at)
    period = shared_period(other, whole, timing) else panic("it was just found")
    both = (other.hitches + whole.hitches).sorted_by(hitch => hitch.start)
    whole = Rhythm { period, hitches: both, has_bursts: other.has_bursts or whole.has_bursts }

    // The delays in and between bursts say nothing of their period.
    if not whole.has_bursts { whole = with_own_period(whole, timing) }
  }

  whole
}

// Returns the period of both, if they're parts of one rhythm.
fn shared_period(known: Rhythm, later: Rhythm, timing: Timing) -> Int? {
  claim if result is none { 50 * (later.period - known.period).abs() > known.period }

  if are_alike(known.period, later.period) { return known.period }

  // Each beat may be a burst.
  beat = timing.beat(known.period, :rough)
  if later.hitches.all(hitch => hitch_on_beat(known.hitches, beat, hitch.start) is not none) {
    return known.period
  }

  if later.fills_in(known, timing) { return known.period }
  if known.fills_in(later, timing) { later.period } else { none }
}

// Whether it has a multiple of the other's period, and mostly falls on beats that the other missed.
fn Rhythm.fills_in(self, faster: Rhythm, timing: Timing) -> Bool {
  multiple = nearest_multiple(@period, faster.period)
  if 50 * (@period - multiple * faster.period).abs() > @period { return false }
  tolerance = timing.beat(faster.period, :rough).tolerance()

  // Far from the other's hitches, a steady beat is another timer, unless losses hid them.
  delays = @delays()
  is_steady = 4 * delays.count(delay => are_alike(@period, delay)) > 3 * delays.size
  on_missed_beats = @hitches.count(hitch => {
    distance = distance_to_nearest(faster.hitches, hitch.start)
    beats = nearest_multiple(distance, faster.period)
    is_in_reach =
      beats <= max_missed_beats or not is_steady or timing.hides(hitch.start + faster.period)
    beats > 0 and is_in_reach and (distance - beats * faster.period).abs() <= tolerance
  })

  2 * on_missed_beats > @hitches.size
}

fn distance_to_nearest(found: [Hitch], time: Int) -> Int {
  next = found.partition_point(hitch => hitch.start < time)
  around = found[max(next - 1, 0)..min(next + 1, found.size)]
  around.map(hitch => (hitch.start - time).abs()).min() else panic("a rhythm has hitches")
}
