import random
import ./beats { all_the_time, at_times, beats_ms, finds_periods, frame_time, random_ms }
import ./diagnosis { diagnose }
import ./frames { Frame }
import ./games {
  aimed_at, Draw, Event, repeated, simulated, stretch, timed, timer, with_draws, with_events,
  with_losses, with_ms, with_timer,
}
import ./outcomes { findings, rhythm_lines }
import ./play { Play }
import ./report { explain }

// ## Finding a period

test "a regular period is found, and not one of its multiples" {
  period = each(250, 333, 500, 1_000, 2_000, 7_300, 30_000, 300_000, 1_190_000)
  expect finds_periods(beats_ms(period, 40), [period])
}

test "four evenly spaced hitches can be a rhythm, and three aren't" {
  expect finds_periods(beats_ms(30_000, 4), [30_000])
  expect finds_periods(beats_ms(30_000, each(0..4)), [])
}

test "an exact timer is one rhythm with its own period, at any frame rate" (seed: u32) {
  var rng = random.new(seed)
  for _ in 0..10 {
    usual = [rng.between(4, 16), 33, rng.between(17, 70)][rng.below(3)]

    // Any faster, and its long frames could be a single hitch.
    shortest = 5 * usual + 115
    period = (shortest + rng.below([100, 2_000, 10_000][rng.below(3)])) * millisecond
    diagnosis = diagnose(Play(with_timer(period, 100, usual)))
    expect diagnosis.rhythms.map(rhythm => rhythm.hitches.size) == [100]
    expect (diagnosis.rhythms[0].period - period).abs() <= period / 100
  }
}

test "a timer's own period is reported, at a low frame rate or when it's very fast" {
  (usual, period, shown) = each((33, 5_480, "5.48"), (33, 1_390, "1.39"), (7, 150, "0.15"))
  lines = explain(with_timer(period * millisecond, 60, usual))
  expect findings(lines)[1..] == ["Rhythm: 60 hitches, about every {shown} s."]
}

test "a period that varies by a few percent is still a rhythm" {
  var rng = random.new(each(0..10)), times: List<Int> = [0]
  for i in 0..100 { times.push(times[i] + rng.between(3_700, 4_300)) }
  expect finds_periods(times, [4_000])
}

test "hitches in pairs have the period of the pairs" {
  firsts = beats_ms(30_000, 30)
  expect finds_periods(firsts + firsts.map(time => time + 300), [30_000])
}

test "a rhythm is found among twice as many other hitches" {
  expect finds_periods(beats_ms(5_000, 60) + random_ms(120, 300_000, each(0..20)), [5_000])
}

test "one uneven timer among other hitches is one rhythm" {
  var rng = random.new(each(0..12)), next_save = second
  drawn = simulated(300 * second, at => {
    if at < next_save {
      return Draw(if rng.below(200) == 0 { 60 } else { 7 })
    }

    next_save += rng.between(2_040, 2_160) * millisecond
    Draw(100, Activity.saving.bit)
  })

  expect explain(drawn).count(line => line.starts_with("Rhythm: ")) == 1
}

// ## Missed beats

test "a rhythm is found when a third of its beats are lost" {
  var rng = random.new(each(0..20))
  expect finds_periods(beats_ms(2_000, 150).filter(_ => rng.below(3) > 0), [2_000])
}

test "a timer whose beats are often lost is one rhythm" {
  arrived = with_losses(with_timer(667 * millisecond, 450, 16), 10, 0.3, each(0..12))
  rhythms = explain(arrived).filter(line => line.starts_with("Rhythm: "))
  expect rhythms.size == 1 and rhythms[0].ends_with(" about every 0.67 s.")
}

test "a real rhythm is still found when frames are lost between all of its beats" {
  drawn = with_draws(repeated(40, stretch(60, 16) + stretch(1, 100) + stretch(59, 16)))
  arrived = each(
    drawn.filter(frame => frame.number % 120 >= 50),
    drawn.filter(frame => frame.number % 5 != 1),
  )
  expect findings(explain(arrived))[1] == "Rhythm: 40 hitches, about every 2.00 s."
}

test "a timer that misses six beats in a row is still one rhythm" {
  events =
    timer(10 * second, 10 * second, 200 * second) + timer(260 * second, 10 * second, 600 * second)
  expect rhythm_lines(with_events(600 * second, events))
    == ["Rhythm: 53 hitches, about every 10.00 s."]
}

test "a timer is one rhythm, however often it misses up to six beats" (seed: u32) {
  var rng = random.new(seed), times = List<Int>(), beat = 0
  period = rng.between(1_000, 30_000)
  for _ in 0..20 {
    count = rng.between(1, 15)
    times.append(beats_ms(period, count).map(time => time + beat * period))
    beat += count + rng.between(1, 6)
  }

  expect finds_periods(times, [period])
}

// ## Several rhythms

test "two rhythms are told apart" {
  (fast, slow) = each((2_000, 30_000), (3_000, 5_000), (1_000, 7_500), (2_663, 24_879))
  times = beats_ms(fast, 300_000 / fast) + beats_ms(slow, 300_000 / slow).map(t => t + 400)
  expect finds_periods(times, [fast, slow])
}

test "two timers are two rhythms, though one's period is a multiple of the other's" {
  var next_tick = 2_500 * millisecond, next_save = 61 * second
  drawn = timed(600 * second, at => {
    if at >= next_tick {
      next_tick += 2_500 * millisecond
      return 60_000
    }

    if at < next_save { return 16_000 }
    next_save += 60 * second
    200_000
  })

  expect findings(explain(drawn))[1..]
    == ["Rhythm: 239 hitches, about every 2.50 s.", "Rhythm: 9 hitches, about every 60.00 s."]
}

test "each hitch is in one rhythm or is still free" (periods: [u8; 3], noise: u8) {
  times = periods.flat_map(period => beats_ms(200 + 20 * Int(period), 12))
  found = at_times(times + random_ms(noise % 32, 60_000, noise))
  var rhythms = List<Rhythm>()
  var search = Search(Timing { judged: all_the_time(), gaps: [], frame_time, hitches: found })
  search.run(edit rhythms)
  expect (rhythms.flat_map(rhythm => rhythm.hitches) + search.free).sorted_by(hitch => hitch.start)
    == found
}

// The random hitches drown out both rhythms, so each is only found among its own cause's hitches.
test "a cause's timer keeps its hitches, even if they fall in another cause's bursts" {
  var rng = random.new(1)
  bits: [u8; 3] = each([1, 2, 4], [4, 2, 1])
  in_bursts = timer(0, 10 * second, 600 * second, bits[0]).flat_map(beat => {
    List.filled_by(2, _ => Event { ..beat, time: beat.time + rng.below(2 * second) })
  })

  drowning = List.filled_by(900, _ => Event { time: rng.below(600 * second), markers: bits[1] })

  // None is close enough to a tick to share its hitch.
  others = (in_bursts + drowning).filter(event => {
    (event.time % (30 * second) - second).abs() > 300 * millisecond
  })

  lines = explain(
    with_events(600 * second, others + timer(1 * second, 30 * second, 600 * second, bits[2]))
  )
  expect lines.any(line => line.starts_with("Rhythm: 20 hitches, about every 30.00 s, 20 of them"))
}

// ## Hitches with no rhythm

test "random hitches have no rhythm" {
  expect finds_periods(random_ms(each(6, 20, 100, 1_000), 300_000, each(0..25)), [])
}

test "random hitches have no rhythm, however close together they come and however slow the game" {
  (usual, mean_pause) = (each(7, 16, 33, 60), each(200, 500))
  (long, seed) = (each(3, 6) * usual + 10, each(0..4))
  var rng = random.new(seed)
  drawn =
    simulated(300 * second, _ => Draw(if rng.below(mean_pause) < usual { long } else { usual }))

  expect diagnose(Play(drawn)).rhythms.is_empty()
}

test "a connection that drops out regularly doesn't give random hitches a rhythm" {
  times = random_ms(600, 600_000, each(0..10))
  arriving_ms = each(500, 1_000, 1_600)
  var judged = Coverage()
  for ms in 0..600_000 by 2_000 {
    judged.add(ms * millisecond, (ms + arriving_ms + 16) * millisecond)
  }

  expect finds_periods(times.filter(time => time % 2_000 < arriving_ms), [], judged)
}

fn has_rhythm(received: [Frame]) -> Bool {
  explain(received).any(line => line.starts_with("Rhythm: "))
}

test "a connection that drops out regularly doesn't give random spells of judder a rhythm" {
  var rng = random.new(each(0..5)), draws = List<Draw>()
  for _ in 0..200 {
    draws.append(stretch(rng.between(30, 250), 16))
    draws.append(repeated(rng.between(5, 50), stretch(1, 16) + stretch(1, 50)))
  }

  drawn = with_draws(draws)
  expect not has_rhythm(drawn)
  expect not has_rhythm(drawn.filter(frame => frame.start % (3 * second) >= second))
}

test "a connection that drops out regularly doesn't give constant judder a rhythm" {
  drawn = with_ms(List.filled_by(4_000, i => if i % 2 == 0 { 8 } else { 42 }))
  (period, lost) = each((60, 20), (120, 60), (120, 5), (240, 1), (600, 10))
  expect not has_rhythm(drawn.filter(frame => frame.number % period >= lost))
}

test "no regular losses or loading screens give any constant judder a rhythm" (seed: u32) {
  var rng = random.new(seed)
  (quick, spacing) = (rng.between(4, 16), rng.between(2, 6))
  (period, spread) = (rng.between(40, 300), [1, 100][rng.below(2)])
  left_out = rng.between(1, period - 20)
  var drawn = with_ms(List.filled_by(3_000, i => if i % spacing == 0 {
    3 * quick + 10 + rng.below(spread)
  } else {
    quick
  }))

  expect not has_rhythm(drawn)
  expect not has_rhythm(drawn.filter(frame => frame.number % period >= left_out))
  for edit frame in drawn {
    if frame.number % period < left_out { frame.markers = frames.loading_screen_bit }
  }

  expect not has_rhythm(drawn)
}

test "regular losses don't give constant missed refreshes a rhythm" (seed: u32) {
  var rng = random.new(seed)
  target = rng.between(5, 12)
  judder = stretch(rng.between(8, 100 / target), target) + stretch(rng.between(1, 3), 2 * target)
  sent = with_draws(aimed_at(target, repeated(400, judder)))
  period = rng.between(40, 300)
  left_out = rng.between(1, [3, period - 20][rng.below(2)])
  expect not has_rhythm(sent)
  expect not has_rhythm(sent.filter(frame => frame.number % period >= left_out))
}
