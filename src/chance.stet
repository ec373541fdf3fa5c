// Tests of whether something happens more often than chance would explain.

pub data Share { part: Int, whole: Int } where 0 <= part <= whole

// Twice as common, or more common by a quarter of all cases. Nothing beats an empty comparison.
pub fn Share.is_well_above(self, usual: Share) -> Bool {
  claim if result { @part > 0 and usual.whole > 0 }
  claim if result { 3 * @part * usual.whole >= 4 * usual.part * @whole }

  // Both shares are scaled to the same whole.
  mine = @part * usual.whole
  theirs = usual.part * @whole
  mine > 0 and (mine >= 2 * theirs or 4 * (mine - theirs) >= @whole * usual.whole)
}

// If each case succeeded independently, with the `usual` chance on average, then a share this high
// would be seen with a probability of at most e^-surprise. This is Chernoff's bound.
pub fn Share.surprise(self, usual: Share) -> F64 {
  require @whole > 0, usual.part > 0

  seen = F64(@part) / F64(@whole)
  expected = F64(usual.part) / F64(usual.whole)
  if seen <= expected { return 0.0 }
  from_successes = F64(@part) * (seen / expected).ln()
  if @part == @whole { return from_successes }
  from_successes + F64(@whole - @part) * ((1.0 - seen) / (1.0 - expected)).ln()
}

// The same, where `usual` was itself only measured in this many cases, and so may be low by luck.
// This is Fisher's exact test.
pub fn Share.surprise_beside(self, usual: Share, cases: F64) -> F64 {
  require @part > 0

  if usual.part == usual.whole { return 0.0 }
  hits = cases * F64(usual.part) / F64(usual.whole)
  misses = cases * F64(usual.whole - usual.part) / F64(usual.whole)

  // The logarithm of the chance of no success, and then of one more at each step.
  var log_chance = 0.0, at_least_as_many = 0.0
  for done in 0..@whole {
    log_chance += ((misses + F64(done)) / (cases + F64(done + 1))).ln()
  }

  for count in 1..=@whole {
    failures = F64(@whole - count)
    log_chance += ((failures + 1.0) / F64(count) * (hits + F64(count)) / (misses + failures)).ln()
    if count >= @part { at_least_as_many += log_chance.exp() }
  }

  -at_least_as_many.ln()
}

// The difference has to be both large and unlikely, since a long session makes any small one
// unlikely.
pub fn Share.beats_chance(self, by_chance: Share, min_surprise: F64) -> Bool {
  @is_well_above(by_chance) and @surprise(by_chance) >= min_surprise
}

expect Share { part: 2, whole: 10 }.is_well_above(Share { part: 10, whole: 100 })
expect not Share { part: 2, whole: 10 }.is_well_above(Share { part: 11, whole: 100 })
expect Share { part: 9, whole: 10 }.is_well_above(Share { part: 65, whole: 100 })
expect not Share { part: 9, whole: 10 }.is_well_above(Share { part: 66, whole: 100 })

// Ten heads in a row are 1 in 1,024, which is e^-6.93.
expect Share { part: 10, whole: 10 }.surprise(Share { part: 1, whole: 2 }).to_fixed(2) == "6.93"
expect Share { part: 9, whole: 10 }.surprise(Share { part: 1, whole: 2 }).to_fixed(2) == "3.68"
expect Share { part: 1, whole: 10 }.surprise(Share { part: 1, whole: 2 }) == 0.0

// Of eight cups of tea, four had the milk first. Picking just those is 1 in 70, which is e^-4.25,
// and picking three or more is 17 in 70.
expect Share { part: 4, whole: 4 }.surprise_beside(Share { part: 0, whole: 4 }, 4.0).to_fixed(2)
  == "4.25"

expect Share { part: 3, whole: 4 }.surprise_beside(Share { part: 1, whole: 4 }, 4.0).to_fixed(2)
  == "1.42"
