// Finds quick spells, such as a map or a menu.
//
// A spell is brief and quicker than all the play around it, or else it's a menu, which is much
// quicker and may last any time.
import ./frames { Frame, second }
import ./median
import ./pace
import ./play { Play }

// Play is compared in blocks of this long.
const block_time = second / 2

// This leaves a margin for a spell of 5 s.
const max_brief_time = 6 * second

// Two menus that last this long may really be the game, on each side of a heavier scene.
const min_scene_time = 60 * second

// A brief spell has to be quicker than this many blocks on each side.
const blocks_around = 20

// If fewer blocks are much slower than a spell, then it's the game, and they're a drop.
const min_blocks_beside_menus = 60

// Two and a half times, so that missing every other refresh doesn't make a menu of the rest.
fn is_much_quicker(duration: Int, other: Int) -> Bool { 5 * duration <= 2 * other }

// The smooth frames from position `from` up to `to`, and how long they typically took.
pub data QuickSpell { from: Size, to: Size, typical_duration: Int }

// `asides` count for nothing. `recoveries` may be the game coming back from a heavier scene. One
// spell may lie inside another.
pub data QuickSpells { asides: List<QuickSpell> = [], recoveries: List<QuickSpell> = [] }

// `has_slowdown` says whether some frames slow down gradually, taken by themselves.
pub fn find(play: Play, smooth: [Frame], has_slowdown: fn([Frame]) -> Bool) -> QuickSpells {
  levels = blocks_by_level(play, smooth)
  blocks = levels.flat_map(level => copy level)
  kept = without_play(candidates(levels, blocks, smooth), smooth, has_slowdown)
  classify(kept.spells, blocks.filter(block => not kept.touches(block)), smooth)
}

// The time from the start of the frame at `from` to the end of the one before `to`.
fn length_of(smooth: [Frame], from: Size, to: Size) -> Int {
  smooth[to - 1].end() - smooth[from].start
}

fn QuickSpell.length(self, smooth: [Frame]) -> Int { length_of(smooth, @from, @to) }

// ## Blocks

// About half a second of one level: the smooth frames from position `from` up to `to`.
data Block { from: Size, to: Size, typical_duration: Int }

fn durations_of(blocks: [Block]) -> List<Int> { blocks.map(block => block.typical_duration) }

fn blocks_by_level(play: Play, smooth: [Frame]) -> List<List<Block>> {
  var levels = List<List<Block>>(), from = 0
  for level in play.by_level(smooth) {
    levels.push(blocks_of(smooth, from, from + level.size))
    from += level.size
  }

  levels
}

// The last block takes in what's left over.
fn blocks_of(smooth: [Frame], from: Size, to: Size) -> List<Block> {
  var blocks = List<Block>()
  var first = from
  var time = 0
  var left = smooth[from..to].sum(frame => frame.duration)
  for at in from..to {
    time += smooth[at].duration
    left -= smooth[at].duration
    if left > 0 and min(time, left) < block_time { continue }
    blocks.push(Block {
      from: first,
      to: at + 1,
      typical_duration: pace.typical_duration(smooth[first..at + 1]),
    })

    first = at + 1
    time = 0
  }

  blocks
}

// ## Finding the candidates

// A menu may end a level that's much slower than the next, or it may be a level of its own. So they
// are looked for both in each level and in all the `blocks` together.
fn candidates(levels: [List<Block>], blocks: [Block], smooth: [Frame]) -> List<QuickSpell> {
  durations = durations_of(blocks).sorted()
  var spells = levels.flat_map(level => spells_among(level, smooth, durations))
  if levels.size > 1 { spells.append(spells_among(blocks, smooth, durations)) }
  spells
}

// Tries each run of blocks that lies between two slower ones, or reaches an end. `durations` has
// those of all the session's blocks, in rising order.
fn spells_among(blocks: [Block], smooth: [Frame], durations: [Int]) -> List<QuickSpell> {
  // Each of the `peaks` is slower than all the blocks since.
  var spells = List<QuickSpell>(), peaks = List<Int>()
  for to in 0..=blocks.size {
    while peaks.last() is some(peak)
        and (to == blocks.size or blocks[peak].typical_duration <= blocks[to].typical_duration) {
      slowest = blocks[peak].typical_duration
      _ = peaks.pop()
      dip = Dip { blocks, from: (peaks.last() else -1) + 1, to, slowest }
      if dip.as_spell(smooth, durations) is some(spell) { spells.push(spell) }
    }

    peaks.push(to)
  }

  spells
}

// The `blocks` from `from` up to `to`, and how long frames took in the slowest of them.
data Dip { blocks: [Block], from: Size, to: Size, slowest: Int }

fn Dip.as_spell(self, smooth: [Frame], durations: [Int]) -> QuickSpell? {
  // The block next to it may be partly in it, so it's compared with those beyond.
  (first, last) = (max(@from - 1, 0), min(@to, @blocks.size - 1))
  (before, own, after) = (@blocks[..first], @blocks[@from..@to], @blocks[last + 1..])
  beside = try durations_of(before.last_items(1) + after.first_items(1)).min()
  if beside <= @slowest { return none }
  is_brief_spell = length_of(smooth, own[0].from, own[own.size - 1].to) <= max_brief_time
    and is_clearly_quicker(@slowest, before.last_items(blocks_around))
    and is_clearly_quicker(@slowest, after.first_items(blocks_around))

  much_slower =
    durations.size - durations.partition_point(other => not is_much_quicker(@slowest, other))
  is_menu = is_much_quicker(@slowest, beside)
    and 2 * much_slower > durations.size - own.size
    and much_slower >= min_blocks_beside_menus
  if not is_brief_spell and not is_menu { return none }

  (from, to) = quick_core(smooth, @blocks[first].from, @blocks[last].to, (@slowest + beside) / 2)
  QuickSpell { from, to, typical_duration: median.upper(durations_of(own)) }
}

// It has to be a twentieth quicker than them all, or up to a fifth if they're uneven.
fn is_clearly_quicker(duration: Int, side: [Block]) -> Bool {
  if side.any(block => 20 * duration > 19 * block.typical_duration) { return false }
  durations = durations_of(side)
  quickest = durations.min() else return true
  quickest - duration >= min(2 * (median.upper(durations) - quickest), quickest / 5)
}

// Narrows these positions to where frames of up to `longest` outnumber the others by the most.
fn quick_core(smooth: [Frame], from: Size, to: Size, longest: Int) -> (Size, Size) {
  var best = (from, to), best_lead = 0, first = from, lead = 0
  for at in from..to {
    lead += if smooth[at].duration <= longest { 1 } else { -1 }
    if lead > best_lead {
      best = (first, at + 1)
      best_lead = lead
    } else if lead <= 0 {
      first = at + 1
      lead = 0
    }
  }

  best
}

// ## Telling spells from play

// `is_in_spell` has a flag for each smooth frame.
data Kept { spells: List<QuickSpell> = [], is_in_spell: List<Bool> }

fn Kept.touches(self, block: Block) -> Bool { @is_in_spell[block.from..block.to].has(true) }

// A candidate is play if it has a slowdown of its own, apart from the spells inside it. So the
// smallest are judged first.
fn without_play(spells: [QuickSpell], smooth: [Frame], has_slowdown: fn([Frame]) -> Bool) -> Kept {
  var kept = Kept { is_in_spell: List.filled(smooth.size, false) }
  for spell in spells.sorted_by(other => other.to - other.from) {
    var own = List<Frame>()
    for at in spell.from..spell.to {
      if not kept.is_in_spell[at] { own.push(smooth[at]) }
    }

    if has_slowdown(own) { continue }
    for at in spell.from..spell.to { kept.is_in_spell[at] = true }
    kept.spells.push(spell)
  }

  kept
}

// ## Telling recoveries from asides

// A spell is a recovery if it lasts, and the game has run nearly as fast elsewhere. That's either
// in the blocks of its `other_play`, or in an earlier spell, if both last as long as a scene.
fn classify(spells: [QuickSpell], other_play: [Block], smooth: [Frame]) -> QuickSpells {
  quickest = durations_of(other_play).min() else return QuickSpells { asides: spells }
  scenes = spells.filter(spell => spell.length(smooth) >= min_scene_time)
  var classified = QuickSpells {}
  for spell in spells {
    (length, duration) = (spell.length(smooth), spell.typical_duration)
    is_like_play = length > max_brief_time and not is_much_quicker(duration, quickest)
    is_like_earlier_scene = length >= min_scene_time and scenes.any(scene => {
      scene.to < spell.from and not is_much_quicker(duration, scene.typical_duration)
    })

    if is_like_play or is_like_earlier_scene {
      classified.recoveries.push(spell)
    } else {
      classified.asides.push(spell)
    }
  }

  classified
}
