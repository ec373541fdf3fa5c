// Finds quick spells, such as a map or a menu.
//
// A spell is brief and quicker than all the play around it, or else it's a menu, which is much
// quicker and may last any time.
import ./frames { Frame, second }
import ./pace
import ./play { Play }

// Play is compared in blocks of this long.
const block_time = second / 2

// This leaves a margin for a spell of 5 s.
const max_brief_time = 6 * second

// Two menus that last this long may really be the game, on each side of a heavier scene.
const min_scene_time = 60 * second

// A brief spell has to be quicker than this many blocks on each side.
const blocks_around = 20

// If fewer blocks are much slower than a spell, then it's the game, and they're a drop.
const min_blocks_beside_menus = 60

// Two and a half times, so that missing every other refresh doesn't make a menu of the rest.
fn is_much_quicker(duration: Int, other: Int) -> Bool { 5 * duration <= 2 * other }

fn length_of(run: [Frame]) -> Int { run[run.size - 1].end() - run[0].start }

// The smooth frames from position `from` up to `to`, and how long they typically took.
pub data Run { from: Size, to: Size, duration: Int }

// Returns those that count for nothing, and those that may be the game coming back from a heavier
// scene, since they last and it has run nearly as fast elsewhere.
pub fn quick_spells(
  play: Play,
  smooth: [Frame],
  has_slowdown: fn([Frame]) -> Bool,
) -> (List<Run>, List<Run>) {
  var levels = List<List<Run>>(), from = 0
  for level in play.by_level(smooth) {
    levels.push(blocks_of(smooth, from, from + level.size))
    from += level.size
  }

  // A menu may end a level that's much slower than the next, or it may be a level of its own.
  blocks = levels.flat_map(level => copy level)
  durations = sorted_durations(blocks)
  var candidates = levels.flat_map(level => spells_among(level, smooth, durations))
  if levels.size > 1 { candidates.append(spells_among(blocks, smooth, durations)) }

  // One that has a slowdown of its own, apart from the spells inside it, is play.
  var spells = List<Run>(), is_quick = List.filled(smooth.size, false)
  for spell in candidates.sorted_by(other => other.to - other.from) {
    var own = List<Frame>()
    for at in spell.from..spell.to {
      if not is_quick[at] { own.push(smooth[at]) }
    }

    if has_slowdown(own) { continue }
    for at in spell.from..spell.to { is_quick[at] = true }
    spells.push(spell)
  }

  others = blocks.filter(block => not is_quick[block.from..block.to].has(true))
  quickest = others.min_by(block => block.duration) else return (spells, [])
  scenes = spells.filter(spell => length_of(smooth[spell.from..spell.to]) >= min_scene_time)
  var asides = List<Run>(), recoveries = List<Run>()
  for spell in spells {
    length = length_of(smooth[spell.from..spell.to])
    is_like_play =
      length > max_brief_time and not is_much_quicker(spell.duration, quickest.duration)
    is_like_earlier_scene = length >= min_scene_time
      and scenes.any(
        scene => scene.to < spell.from and not is_much_quicker(spell.duration, scene.duration)
      )
    edit group = if is_like_play or is_like_earlier_scene { recoveries } else { asides }
    group.push(spell)
  }

  (asides, recoveries)
}

fn sorted_durations(blocks: [Run]) -> List<Int> { blocks.map(block => block.duration).sorted() }

// The last block takes in what's left over.
fn blocks_of(smooth: [Frame], from: Size, to: Size) -> List<Run> {
  var blocks = List<Run>()
  var first = from
  var time = 0
  var left = smooth[from..to].sum(frame => frame.duration)
  for at in from..to {
    time += smooth[at].duration
    left -= smooth[at].duration
    if left > 0 and min(time, left) < block_time { continue }
    blocks.push(Run {
      from: first,
      to: at + 1,
      duration: pace.typical_duration(smooth[first..at + 1]),
    })

    first = at + 1
    time = 0
  }

  blocks
}

// Tries each run of blocks that lies between two slower ones, or reaches an end. `durations` has
// those of all the session's blocks, in rising order.
fn spells_among(blocks: [Run], smooth: [Frame], durations: [Int]) -> List<Run> {
  // Each of the `peaks` is slower than all the blocks since.
  var spells = List<Run>(), peaks = List<Int>()
  for to in 0..=blocks.size {
    while peaks.last() is some(peak)
        and (to == blocks.size or blocks[peak].duration <= blocks[to].duration) {
      slowest = blocks[peak].duration
      _ = peaks.pop()
      dip = Dip { blocks, from: (peaks.last() else -1) + 1, to, slowest }
      if dip.as_spell(smooth, durations) is some(spell) { spells.push(spell) }
    }

    peaks.push(to)
  }

  spells
}

// The `blocks` from `from` up to `to`, and how long frames took in the slowest of them.
data Dip { blocks: [Run], from: Size, to: Size, slowest: Int }

fn Dip.as_spell(self, smooth: [Frame], durations: [Int]) -> Run? {
  // The block next to it may be partly in it, so it's compared with those beyond.
  (first, last) = (max(@from - 1, 0), min(@to, @blocks.size - 1))
  (before, own, after) = (@blocks[..first], @blocks[@from..@to], @blocks[last + 1..])
  beside = try sorted_durations(before.last_items(1) + after.first_items(1)).first()
  if beside <= @slowest { return none }
  is_brief_spell = length_of(smooth[own[0].from..own[own.size - 1].to]) <= max_brief_time
    and stands_out(@slowest, before.last_items(blocks_around))
    and stands_out(@slowest, after.first_items(blocks_around))

  much_slower =
    durations.size - durations.partition_point(other => not is_much_quicker(@slowest, other))
  is_menu = is_much_quicker(@slowest, beside)
    and 2 * much_slower > durations.size - own.size
    and much_slower >= min_blocks_beside_menus
  if not is_brief_spell and not is_menu { return none }

  (from, to) = quick_core(smooth, @blocks[first].from, @blocks[last].to, (@slowest + beside) / 2)
  Run { from, to, duration: sorted_durations(own)[own.size / 2] }
}

// It has to be a twentieth quicker than them all, or up to a fifth if they're uneven.
fn stands_out(duration: Int, side: [Run]) -> Bool {
  if side.any(block => 20 * duration > 19 * block.duration) { return false }
  durations = side.map(block => block.duration).sorted()
  quickest = durations.first() else return true
  quickest - duration >= min(2 * (durations[durations.size / 2] - quickest), quickest / 5)
}

// Narrows these positions to where frames of up to `longest` outnumber the others by the most.
fn quick_core(smooth: [Frame], from: Size, to: Size, longest: Int) -> (Size, Size) {
  var best = (from, to), best_lead = 0, first = from, lead = 0
  for at in from..to {
    lead += if smooth[at].duration <= longest { 1 } else { -1 }
    if lead > best_lead {
      best = (first, at + 1)
      best_lead = lead
    } else if lead <= 0 {
      first = at + 1
      lead = 0
    }
  }

  best
}
