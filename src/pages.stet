// Frames are stored in pages, by their numbers. So however small a game's batches are, a session
// has few enough rows to erase in one change.
part of state

const frames_per_page = 256
const max_pages = frames.max_frames.ceil_div(frames_per_page)

type PageNumber = Int where 0 <= it < max_pages

fn page_number(frame: Frame) -> PageNumber { frame.number / frames_per_page }

spec fn State.page(self, id: SessionId, number: Int) -> [Frame] {
  if @pages.row((id, number)) is some(page) { page.frames } else { [] }
}

// The frames on the pages from `from` up to `to`, one page after another.
spec fn State.pages_between(self, id: SessionId, from: Int, to: Int) -> [Frame] {
  decreases to - from

  if to <= from { [] } else { @pages_between(id, from, to - 1) + @page(id, to - 1) }
}

spec fn State.stored(self, id: SessionId) -> [Frame] { @pages_between(id, 0, max_pages) }

// Whether the frame is stored.
pub spec fn State.holds(self, id: SessionId, frame: Frame) -> Bool {
  @page(id, page_number(frame)).has(frame)
}

// Whether each frame is on its own page, and they could all come from one run of a game.
spec fn State.is_filed(self, id: SessionId) -> Bool {
  pages_are_right = every number: Int {
    frames.is_timeline(@page(id, number))
      and every frame in @page(id, number) { page_number(frame) == number }
  }

  pages_are_right and every a: Frame {
    every b: Frame {
      if @holds(id, a) and @holds(id, b) { a.agrees_with(b) }
    }
  }
}

// Whether every session's frames are filed, and its count is how many there are.
spec fn State.counts_frames_once(self) -> Bool {
  every id: SessionId {
    @is_filed(id) and (@sessions.row(id)?.frame_count else 0) == @stored(id).size
  }
}

// Returns them in order.
pub fn State.frames_of(self, id: SessionId) -> List<Frame> {
  claim if @is_filed(id) { result == @stored(id) }

  // A report gets each stored frame once, and as many as LIST counts.
  claim if @counts_frames_once() {
    frames.is_timeline(result)
      and result.size == (@sessions.row(id)?.frame_count else 0)
      and every frame: Frame { result.has(frame) == @holds(id, frame) }
  }

  proof pages_make_timeline(self, id, 0, max_pages)
  var all = List<Frame>()
  spec var next = 0
  for page in @pages.all().under(id) {
    invariant if @is_filed(id) {
      0 <= next <= max_pages and all == @pages_between(id, 0, next) and every number: Int {
        (_rest.rows_left().get((id, number)) is not none)
          == (number >= next and @pages.row((id, number)) is not none)
      }
    }

    spec number = page.key().1
    prove if @is_filed(id) { next <= number < max_pages } by {
      prove @page(id, number).has(@page(id, number)[0])
    }

    proof if @is_filed(id) { empty_pages(self, id, next, number) }
    all.extend(page.value().frames)
    spec next = number + 1
  }

  proof if @is_filed(id) { empty_pages(self, id, next, max_pages) }
  all
}

// Whether the batch and the stored frames could all come from one run of a game.
spec fn State.agrees_with(self, id: SessionId, batch: [Frame]) -> Bool {
  every known: Frame {
    if @holds(id, known) {
      every frame in batch { known.agrees_with(frame) }
    }
  }
}

// Returns how many frames were new, or none if the batch contradicts the frames that are kept.
fn State.add_frames(edit self, id: SessionId, batch: Batch) -> Int? {
  require frames.are_in_order(batch)
  claim identical(@sessions, old @sessions)
  claim every key: (SessionId, Int) { key.0 == id or @pages.row(key) == (old @pages).row(key) }
  claim if result is none { identical(self, old self) }

  spec was_filed = (old self).is_filed(id)
  claim if was_filed { (result is not none) == (old self).agrees_with(id, batch) }
  claim if was_filed and result is not none {
    every frame: Frame {
      @holds(id, frame) == ((old self).holds(id, frame) or batch.has(frame))
    }
  }

  claim if was_filed { @is_filed(id) }
  claim if was_filed and result is some(added) {
    @stored(id).size == (old self).stored(id).size + added
  }

  (first, last) = (page_number(batch[0]), page_number(batch[batch.size - 1]))
  if not @has_room(id, batch) { return none }
  kept = @frames_on(id, first, last)
  merged = try frames.merge(kept, batch)
  @put_pages(id, first, last, merged)
  proof if was_filed { pages_replaced(old self, self, id, first, last, merged) }
  merged.size - kept.size
}

// Whether the batch fits between the nearest frames on the pages that it doesn't touch.
fn State.has_room(self, id: SessionId, batch: Batch) -> Bool {
  claim if @is_filed(id) and frames.is_timeline(batch) {
    result == every known: Frame {
      if @holds(id, known)
          and not (page_number(batch[0])
            <= page_number(known)
            <= page_number(batch[batch.size - 1])) {
        every frame in batch { known.agrees_with(frame) }
      }
    }
  }

  (first, last) = (batch[0], batch[batch.size - 1])
  if @frame_before(id, page_number(first)) is some(earlier) and earlier.end() > first.start {
    return false
  }

  not (@frame_after(id, page_number(last)) is some(later) and last.end() > later.start)
}

fn State.frames_on(self, id: SessionId, first: PageNumber, last: PageNumber) -> List<Frame> {
  claim result == @pages_between(id, first, last + 1)
  claim if @is_filed(id) { frames.is_timeline(result) }
  claim if @is_filed(id) {
    every frame: Frame {
      result.has(frame) == (@holds(id, frame) and first <= page_number(frame) <= last)
    }
  }

  proof pages_make_timeline(self, id, first, last + 1)
  var found = List<Frame>()
  for number in first..last + 1 {
    if @pages.get((id, number)) is some(page) { found.extend(page.frames) }
  }

  found
}

// Puts each frame on its page. A page that gets no frames is left as it is.
fn State.put_pages(edit self, id: SessionId, first: PageNumber, last: PageNumber, list: [Frame]) {
  claim identical(@sessions, old @sessions)
  claim every key: (SessionId, Int) { key.0 == id or @pages.row(key) == (old @pages).row(key) }
  claim every number: Int {
    @page(id, number)
      == if first <= number <= last and on_page(list, number).size > 0 {
        on_page(list, number)
      } else {
        (old self).page(id, number)
      }
  }

  for number in first..last + 1 {
    page_frames = Batch.of(list.filter(frame => page_number(frame) == number)) else continue
    @pages.put((id, number), Page { frames: page_frames })
  }
}

spec fn on_page(list: [Frame], number: Int) -> [Frame] {
  list.filter(frame => page_number(frame) == number)
}

// Returns the last frame on the pages before this one.
fn State.frame_before(self, id: SessionId, number: Int) -> Frame? {
  claim if @is_filed(id) and result is some(nearest) {
    @holds(id, nearest) and page_number(nearest) < number
  }

  claim if @is_filed(id) {
    every frame: Frame {
      if @holds(id, frame) and page_number(frame) < number {
        result is some(nearest) and frame.number <= nearest.number
      }
    }
  }

  (try @pages.get((id, try @page_before(id, number)))).frames.last()
}

fn State.page_before(self, id: SessionId, number: Int) -> Int? {
  claim if result is some(nearest) { nearest < number and @pages.row((id, nearest)) is not none }
  claim every other: Int {
    if other < number and @pages.row((id, other)) is not none {
      result is some(nearest) and other <= nearest
    }
  }

  (try @pages.all().under(id).before((id, number)).reversed().limit(1).keys().first()).1
}

// Returns the first frame on the pages after this one.
fn State.frame_after(self, id: SessionId, number: Int) -> Frame? {
  claim if @is_filed(id) and result is some(nearest) {
    @holds(id, nearest) and page_number(nearest) > number
  }

  claim if @is_filed(id) {
    every frame: Frame {
      if @holds(id, frame) and page_number(frame) > number {
        result is some(nearest) and frame.number >= nearest.number
      }
    }
  }

  (try @pages.get((id, try @page_after(id, number)))).frames[0]
}

fn State.page_after(self, id: SessionId, number: Int) -> Int? {
  claim if result is some(nearest) { nearest > number and @pages.row((id, nearest)) is not none }
  claim every other: Int {
    if other > number and @pages.row((id, other)) is not none {
      result is some(nearest) and other >= nearest
    }
  }

  (try @pages.all().under(id).after((id, number)).limit(1).keys().first()).1
}

fn State.erase_frames(edit self, id: SessionId) {
  claim identical(@sessions, old @sessions)
  claim every key: (SessionId, Int) {
    @pages.row(key) == if key.0 == id { none } else { (old @pages).row(key) }
  }

  keys = @pages.keys_in(:under(id))
  for done, erased in keys {
    invariant every key: (SessionId, Int) {
      @pages.row(key) == if keys[..done].has(key) { none } else { (old @pages).row(key) }
    }

    @pages.remove(erased)
  }
}

// ## Proofs

proof fn pages_make_timeline(state: State, id: SessionId, from: Int, to: Int) {
  decreases to - from
  claim if state.is_filed(id) {
    every frame: Frame {
      state.pages_between(id, from, to).has(frame)
        == (state.holds(id, frame) and from <= page_number(frame) < to)
    }
  }

  claim if state.is_filed(id) { frames.is_timeline(state.pages_between(id, from, to)) }

  if from < to { pages_make_timeline(state, id, from, to - 1) }
}

// What follows from replacing some pages with a timeline that has all of their frames.
proof fn pages_replaced(
  before: State,
  after: State,
  id: SessionId,
  first: Int,
  last: Int,
  list: [Frame],
) {
  require before.is_filed(id), frames.is_timeline(list), 0 <= first <= last < max_pages
  require every frame in list { first <= page_number(frame) <= last }
  require every frame: Frame {
    if before.holds(id, frame) and first <= page_number(frame) <= last { list.has(frame) }
  }

  require every number: Int {
    after.page(id, number)
      == if first <= number <= last and on_page(list, number).size > 0 {
        on_page(list, number)
      } else {
        before.page(id, number)
      }
  }

  claim every frame: Frame {
    after.holds(id, frame) == (before.holds(id, frame) or list.has(frame))
  }

  claim every number: Int {
    frames.is_timeline(after.page(id, number))
      and every frame in after.page(id, number) { page_number(frame) == number }
  }

  claim after.stored(id).size
    == before.stored(id).size + list.size - before.pages_between(id, first, last + 1).size

  prove every number in first..last + 1 { after.page(id, number) == on_page(list, number) }

  sizes_add_up(after, id, first, last + 1, list)
  rest_unchanged(before, after, id, first, last + 1, max_pages)
}

proof fn sizes_add_up(state: State, id: SessionId, from: Int, to: Int, list: [Frame]) {
  require every number in from..to { state.page(id, number) == on_page(list, number) }
  decreases to - from
  claim state.pages_between(id, from, to).size
    == list.count(frame => from <= page_number(frame) < to)

  if from < to { sizes_add_up(state, id, from, to - 1, list) }
}

proof fn rest_unchanged(before: State, after: State, id: SessionId, from: Int, to: Int, end: Int) {
  require 0 <= from <= to, 0 <= end <= max_pages
  require every number in 0..max_pages {
    from <= number < to or after.page(id, number) == before.page(id, number)
  }

  decreases end
  claim after.pages_between(id, 0, end).size - after.pages_between(id, from, min(to, end)).size
    == before.pages_between(id, 0, end).size - before.pages_between(id, from, min(to, end)).size

  if end > 0 { rest_unchanged(before, after, id, from, to, end - 1) }
}

proof fn empty_pages(state: State, id: SessionId, from: Int, to: Int) {
  require 0 <= from <= to <= max_pages,
    every number in from..to { state.page(id, number).size == 0 }
  decreases to - from
  claim state.pages_between(id, 0, to) == state.pages_between(id, 0, from)

  if from < to { empty_pages(state, id, from, to - 1) }
}

proof fn no_pages(state: State, id: SessionId) {
  require every number: Int { state.pages.row((id, number)) is none }
  claim state.is_filed(id) and state.stored(id).size == 0

  empty_pages(state, id, 0, max_pages)
}

proof fn same_pages(before: State, after: State, id: SessionId) {
  require every number: Int {
    after.pages.row((id, number)) == before.pages.row((id, number))
  }

  claim if before.is_filed(id) { after.is_filed(id) }
  claim after.stored(id).size == before.stored(id).size
}

// A change to one session only has to get that one's count right.
proof fn counts_carry_over(before: State, after: State, id: SessionId) {
  require every other: SessionId {
    other == id or after.sessions.row(other) == before.sessions.row(other)
  }

  require every key: (SessionId, Int) {
    key.0 == id or after.pages.row(key) == before.pages.row(key)
  }

  claim if before.counts_frames_once()
      and after.is_filed(id)
      and (after.sessions.row(id)?.frame_count else 0) == after.stored(id).size {
    after.counts_frames_once()
  }

  prove every other: SessionId {
    if other != id and before.is_filed(other) {
      after.is_filed(other) and after.stored(other).size == before.stored(other).size
    }
  } by {
    // The other sessions have the pages that they had.
    if other != id { same_pages(before, after, other) }
  }
}
