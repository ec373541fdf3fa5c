// The stored sessions, and the rules that every change to them has to follow.
import sha256
import server/saved_state
import server/store
import ./frames { Frame }
import ./wire { Batch, Message, SessionKey, Status }

const max_sessions = 10_000

// Frames are stored in pages, by their numbers. So however small a game's batches are, a session
// has few enough rows to erase in one change.
const frames_per_page = 256

pub type SessionId = Int

// An agent's note on a session, such as a ticket's number. Other agents' terminals will show it.
pub type Label = Text where 1 <= it.size <= 200 and not it.chars.any(c => c.is_unsafe_to_print())

pub type Consent = awaited | given | withdrawn

pub data Session {
  label: Label,
  agent: Text,
  opened: Moment,
  key_hash: [u8; 32],
  consent: Consent = :awaited,
  frame_count: Int = 0,
}

data Page { frames: Batch }

data SessionIndexes { key_hash: store.Index<[u8; 32]> }

SessionIndexes is store.Indexes<SessionId, Session> {
  fn add_keys(edit self, _id: SessionId, session: Session) {
    @key_hash.add_unique(session.key_hash)
  }
}

pub type State {
  sessions: store.Table<SessionId, Session, store.InMemory, SessionIndexes> = store.Table(),
  pages: store.Table<(SessionId, Int), Page, store.OnDisk> = store.Table(),
  last_id: SessionId = 0,
}

pub State is store.Tables

pub const database = saved_state.Database<State>.new()

pub State is saved_state.Stored {
  // This runs after every change, and nothing is saved if a rule is broken.
  fn rules(before: State, after: State, edit tx: saved_state.Tx) {
    withdrawals_stand = after.sessions.all_changes(before.sessions, (_, was, now) => {
      was?.consent != :withdrawn or now is none or now?.consent == :withdrawn
    })

    tx.guard_rule("a withdrawal is final", withdrawals_stand)

    writes_have_consent = after.pages.all_changes(before.pages, ((id, _), _, page) => {
      page is none or after.has_consent(id)
    })

    the_rest_are_empty = after.sessions.all_changes(before.sessions, (id, _, _) => {
      after.has_consent(id) or after.pages.all().under(id).limit(1).keys().is_empty()
    })

    tx.guard_rule("no frames are kept without consent", writes_have_consent and the_rest_are_empty)
  }
}

// Returns none if there's no room for another session.
pub fn State.open(edit self, label: Label, agent: Str, key: SessionKey, now: Moment) -> SessionId? {
  if @sessions.size() >= max_sessions { return none }
  @last_id += 1
  @sessions.insert(@last_id, Session { label, agent, opened: now, key_hash: sha256.sha256(key) })
  @last_id
}

// Returns false if there's no such session. Its number is never used again.
pub fn State.delete(edit self, id: SessionId) -> Bool {
  if not @sessions.has(id) { return false }
  @erase_frames(id)
  @sessions.remove(id)
  true
}

pub fn State.session(self, id: SessionId) -> Session? { @sessions.get(id) }

fn State.has_consent(self, id: SessionId) -> Bool { @session(id)?.consent == :given }

pub fn State.all_sessions(self) -> List<(SessionId, Session)> { @sessions.all().to_list() }

pub fn State.session_with_key(self, key: SessionKey) -> SessionId? {
  (id, _) = try @sessions.find(it => it.key_hash, sha256.sha256(key))
  id
}

// Carries out a game's message. Any message may arrive twice, or after a later one.
pub fn State.receive(edit self, id: SessionId, message: Message) -> Status {
  session = @sessions.get(id) else return :unknown_key
  match message {
    :consent => {
      if session.consent is :withdrawn { return :no_consent }
      @sessions.put(id, Session { ..session, consent: :given })
    }
    :withdraw => {
      @erase_frames(id)
      @sessions.put(id, Session { ..session, consent: :withdrawn, frame_count: 0 })
    }
    :frames(batch) => {
      if session.consent is not :given { return :no_consent }
      added = @add_frames(id, batch) else return :conflict
      @sessions.put(id, Session { ..session, frame_count: session.frame_count + added })
    }
  }

  :saved
}

// ## Frames

// Returns them in order.
pub fn State.frames_of(self, id: SessionId) -> List<Frame> {
  var all = List<Frame>()
  for page in @pages.all().under(id) { all.extend(page.value().frames) }
  all
}

fn page_number(frame: Frame) -> Int { frame.number / frames_per_page }

// Returns how many frames were new, or none if the batch contradicts the frames that are kept.
fn State.add_frames(edit self, id: SessionId, batch: Batch) -> Int? {
  first = (id, page_number(batch[0]))
  last = (id, page_number(batch[batch.size - 1]))

  // The batch also has to fit between the nearest frames on the pages that it doesn't touch.
  var nearby = List<Frame>()
  for page in @pages.all().under(id).before(first).reversed().limit(1).values() {
    nearby.extend(page.frames.last_items(1))
  }

  for page in @pages.all().from(first).through(last).values() { nearby.extend(page.frames) }
  for page in @pages.all().under(id).after(last).limit(1).values() { nearby.push(page.frames[0]) }

  merged = try frames.merge(nearby, batch)
  for page_frames in merged.chunks_by(frame => page_number(frame)) {
    key = (id, page_number(page_frames[0]))
    if first <= key <= last { @pages.put(key, Page { frames: page_frames }) }
  }

  merged.size - nearby.size
}

fn State.erase_frames(edit self, id: SessionId) {
  for key in @pages.all().under(id).keys() { @pages.remove(key) }
}
