// The stored sessions, and the rules that every change to them has to follow.
part pages

import sha256
import server/saved_state
import server/store
import ./frames { Frame }
import ./wire { Batch, Message, SessionKey, Status }

const max_sessions = 10_000

pub type SessionId = Int

// An agent's note on a session, such as a ticket's number. Other agents' terminals will show it.
pub type Label = Text where 1 <= it.size <= 200 and not it.chars.any(c => c.is_unsafe_to_print())

pub type Consent = awaited | given | withdrawn

pub data Session {
  label: Label,
  agent: Text,
  opened: Moment,
  key_hash: [u8; 32],
  consent: Consent = :awaited,
  frame_count: Int = 0,
}

data Page { frames: Batch }

data SessionIndexes { key_hash: store.Index<[u8; 32]> }

SessionIndexes is store.Indexes<SessionId, Session> {
  fn add_keys(edit self, _id: SessionId, session: Session) {
    @key_hash.add_unique(session.key_hash)
  }
}

pub type State {
  sessions: store.Table<SessionId, Session, store.InMemory, SessionIndexes> = store.Table(),
  pages: store.Table<(SessionId, Int), Page, store.OnDisk> = store.Table(),
  last_id: SessionId = 0,
}

pub State is store.Tables

pub const database = saved_state.Database<State>.new()

pub State is saved_state.Stored {
  // This runs after every change, and nothing is saved if a rule is broken.
  fn rules(before: State, after: State, edit tx: saved_state.Tx) {
    withdrawals_stand = after.sessions.all_changes(before.sessions, (_, was, now) => {
      was?.consent != :withdrawn or now is none or now?.consent == :withdrawn
    })

    kept_withdrawals = tx.keeps_rule("a withdrawal is final", withdrawals_stand)
    proved require kept_withdrawals

    writes_have_consent = after.pages.all_changes(before.pages, ((id, _), _, page) => {
      page is none or after.has_consent(id)
    })

    the_rest_are_empty = after.sessions.all_changes(before.sessions, (id, _, _) => {
      after.has_consent(id) or after.pages.count_under(id) == 0
    })

    tx.guard_rule("no frames are kept without consent", writes_have_consent and the_rest_are_empty)

    // Every change keeps the rule true of the whole state, so the guard above never refuses one.
    if not tx.skips_proof {
      proved require if before.respects_consent() { after.respects_consent() }
      proved require if after.respects_consent() { writes_have_consent and the_rest_are_empty }

      // No guard could check this one without reading all of a session's frames.
      proved require if before.counts_frames_once() { after.counts_frames_once() }
    }
  }
}

// Whether frames are kept, or even counted, only while their player's consent stands.
spec fn State.respects_consent(self) -> Bool {
  pages_have_consent = every key: (SessionId, Int) {
    @pages.row(key) is none or @sessions.row(key.0)?.consent == :given
  }

  pages_have_consent and every id: SessionId {
    if @sessions.row(id) is some(session) { session.consent is :given or session.frame_count == 0 }
  }
}

pub proof fn new_state_keeps_the_rules() {
  claim State {}.respects_consent()
  claim State {}.counts_frames_once()

  prove every id: SessionId { State {}.is_filed(id) and State {}.stored(id).size == 0 } by {
    no_pages(State {}, id)
  }
}

// Returns none if there's no room for another session.
pub fn State.open(edit self, label: Label, agent: Str, key: SessionKey, now: Moment) -> SessionId? {
  claim if (old self).respects_consent() { @respects_consent() }
  claim if (old self).counts_frames_once() { @counts_frames_once() }
  claim if result is some(id) { @sessions.row(id)?.consent == :awaited }

  if @sessions.size() >= max_sessions { return none }
  @last_id += 1
  @sessions.insert(@last_id, Session { label, agent, opened: now, key_hash: sha256.sha256(key) })
  @last_id
}

// Returns false if there's no such session. Its number is never used again.
pub fn State.delete(edit self, id: SessionId) -> Bool {
  claim if (old self).respects_consent() { @respects_consent() }
  claim if (old self).counts_frames_once() { @counts_frames_once() }
  claim @sessions.row(id) is none

  if not @sessions.has(id) { return false }
  @erase_frames(id)
  @sessions.remove(id)
  proof counts_carry_over(old self, self, id)
  proof no_pages(self, id)
  true
}

pub fn State.session(self, id: SessionId) -> Session? { @sessions.get(id) }

fn State.has_consent(self, id: SessionId) -> Bool { @session(id)?.consent == :given }

pub fn State.all_sessions(self) -> List<(SessionId, Session)> { @sessions.all().to_list() }

pub fn State.session_with_key(self, key: SessionKey) -> SessionId? {
  claim if result is some(id) { @sessions.row(id)?.key_hash == sha256.sha256(key) }

  (id, _) = try @sessions.find(it => it.key_hash, sha256.sha256(key))
  id
}

// Carries out a game's message. Any message may arrive twice, or after a later one.
pub fn State.receive(edit self, id: SessionId, message: Message) -> Status {
  claim if (old self).respects_consent() { @respects_consent() }
  claim if (old self).counts_frames_once() { @counts_frames_once() }

  // Only the player's own messages give or withdraw consent, and only for that session.
  spec was = (old @sessions).row(id)?.consent
  claim @sessions.row(id)?.consent == match (was, message) {
    (some(:awaited), :consent) => some(Consent.given)
    (some(_), :withdraw) => some(Consent.withdrawn)
    else => was
  }

  claim every other: SessionId {
    other == id or @sessions.row(other) == (old @sessions).row(other)
  }

  claim every key: (SessionId, Int) { key.0 == id or @pages.row(key) == (old @pages).row(key) }
  claim if message is :consent { identical(@pages, old @pages) }

  // **Frames.** With consent, a batch is saved unless it contradicts what's stored. So what's
  // stored is just the frames of the batches that were saved, in whatever order and however often
  // they came.
  claim if (old self).counts_frames_once() and message is :frames(batch) {
    (result is :saved) == (was == :given and (old self).agrees_with(id, batch))
      and every frame: Frame {
        @holds(id, frame)
          == ((old self).holds(id, frame) or (result is :saved and batch.has(frame)))
      }
  }

  session = @sessions.get(id) else return :unknown_key
  match message {
    :consent => {
      if session.consent is :withdrawn { return :no_consent }
      @sessions.put(id, Session { ..session, consent: :given })
    }
    :withdraw => {
      @erase_frames(id)
      @sessions.put(id, Session { ..session, consent: :withdrawn, frame_count: 0 })
      proof no_pages(self, id)
    }
    :frames(batch) => {
      if session.consent is not :given { return :no_consent }
      added = @add_frames(id, batch) else return :conflict
      spec with_frames = self
      @sessions.put(id, Session { ..session, frame_count: session.frame_count + added })
      proof same_pages(with_frames, self, id)
    }
  }

  proof counts_carry_over(old self, self, id)
  :saved
}
