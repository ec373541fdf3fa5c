// The stored sessions, and the rules that every change to them has to follow.
import sha256
import server/saved_state
import server/store
import ./wire { Message, SessionKey, Status }

const max_sessions = 10_000

pub type SessionId = Int

// An agent's note on a session, such as a ticket's number. Other agents' terminals will show it.
pub type Label = Text where 1 <= it.size <= 200 and not it.chars.any(c => c.is_unsafe_to_print())

pub type Consent = awaited | given | withdrawn

pub data Session {
  label: Label,
  agent: Text,
  opened: Moment,
  key_hash: [u8; 32],
  consent: Consent = :awaited,
}

data SessionIndexes { key_hash: store.Index<[u8; 32]> }

SessionIndexes is store.Indexes<SessionId, Session> {
  fn add_keys(edit self, _id: SessionId, session: Session) {
    @key_hash.add_unique(session.key_hash)
  }
}

pub type State {
  sessions: store.Table<SessionId, Session, store.InMemory, SessionIndexes> = store.Table(),
  last_id: SessionId = 0,
}

pub State is store.Tables

pub const database = saved_state.Database<State>.new()

pub State is saved_state.Stored {
  // This runs after every change, and nothing is saved if a rule is broken.
  fn rules(before: State, after: State, edit tx: saved_state.Tx) {
    withdrawals_stand = after.sessions.all_changes(before.sessions, (_, was, now) => {
      was?.consent != :withdrawn or now is none or now?.consent == :withdrawn
    })

    tx.guard_rule("a withdrawal is final", withdrawals_stand)
  }
}

// Returns none if there's no room for another session.
pub fn State.open(edit self, label: Label, agent: Str, key: SessionKey, now: Moment) -> SessionId? {
  if @sessions.size() >= max_sessions { return none }
  @last_id += 1
  @sessions.insert(@last_id, Session { label, agent, opened: now, key_hash: sha256.sha256(key) })
  @last_id
}

pub fn State.all_sessions(self) -> List<(SessionId, Session)> { @sessions.all().to_list() }

pub fn State.session_with_key(self, key: SessionKey) -> SessionId? {
  (id, _) = try @sessions.find(it => it.key_hash, sha256.sha256(key))
  id
}

// Carries out a game's message. Any message may arrive twice, or after a later one.
pub fn State.receive(edit self, id: SessionId, message: Message) -> Status {
  session = @sessions.get(id) else return :unknown_key
  match message {
    :consent => {
      if session.consent is :withdrawn { return :no_consent }
      @sessions.put(id, Session { ..session, consent: :given })
    }
    :withdraw => @sessions.put(id, Session { ..session, consent: :withdrawn })
  }

  :saved
}
