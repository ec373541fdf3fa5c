// The stored sessions, and the rules that every change to them has to follow.
import sha256
import server/saved_state
import server/store

const max_sessions = 10_000
pub const key_size = 16

pub type SessionId = Int

// The secret that lets a game write to one session. Only its hash is stored.
pub type SessionKey = List<u8> where it.size == key_size

// An agent's note on a session, such as a ticket's number. Other agents' terminals will show it.
pub type Label = Text where 1 <= it.size <= 200 and not it.chars.any(c => c.is_unsafe_to_print())

pub data Session { label: Label, agent: Text, opened: Moment, key_hash: [u8; 32] }

data SessionIndexes { key_hash: store.Index<[u8; 32]> }

SessionIndexes is store.Indexes<SessionId, Session> {
  fn add_keys(edit self, _id: SessionId, session: Session) {
    @key_hash.add_unique(session.key_hash)
  }
}

pub type State {
  sessions: store.Table<SessionId, Session, store.InMemory, SessionIndexes> = store.Table(),
  last_id: SessionId = 0,
}

pub State is store.Tables

pub const database = saved_state.Database<State>.new()

pub State is saved_state.Stored {
  fn rules(_before: State, _after: State, edit _tx: saved_state.Tx) {}
}

// Returns none if there's no room for another session.
pub fn State.open(edit self, label: Label, agent: Str, key: SessionKey, now: Moment) -> SessionId? {
  if @sessions.size() >= max_sessions { return none }
  @last_id += 1
  @sessions.insert(@last_id, Session { label, agent, opened: now, key_hash: sha256.sha256(key) })
  @last_id
}

pub fn State.all_sessions(self) -> List<(SessionId, Session)> { @sessions.all().to_list() }
