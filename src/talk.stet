// Handles a support agent's connection: a sign-in, and then one command on each line.
import codec
import cores
import error
import net
import tasks
import server/auth_throttle
import server/config
import server/listener
import server/rules
import server/saved_state
import server/slots
import server/store
import ./report
import ./state { database, Label, Session, SessionId }
import ./wire { key_size, SessionKey }

const max_line_size = 1_024

// A report holds all of its session's frames in memory.
const max_reports_at_once = 2
const max_wait_for_report = 60s

pub const options: listener.Options = listener.Options {
  idle_timeout: 30m,
  request_read_timeout: 30s,
  shutdown_timeout: 4s,
}

type Command = open(Label) | list | report(SessionId) | delete(SessionId)
type Refusal = bad_command | bad_label | full | no_such_session | try_later

fn parse_command(line: [u8]) -> Command fails Refusal {
  text = line.utf8() else fail :bad_command
  match text.trim().cut(' ') {
    ("OPEN", label) => :open(Label.of((label else "").trim()) else fail :bad_label)
    ("LIST", none) => :list
    ("REPORT", some(id)) => :report(id.to_int() else fail :bad_command)
    ("DELETE", some(id)) => :delete(id.to_int() else fail :bad_command)
    else => fail :bad_command
  }
}

pub fn handle_connection(edit connection: listener.Connection, tokens: config.Tokens) {
  // **Only agents.** No command runs until this connection has given a valid token, and nothing but
  // a command reaches the sessions.
  claim before run_command(_, name) {
    any auth_throttle.verify_token_text(_, _, known) returned outcome {
      identical(known, tokens) and outcome is :valid(owner) and owner == name
    }
  }

  claim never uses saved_state.Store except [run_command]

  agent = sign_in(edit connection, tokens) else return
  loop {
    connection.mark_idle()  // A shutdown doesn't wait for a connection that is between requests.
    line = connection.read_line(max_line_size)
    reply = run_command(parse_command(line), agent) catch e {
      match e {
        Refusal(reason) => "ERR {reason.name}"
        error.Error(failure) => {
          Log.line("a command failed: {failure}")
          "ERR unavailable"
        }
      }
    }

    connection.send("{reply}\n")
  }
}

// Returns the agent's name, or none if the connection has to be closed.
fn sign_in(edit connection: listener.Connection, tokens: config.Tokens) -> Text? {
  connection.idle_timeout = 30s
  connection.mark_idle()
  line = connection.read_line(max_line_size).utf8_lossy()
  token = line.strip_prefix("AUTH ") else {
    connection.send("ERR sign_in_first\n")
    return none
  }

  match auth_throttle.verify_token_text(connection.socket, token, tokens) {
    :valid(agent) => {
      connection.idle_timeout = options.idle_timeout
      connection.send("OK\n")
      return agent
    }
    :invalid => connection.send("ERR bad_token\n")
    :try_later => connection.send("ERR try_later\n")
  }

  none
}

fn run_command(command: Command, agent: Str) -> Text {
  match command {
    :open(label) => open_session(label, agent)
    :list => list_sessions()
    :delete(id) => {
      was_there = database.change(rules.no_caller(), (state, tx) => {
        tx.allow_when_full()
        state.delete(id)
      })

      if was_there { "OK" } else { fail Refusal.no_such_session }
    }
    :report(id) => {
      slots.run_when_free(
        "reports",
        () => max_reports_at_once,
        max_wait_for_report,
        () => report_on(id),
      ) else fail Refusal.try_later
    }
  }
}

fn open_session(label: Label, agent: Str) -> Text {
  key: SessionKey = Random.bytes(key_size)
  id = database.change(rules.no_caller(), (state, tx) => state.open(label, agent, key, tx.now))
    else fail Refusal.full
  "OK {id} {codec.hex(key)}"
}

fn list_sessions() -> Text {
  listing(database.state().all_sessions().map(((id, session)) => {
    "{id} {session.consent.name} {session.frame_count} {session.opened} {session.agent} {session.label}"
  }))
}

fn report_on(id: SessionId) -> Text {
  // The player may withdraw during the work. So consent is looked up after it, and without consent
  // the reply is only a heading and a notice.
  claim before listing(_) {
    after explain_frames(_) returned _ { session_now(id) called }
  }

  claim before listing(lines) {
    lines.size == 2 or last session_now(id) returned some(latest) and latest.consent is :given
  }

  explained = explain_frames(id)
  session = session_now(id) else fail Refusal.no_such_session
  lines = match session.consent {
    :awaited => ["The player hasn't consented yet."]
    :withdrawn => ["The player withdrew consent, and the frames were erased."]
    :given => explained
  }

  listing(["Session {id}: {session.label}"] + lines)
}

fn session_now(id: SessionId) -> Session? { database.state().session(id) }

fn explain_frames(id: SessionId) -> List<Text> {
  received = store.read_state(database.state(), state => state.frames_of(id))
  cores.compute(() => report.explain(received)) else fail Refusal.try_later
}

fn listing(lines: [Text]) -> Text {
  var reply = "OK {lines.size}"
  for line in lines { reply.add("\n{line}") }
  reply
}

// The listener calls this whenever a connection ends, unless handle_connection returned normally.
pub fn send_goodbye(socket: net.Conn, reason: listener.EndReason) {
  match reason {
    :full => _ = Net.write(socket, "ERR try_later\n")
    :too_long => _ = Net.write(socket, "ERR too_long\n")
    :draining | :idle | :stopped(_) | :closed | :aborted => {}
  }
}
