// Receives the games' datagrams, and answers each one once its effect is on disk.
import net
import tasks
import server/rules
import server/saved_state
import ./state { database }
import ./wire { Message, SessionKey, Status }

// While this many are being saved, others wait in the socket's buffer or are lost.
const max_datagrams_at_once = 512

data Datagram { sender: net.Peer, bytes: List<u8> }

// Runs until it's canceled or the socket fails.
pub fn serve(socket: net.Socket) {
  tasks.workers<Datagram>(
    max_tasks: max_datagrams_at_once,
    limits: tasks.request_limits,
    () => next_datagram(socket),
    datagram => handle_datagram(socket, datagram),
  )
}

fn next_datagram(socket: net.Socket) -> tasks.Next<Datagram> {
  var bytes = List<u8>()
  match Udp.receive(socket, edit bytes, wire.max_datagram_size) {
    :ok(_, sender) => :ok(Datagram { sender, bytes })
    :refused | :timed_out => :not_yet
    :closed | :canceled | :malformed => :done
  }
}

fn handle_datagram(socket: net.Socket, datagram: Datagram) {
  // **Only agents.** A game is sent nothing but a status, and parts of its own request.
  claim before Udp.reply(_, _, bytes) {
    wire.parse(datagram.bytes) is some(asked)
      and any status: Status { bytes == asked.answer(status) }
  }

  // It's only that request's key that reaches the sessions.
  claim before save(key, _) { wire.parse(datagram.bytes)?.key == key }
  claim never uses saved_state.Store except [save]

  request = wire.parse(datagram.bytes) else return
  status = if request.message is some(message) { save(request.key, message) } else { :invalid }

  // A game that gets no answer sends its datagram again.
  _ = Udp.reply(socket, datagram.sender, request.answer(status))
}

fn save(key: SessionKey, message: Message) -> Status {
  // Without a session's key, the status is the same whatever sessions there are.
  claim result is :unknown_key or any state.State.session_with_key(_, given) returned found {
    given == key and found is not none
  }

  // Looking the key up first keeps strangers out of the line of writers.
  id = database.state().session_with_key(key) else return :unknown_key
  database.change(rules.no_caller(), (state, tx) => {
    if message is :withdraw { tx.allow_when_full() }
    state.receive(id, message)
  }) catch e {
    Log.line("can't save a datagram of session {id}: {e}")
    :try_later
  }
}
