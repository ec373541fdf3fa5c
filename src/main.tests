// These tests run the real main on a simulated network, disk and clock.
import codec
import tasks
import server/scenarios {
  becomes_true, checkpoint, close, count_files_containing, count_writes_containing, day, power_loss,
  run_command, send_sigterm, set_disk_fault, start, udp_connect_to, wait, write_bytes,
}

with scenarios

const token = "0123456789abcdef0123456789abcdef"

// Starts the server, and signs in on the connection named "agent".
fn with_server(scenario: fn()) {
  addresses = ["--games", "127.0.0.1:8091", "--agents", "127.0.0.1:8090"]
  scenarios.run(main, settings: addresses + ["AGENT_TOKENS=ann:{token}"], () => {
    udp_connect_to("game", 8091)
    sign_in("agent")
    scenario()
  })
}

// Sends a line on the named connection, which stays open, and returns the reply.
fn ask(line: Str, connection: Str = "agent") -> Text {
  write_bytes(connection, "{line}\n", 10s).bytes().utf8_lossy().trim_end()
}

fn sign_in(connection: Str) { expect ask("AUTH {token}", connection) == "OK" }

// Returns the new session's key.
fn open_session() -> List<u8> {
  codec.from_hex(ask("OPEN test").last_bytes(32)) else panic("a key is in hex")
}

// These spell out README.md's numbers, so that they don't follow a change to wire.stet.
const statuses: [Str] = ["saved", "try_later", "invalid", "unknown_key", "no_consent", "conflict"]

fn consent(key: [u8]) -> List<u8> { concat(["GSE1", [1], key]) }

fn withdrawal(key: [u8]) -> List<u8> { concat(["GSE1", [2], key]) }

// Encodes unmarked frames, as kind 4 if they have a target. Times are in microseconds.
fn batch(
  key: [u8],
  first: Int,
  start_time: Int,
  durations: [Int],
  target: u32? = none,
) -> List<u8> {
  var bytes = concat(["GSE1", [if target is none { 3 } else { 4 }], key])
  bytes.put_be32(u32(first))
  bytes.put_be64(u64(start_time))
  if target is some(allowed) { bytes.put_be32(allowed) }
  for duration in durations {
    bytes.put_be32(u32(duration))
    bytes.push(0)
  }

  bytes
}

// Encodes part of a game whose frames all take 20 ms.
fn steady_frames(key: [u8], first: Int, count: Int, target: u32? = none) -> List<u8> {
  batch(key, first, first * 20_000, List.filled(count, 20_000), target)
}

// Sends a datagram, and returns the status in its answer.
fn send(datagram: [u8], game: Str = "game") -> Text {
  answer = write_bytes(game, datagram, 5s).bytes()
  if answer.is_empty() { return "silence" }
  expect answer.starts_with(concat(["GSE1", [datagram[4] + 128]])) and answer.size < datagram.size
  statuses[answer[5]]
}

// ## Agents

test "an agent's mistakes are named" {
  with_server(() => {
    expect ask("HELLO") == "ERR bad_command"
    for label in ["", "a".repeat(201), "\u{1b}[2J"] {
      expect ask("OPEN {label}") == "ERR bad_label"
    }

    expect ask("a".repeat(2_000)) == "ERR too_long"
  })
}

test "a label's limit is in bytes, and not in letters" {
  with_server(() => {
    longest = "é".repeat(100)
    expect ask("OPEN {longest}").starts_with("OK 1 ") and ask("OPEN {longest}a") == "ERR bad_label"
  })
}

test "a caller who sends nothing is disconnected after 30 s, and is sent nothing" {
  with_server(() => {
    early = write_bytes("silent", "", 29.5s)
    expect early.bytes().is_empty() and not early.is_closed()
    late = write_bytes("silent", "", 1s)
    expect late.bytes().is_empty() and late.is_closed()
  })
}

test "agents who open sessions at once get different numbers and keys" {
  with_server(() => {
    for i in 0..3 { sign_in("agent-{i}") }
    replies = simulate(only: [], () => tasks.map_index(3, i => ask("OPEN a", "agent-{i}")))
    expect replies.map(reply => reply.first_bytes(5)).sorted() == ["OK 1 ", "OK 2 ", "OK 3 "]
    expect Set.of(replies.map(reply => reply.last_bytes(32))).size == 3
  })
}

// ## Starting and stopping

test "a server that's given no tokens exits with 2" {
  scenarios.run(main, autostart: false, () => {
    ended = run_command("--games 127.0.0.1:8091 --agents 127.0.0.1:8090")
    expect ended.exit_code == 2 and ended.stderr.contains("AGENT_TOKENS")
  })
}

test "a second server on the same data exits with 3, and the first still answers" {
  with_server(() => {
    _ = open_session()
    expect run_command("--games 127.0.0.1:8093 --agents 127.0.0.1:8092").exit_code == 3
    expect ask("LIST").starts_with("OK 1\n1 awaited ")
  })
}

test "a shutdown doesn't wait for an idle agent" {
  with_server(() => {
    since = checkpoint()
    send_sigterm()
    expect since.exit_codes() == [0] and checkpoint().at - since.at < 1000
  })
}

// ## Games' datagrams

test "a player consents, and a late copy of that doesn't undo a withdrawal" {
  with_server(() => {
    key = open_session()
    expect ask("LIST").starts_with("OK 1\n1 awaited ")
    for _ in 0..2 { expect send(consent(key)) == "saved" }
    expect ask("LIST").starts_with("OK 1\n1 given ")
    for _ in 0..2 { expect send(withdrawal(key)) == "saved" }
    expect send(consent(key)) == "no_consent"
    expect ask("LIST").starts_with("OK 1\n1 withdrawn ")
  })
}

test "a key opens only its own session" {
  with_server(() => {
    _ = open_session()
    key = open_session()
    expect send(consent([7; 16])) == "unknown_key"
    expect send(consent(key)) == "saved"
    expect ask("LIST").contains("\n1 awaited ") and ask("LIST").contains("\n2 given ")
  })
}

test "a datagram that isn't a request gets no answer" {
  with_server(() => {
    key = open_session()
    expect send("hello") == "silence"
    expect send(consent(key[..15])) == "silence"
    expect send(concat(["GSE1", [129], key])) == "silence"
    expect send(concat([consent(key), [0]])) == "invalid"
  })
}

test "frames are kept only between a consent and a withdrawal" {
  with_server(() => {
    key = open_session()
    expect send(steady_frames(key, 0, 50)) == "no_consent"
    expect send(consent(key)) == "saved"
    expect send(steady_frames(key, 50, 233)) == "saved"
    expect ask("LIST").starts_with("OK 1\n1 given 233 ")
    expect send(withdrawal(key)) == "saved"
    expect send(steady_frames(key, 0, 50)) == "no_consent"
    expect ask("LIST").starts_with("OK 1\n1 withdrawn 0 ")
  })
}

test "frames with a target are kept with it, and only between a consent and a withdrawal" {
  with_server(() => {
    key = open_session()
    datagram = steady_frames(key, 0, 232, 16_667)
    expect send(datagram) == "no_consent" and send(consent(key)) == "saved"
    for _ in 0..2 {
      expect send(datagram) == "saved" and send(datagram) == "saved"
      expect send(steady_frames(key, 0, 232, 16_666)) == "conflict"
      expect send(steady_frames(key, 0, 232, none)) == "conflict"
      expect ask("LIST").starts_with("OK 1\n1 given 232 ")
      power_loss()
      start([])
      close("agent")
      sign_in("agent")
    }

    expect send(withdrawal(key)) == "saved" and send(datagram) == "no_consent"
  })
}

test "a target is from 1 ms to 1 s, for up to 232 frames, and a session may mix both kinds" {
  with_server(() => {
    key = open_session()
    expect send(consent(key)) == "saved"
    for target in [0, 999, 1_000_001] {
      expect send(steady_frames(key, 0, 1, u32(target))) == "invalid"
    }

    // Like any datagram of over 1,200 bytes, this is dropped.
    expect send(steady_frames(key, 0, 233, 16_667)) == "silence"
    expect send(steady_frames(key, 0, 1, 1_000)) == "saved"
    expect send(steady_frames(key, 1, 1, 1_000_000)) == "saved"
    expect send(steady_frames(key, 2, 1, none)) == "saved"
    expect ask("LIST").starts_with("OK 1\n1 given 3 ")
  })
}

test "of datagrams that arrive at once with different targets for a frame, just one is kept" {
  with_server(() => {
    key = open_session()
    expect send(consent(key)) == "saved"
    for i in 0..3 { udp_connect_to("game-{i}", 8091) }
    targets: List<u32?> = [none, 16_666, 16_667]
    answers = simulate(only: [], () => {
      tasks.map_index(3, i => send(steady_frames(key, 240 + i, 20, targets[i]), "game-{i}"))
    })

    expect answers.sorted() == ["conflict", "conflict", "saved"]
    expect ask("LIST").starts_with("OK 1\n1 given 20 ")
  })
}

test "overlapping datagrams that arrive at once count each frame once" {
  with_server(() => {
    key = open_session()
    expect send(consent(key)) == "saved"
    for i in 0..3 { udp_connect_to("game-{i}", 8091) }
    answers = simulate(only: [], () => {
      tasks.map_index(3, i => send(steady_frames(key, 240 + 10 * i, 20), "game-{i}"))
    })

    expect answers == ["saved", "saved", "saved"]
    expect ask("LIST").starts_with("OK 1\n1 given 40 ")
  })
}

type First = Int where 0 <= it <= 600
type Count = Int where 1 <= it <= 233
type Delivery = batch(First, Count) | repeat_all | restart
type Deliveries = List<Delivery> where it.size <= 8

test "the list and the report count each frame once, however its datagrams arrive" (
  deliveries: Deliveries,
) {
  with_server(() => {
    key = open_session()
    expect send(consent(key)) == "saved" and send(steady_frames(key, 832, 1)) == "saved"
    var sent = List<List<u8>>(), numbers = Set.of([832])
    for delivery in deliveries {
      match delivery {
        :batch(first, count) => {
          sent.push(steady_frames(key, first, count))
          expect send(sent[sent.size - 1]) == "saved"
          for number in first..first + count { numbers.add(number) }
        }
        :repeat_all => for datagram in reverse sent { expect send(datagram) == "saved" }
        :restart => {
          power_loss()
          start([])
          close("agent")
          sign_in("agent")
        }
      }

      expect ask("LIST").starts_with("OK 1\n1 given {numbers.size} ")
      missing = (833 - numbers.size).with_noun("frame", "frames")
      expect ask("REPORT 1").contains("\nLeft out: {missing} missing, ")
    }
  })
}

test "frames that race with a withdrawal aren't kept" {
  with_server(() => {
    key = open_session()
    expect send(consent(key)) == "saved"
    udp_connect_to("menu", 8091)
    (_, answer) = simulate(only: [], () => {
      tasks.all(() => send(steady_frames(key, 0, 20)), () => send(withdrawal(key), "menu"))
    })

    expect answer == "saved" and ask("LIST").starts_with("OK 1\n1 withdrawn 0 ")
  })
}

// ## Reports

test "a report follows the player's consent, and lost datagrams aren't hitches in it" {
  with_server(() => {
    expect ask("REPORT 1") == "ERR no_such_session" and ask("REPORT x") == "ERR bad_command"
    key = open_session()
    expect ask("REPORT 1") == "OK 2\nSession 1: test\nThe player hasn't consented yet."
    expect send(consent(key)) == "saved"
    for first in [800, 0, 200, 800, 1_400] {
      expect send(steady_frames(key, first, 200)) == "saved"
    }

    power_loss()
    start([])
    sign_in("later")
    expect ask("REPORT 1", "later") == """
      OK 4
      Session 1: test
      Verdict: smooth.
      Play: 0:16.0 at 50.0 fps on average, 94.0% of it checked for hitches.
      Left out: 800 frames missing, 0 frames on loading screens.
      """
    expect send(withdrawal(key)) == "saved"
    expect ask("REPORT 1", "later").ends_with("withdrew consent, and the frames were erased.")
  })
}

test "a session with consent and no frames has a report that says so" {
  with_server(() => {
    expect send(consent(open_session())) == "saved"
    expect ask("REPORT 1")
      == "OK 3\nSession 1: test\nVerdict: too little play to judge.\nNo frames have arrived."
  })
}

test "a frame past the last number is invalid, and the report doesn't show it" {
  with_server(() => {
    key = open_session()
    expect send(consent(key)) == "saved"
    for sent in 0..1_000 by 200 {
      durations = List.filled(200, 20_000)
      expect send(batch(key, 1_999_000 + sent, sent * 20_000, durations)) == "saved"
    }

    report = ask("REPORT 1")
    expect report.contains("\nVerdict: smooth.\n")
    expect report.ends_with("\nLeft out: 1,999,000 frames missing, 0 frames on loading screens.")
    expect send(batch(key, 2_000_000, 20_000_000, [5_000_000])) == "invalid"
    expect ask("REPORT 1") == report
  })
}

// ## Crashes and failing disks

test "a session outlasts a power failure" {
  with_server(() => {
    expect ask("OPEN ticket 4711").starts_with("OK 1 ")
    power_loss()
    start([])
    sign_in("later")
    listing = ask("LIST", "later")
    expect listing.starts_with("OK 1\n1 ") and listing.ends_with(" ann ticket 4711")
  })
}

test "whatever fails, a batch is kept whole or not at all, and a confirmed one is kept" {
  with_server(() => {
    key = open_session()
    expect send(consent(key)) == "saved"
    answer = simulate(() => send(steady_frames(key, 250, 20)))
    sign_in("later")
    listing = ask("LIST", "later")
    was_dropped = listing.starts_with("OK 1\n1 given 0 ") and answer != "saved"
    expect listing.starts_with("OK 1\n1 given 20 ") or was_dropped
  })
}

test "while the disk is full, games and agents are told that nothing was saved" {
  with_server(() => {
    key = open_session()
    expect send(consent(key)) == "saved"
    set_disk_fault(:full)
    expect send(steady_frames(key, 0, 50)) == "try_later" and ask("OPEN a") == "ERR unavailable"
    set_disk_fault(:ok)
    expect becomes_true(60s, () => send(steady_frames(key, 0, 50)) == "saved")
    expect ask("LIST").starts_with("OK 1\n1 given 50 ")
  })
}

// ## Erasing

test "a deleted session is gone, and its key stops working" {
  with_server(() => {
    key = open_session()
    expect send(consent(key)) == "saved" and send(steady_frames(key, 0, 50)) == "saved"
    expect ask("DELETE 1") == "OK" and ask("DELETE 1") == "ERR no_such_session"
    expect send(steady_frames(key, 50, 50)) == "unknown_key"
    expect ask("REPORT 1") == "ERR no_such_session" and ask("LIST") == "OK 0"
  })
}

// Encodes one frame whose duration is these four letters, so that it can be found in the files.
// They have to read the same in both byte orders.
fn telltale_frame(key: [u8], letters: Str) -> List<u8> {
  concat(["GSE1", [3], key, [0; 12], letters, [0]])
}

test "a frame that comes before a consent or after a withdrawal never reaches the disk" {
  with_server(() => {
    key = open_session()
    expect send(telltale_frame(key, "QXXQ")) == "no_consent"
    expect send(consent(key)) == "saved" and send(telltale_frame(key, "QYYQ")) == "saved"
    expect send(withdrawal(key)) == "saved" and send(telltale_frame(key, "QZZQ")) == "no_consent"
    expect count_writes_containing("QYYQ") > 0
    expect count_writes_containing("QXXQ") == 0 and count_writes_containing("QZZQ") == 0
  })
}

test "erased frames leave the files within a day, however often the server restarts" {
  with_server(() => {
    (erased, kept) = (open_session(), open_session())
    for (key, letters) in [(erased, "QXXQ"), (kept, "QYYQ")] {
      expect send(consent(key)) == "saved" and send(telltale_frame(key, letters)) == "saved"
    }

    // Within hours, the store rewrites the frames into other files.
    wait(each(1s, 9h, day), jumps: 10)
    expect count_files_containing("QXXQ") > 0
    sign_in("later")
    if each(true, false) {
      expect send(withdrawal(erased)) == "saved"
    } else {
      expect ask("DELETE 1", "later") == "OK"
    }

    restarts = each(0, 1, 4, 24)
    for _ in 0..restarts {
      power_loss()
      start([])
      wait(day / restarts, jumps: 10)
    }

    if restarts == 0 { wait(day, jumps: 10) }
    expect count_files_containing("QXXQ") == 0 and count_files_containing("QYYQ") > 0
  })
}

// ## Strangers and secrets

test "a stranger is turned away, and their later lines aren't run" {
  with_server(() => {
    (line, answer) = each(
      ("LIST", "ERR sign_in_first\n"),
      ("AUTH ", "ERR bad_token\n"),
      ("AUTH {token}0", "ERR bad_token\n"),
    )
    reply = write_bytes("stranger", "{line}\nOPEN mine\nLIST\n", 5s)
    expect reply.bytes() == answer and reply.is_closed()
    expect ask("LIST") == "OK 0"
  })
}

// Something that a person who has neither a token nor a key can send.
type Attempt =
  | command(Command, u8)
  | wrong_token(Guess, Command)
  | junk(List<u8>)
  | datagram(Kind, Guess, u8)
  | broken_datagram(Kind, Guess)

type Attempts = List<Attempt> where it.size <= 12
type Command = list | report | delete | open
type Kind = consent | withdraw | frames | aimed_frames

// A guess is as near to the secret as it can be.
type Guess = changed_at(u8) | reversed | repeated_start

fn Guess.of(self, secret: [u8]) -> List<u8> {
  var guess = copy secret
  match self {
    :changed_at(at) => guess[at % secret.size] ^= 1
    :reversed => guess.reverse()
    :repeated_start => guess = List.filled(secret.size, secret[0])
  }

  guess
}

fn Command.line(self, id: Int) -> Text {
  match self {
    :list => "LIST"
    :report => "REPORT {id}"
    :delete => "DELETE {id}"
    :open => "OPEN mine"
  }
}

fn Kind.datagram(self, key: [u8], first: Int) -> List<u8> {
  match self {
    :consent => consent(key)
    :withdraw => withdrawal(key)
    :frames => steady_frames(key, first, 3)
    :aimed_frames => steady_frames(key, first, 3, 16_667)
  }
}

fn expect_turned_away(connection: Str, sent: [u8], refusal: Str) {
  reply = write_bytes(connection, sent, 5s)
  expect reply.bytes() == refusal and reply.is_closed()
}

// Each reply is given exactly, and from what was sent alone, so it can't depend on the session.
fn expect_nothing_learned(attempt: Attempt, connection: Str, key: [u8]) {
  match attempt {
    :command(command, id) => {
      expect_turned_away(connection, "{command.line(id % 3)}\n", "ERR sign_in_first\n")
    }
    :wrong_token(guess, command) => {
      lines = concat(["AUTH ", guess.of(token), "\n{command.line(1)}\n"])
      expect_turned_away(connection, lines, "ERR bad_token\n")
    }
    // The "?" keeps it from beginning like HTTP or TLS, which the listener closes with no reply.
    :junk(bytes) => {
      lines = concat(["?", bytes.first_items(1_000), "\nAUTH {token}\nREPORT 1\n"])
      expect_turned_away(connection, lines, "ERR sign_in_first\n")
    }
    :datagram(kind, guess, first) => {
      answer = write_bytes("game", kind.datagram(guess.of(key), first), 5s).bytes()
      echo = if kind is :frames | :aimed_frames { first } else { 0 }
      expect answer == concat(["GSE1", [u8(129 + Int(kind)), 3, 0, 0, 0, echo]])
    }
    :broken_datagram(kind, guess) => {
      answer = write_bytes("game", concat([kind.datagram(guess.of(key), 0), [0]]), 5s).bytes()
      expect answer == concat(["GSE1", [u8(129 + Int(kind)), 2, 0, 0, 0, 0]])
    }
  }
}

type Stage = awaited | playing | withdrawn | deleted

test "whatever strangers send, they learn nothing of a session and change nothing" (
  stage: Stage,
  attempts: Attempts,
) {
  with_server(() => {
    key = open_session()
    if stage is not :awaited {
      expect send(consent(key)) == "saved" and send(steady_frames(key, 0, 100)) == "saved"
    }

    if stage is :withdrawn { expect send(withdrawal(key)) == "saved" }
    if stage is :deleted { expect ask("DELETE 1") == "OK" }
    before = (ask("LIST"), ask("REPORT 1"))
    for at, attempt in attempts { expect_nothing_learned(attempt, "stranger-{at}", key) }
    expect (ask("LIST"), ask("REPORT 1")) == before
  })
}

test "one connection's sign-in doesn't let in another, even at the same moment" {
  with_server(() => {
    _ = open_session()
    simulate(only: [], () => {
      _ = tasks.all(
        () => sign_in("second"),
        () => expect_turned_away("stranger", "REPORT 1\n", "ERR sign_in_first\n"),
        () => expect_turned_away("guesser", "AUTH 0\nREPORT 1\n", "ERR bad_token\n"),
      )
    })

    close("agent")
    expect_turned_away("agent", "LIST\n", "ERR sign_in_first\n")
  })
}

test "a session's key isn't a token" {
  with_server(() => {
    key = codec.hex(open_session())
    expect_turned_away("player", "AUTH {key}\nREPORT 1\n", "ERR bad_token\n")
  })
}

test "labels, keys and tokens stay out of the log, even when the disk fails" {
  with_server(() => {
    since = checkpoint()
    hex_key = ask("OPEN Pat's laptop").last_bytes(32)
    key = codec.from_hex(hex_key) else panic("a key is in hex")
    expect send(consent(key)) == "saved" and ask("REPORT 1").contains("Pat's laptop")
    expect ask("AUTH {token}0", "typo") == "ERR bad_token"
    set_disk_fault(:full)
    expect send(steady_frames(key, 0, 50)) == "try_later"
    expect ask("OPEN Pat's laptop") == "ERR unavailable"
    expect since.was_logged("can't save a datagram") and since.was_logged("a command failed")
    expect ["Pat", hex_key, token].all(secret => since.places_reached(secret).is_empty())
    expect count_writes_containing(hex_key) == 0 and count_writes_containing(token) == 0
  })
}
