import ./frames { Frame }

fn consenting_state() -> State {
  var state = State {}
  for id in 1..=2 {
    expect state.open("test", "ann", List.filled(16, u8(id)), Moment.epoch()) == id
    expect state.receive(id, :consent) == :saved
  }

  state
}

fn frame(number: Int) -> Frame { Frame { number, start: number * 10, duration: 10 } }

fn batch(first: Int, count: Int) -> Message {
  :frames(List.filled_by(count, i => frame(first + i)))
}

type First = Int where 0 <= it <= 1_000
type Count = Int where 1 <= it <= 233

test "each frame is kept once, in whatever order and batches it arrives" (
  sent: List<(First, Count)>,
) {
  var state = consenting_state(), numbers = Set<Int>()
  for (first, count) in sent {
    expect state.receive(1, batch(first, count)) == :saved
    for number in first..first + count { numbers.add(number) }
  }

  expect state.frames_of(1) == numbers.keys().sorted().map(number => frame(number))
  expect state.session(1)?.frame_count == numbers.size
  expect state.frames_of(2).is_empty()
}

test "a batch that contradicts what's kept is refused whole" {
  var state = consenting_state()
  expect state.receive(1, batch(1_000, 1)) == :saved
  expect state.receive(2, batch(5, 1)) == :saved
  contradiction = each(
    Frame { ..frame(1_000), duration: 9 },
    Frame { ..frame(1_000), markers: 1 },
    Frame { ..frame(1_000), target: 1_000 },
    Frame { ..frame(999), duration: 11 },
    Frame { ..frame(1), start: 20_000 },
    Frame { ..frame(9_000), start: 10_009 },
  )
  expect state.receive(1, :frames([contradiction])) == :conflict
  expect state.receive(1, :frames([frame(999), Frame { ..frame(1_000), duration: 9 }])) == :conflict
  expect state.frames_of(1) == [frame(1_000)]
}

test "a withdrawal erases that player's frames, and nobody else's" {
  var state = consenting_state()
  for id in 1..=2 { expect state.receive(id, batch(200, 100)) == :saved }
  expect state.receive(1, :withdraw) == :saved
  expect state.receive(1, batch(0, 5)) == :no_consent
  expect state.frames_of(1).is_empty() and state.session(1)?.frame_count == 0
  expect state.frames_of(2).size == 100
}

test "deleting a session erases its frames, and makes room for another" {
  var state = consenting_state()
  expect state.receive(1, batch(200, 100)) == :saved
  key = List.filled(16, u8(3))
  for id in 3..=max_sessions {
    expect state.open("test", "ann", concat([u64(id).be_bytes(), [0; 8]]), Moment.epoch()) == id
  }

  expect state.open("test", "ann", key, Moment.epoch()) is none
  expect state.delete(1) and not state.delete(1)
  expect state.frames_of(1).is_empty() and state.receive(1, :consent) == :unknown_key
  expect state.open("test", "ann", key, Moment.epoch()) == max_sessions + 1
}

// Returns the rule that this edit breaks. Session 1 has frames, 2 is withdrawn and 3 is new.
fn rule_broken_by(make_edit: fn(edit State)) -> Text? {
  var before = consenting_state()
  expect before.receive(1, batch(0, 5)) == :saved and before.receive(2, :withdraw) == :saved
  expect before.open("test", "ann", List.filled(16, u8(3)), Moment.epoch()) == 3
  var after = copy before, tx = saved_state.fake_tx("", Moment.epoch())
  make_edit(edit after)
  saved_state.run_rules(before, after, edit tx)
  tx.broken_rule.map(failure => "{failure.text()}")
}

fn State.set_consent(edit self, id: SessionId, consent: Consent) {
  expect @sessions.update(id, session => { session.consent = consent })
}

// No message can do these things, so nothing else would notice if a rule were weakened.
test "the rules refuse a change that undoes a withdrawal" {
  consent = each(Consent.awaited, :given)
  expect rule_broken_by(state => state.set_consent(2, consent)) == "a withdrawal is final"
  expect rule_broken_by(state => state.set_consent(3, consent)) is none
}

test "the rules refuse a change that keeps frames without consent" {
  rule = "no frames are kept without consent"
  page = Page { frames: [frame(300)] }
  for id in 2..=4 {
    expect rule_broken_by(state => state.pages.put((id, 1), page)) == rule
  }

  expect rule_broken_by(state => state.set_consent(1, :withdrawn)) == rule
  expect rule_broken_by(state => state.set_consent(1, :awaited)) == rule
  expect rule_broken_by(state => state.sessions.remove(1)) == rule
  expect rule_broken_by(state => state.pages.put((1, 1), page)) is none
}
