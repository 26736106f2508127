import ./feed { Feed }
import ./sent_keys { SentKeys }

fn record_having(invitation: Str) -> TokenRecord {
  progress = Progress { count: 0, feed: Feed(invitation), terminal: none, sent_keys: SentKeys() }
  TokenRecord { token: "token", progress: Frozen.of(progress) }
}

test "a replaced invitation is kept only if it was sent with a token, and goes with its session" (
  are_sent: List<Bool>,
) {
  var state = State {}, tx = Tx.for_test(), expected = Set<Text>()
  expected.add("other")
  _ = state.open(Session("other", "dan", Screen(2, 1)))
  id = state.open(Session("0", "ana", Screen(2, 1)))
  for at, is_sent in are_sent {
    if is_sent {
      state.entries.at_to_edit(id).tokens[session.host] = record_having("{at}")
      expected.add("{at}")
    }

    state.replace_invitation(edit tx, id, "{at + 1}")
  }

  expected.add("{are_sent.size}")
  expect Set.of(state.invitations.keys()) == expected
  state.leave(edit tx, id, session.host)
  while not state.unwanted.is_empty() { state.forget_batch() }
  expect state.invitations.keys() == ["other"] and not state.entries.has(id)
}

test "a session with thousands of kept invitations ends in a small change, and they're forgotten later" {
  var state = State {}, tx = Tx.for_test()
  id = state.open(Session("0", "ana", Screen(2, 1)))
  for at in 0..2500 {
    state.entries.at_to_edit(id).tokens[session.host] = record_having("{at}")
    state.replace_invitation(edit tx, id, "{at + 1}")
  }

  with Sessions = shared_state.new(state, State.visit_tables) {
    tasks.cancel_when(() => {
      _ = tasks.sleep(1s)
      shared_state.change(Sessions, (shared, change) => shared.leave(edit change, id, session.host))
      expect shared_state.read(Sessions, shared => shared.invitations.size()) == 2500
      _ = tasks.sleep(1s)
      expect shared_state.read(Sessions, shared => shared.invitations.is_empty())
    }, forget_invitations)
  }
}
