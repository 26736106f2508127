import ./feed { Feed }
import ./sent_keys { SentKeys }

fn hold_having(invitation: Str) -> Hold {
  feed = Feed(invitation, wants_repaints: false)
  progress = Progress { count: 0, feed, terminal: none, sent_keys: SentKeys() }
  Hold { token: "token", progress: Frozen.of(progress) }
}

test "a replaced invitation is kept only if it was sent with a token, and goes with its session" (
  are_sent: List<Bool>,
) {
  var state = State {}, tx = Tx.for_test(), expected = Set<Text>()
  expected.add("other")
  _ = state.open(Session("other", "dan", Screen(2, 1)))
  id = state.open(Session("0", "ana", Screen(2, 1)))
  for at, is_sent in are_sent {
    if is_sent {
      state.entries.at_to_edit(id).holds[session.host] = hold_having("{at}")
      expected.add("{at}")
    }

    state.replace_invitation(edit tx, id, "{at + 1}")
  }

  expected.add("{are_sent.size}")
  expect Set.of(state.invitations.keys()) == expected
  state.leave(edit tx, id, session.host)
  expect state.invitations.keys() == ["other"] and not state.entries.has(id)
}
