// These tests run the real main on a simulated network and clock. Each connection is named after
// its member.
import tasks
import server/scenarios { checkpoint, close, send_sigterm, wait, write_bytes }
import ./client { Notice, frame, receive, send }

fn with_server<E>(scenario: fn() fails E) {
  scenarios.run(main, settings: ["--listen", "127.0.0.1:8090"], () => {
    scenario() catch e { panic("the server sent a bad frame: {e}") }
  })
}

// Opens a session, and returns its invitation.
fn host(name: Str) -> Text {
  [:welcome(0, invitation), ..] = send(name, frame('h', [], name)) else panic("no welcome")
  invitation
}

fn join(name: Str, invitation: Str) -> List<Notice> {
  send(name, frame('j', [], "{invitation}{name}"))
}

test "only an invitation opens a session, and only until its host leaves" with scenarios {
  with_server(() => {
    invitation = host("ana")
    expect host("rui") != invitation
    expect join("bea", invitation).first() == :welcome(1, invitation)
    expect join("eve", "0".repeat(32)) == [:goodbye("no_such_session")]

    close("ana")
    wait(1s)
    expect join("caio", invitation) == [:goodbye("no_such_session")]
  })
}

test "members are told who comes and goes, and the session ends with its host" with scenarios {
  with_server(() => {
    invitation = host("ana")
    expect join("João", invitation).has(:members([(0, "ana"), (1, "João")]))
    _ = join("bea", invitation)
    close("João")
    expect receive("bea") == [:members([(0, "ana"), (2, "bea")])]
    expect receive("ana").last() == :members([(0, "ana"), (2, "bea")])

    close("ana")
    expect receive("bea") == [:members([(2, "bea")]), :goodbye("host_left")]
  })
}

test "viewers who join at once each get their own number" with scenarios {
  with_server(() => {
    invitation = host("ana")
    replies = simulate(only: [], () => tasks.map_index(3, i => join("viewer-{i}", invitation)))
    for member in 1..=3 {
      expect replies.any(reply => reply.first() == :welcome(member, invitation))
    }
  })
}

test "a session has room for 64 members" with scenarios {
  with_server(() => {
    invitation = host("ana")
    for i in 1..64 {
      expect join("viewer-{i}", invitation).first() == :welcome(i, invitation)
    }

    expect join("late", invitation) == [:goodbye("session_full")]

    close("viewer-1")
    wait(1s)
    expect join("next", invitation).first() == :welcome(64, invitation)
  })
}

test "a bad first frame closes the connection" with scenarios {
  with_server(() => {
    bad_frames = [
      frame('h'),
      frame('h', [], "a".repeat(65)),
      frame('h', [], "\u{1b}[2J"),
      frame('h', [], [0xff]),
      frame('j', [], "short"),
      frame('z'),
      ['h', 0x81, 0x80, 0x04],  // It says that 65,537 bytes will follow.
      [0],
    ]

    for i, bad in bad_frames {
      reply = write_bytes("client-{i}", bad, 1s)
      expect reply.bytes() == frame('B', [], "bad_frame")
      expect reply.is_closed()
    }
  })
}

test "a member may be silent, but not partway through a frame" with scenarios {
  with_server(() => {
    _ = host("ana")
    wait(10m)
    expect send("ana", ['h', 5]) == []
    wait(61s)
    expect receive("ana") == [:goodbye("timed_out")]
  })
}

test "a shutdown says goodbye, and doesn't wait for an idle member" with scenarios {
  with_server(() => {
    _ = host("ana")
    since = checkpoint()
    send_sigterm()
    expect receive("ana") == [:goodbye("shutting_down")]
    expect since.exit_codes() == [0]
    expect checkpoint().at - since.at < 1000
  })
}
