// Joining a session, and leaving it.
import tasks
import server/scenarios { close, wait }
import ../client { frame, keys, receive, send }
import ../main { with_server }
import ./helpers { host, join, start_typing }

test "members are told who comes and goes, and the session ends with its host" with scenarios {
  with_server(() => {
    invitation = host("ana")
    expect join("João", invitation).has(:members([(0, "ana"), (1, "João")]))
    _ = join("bea", invitation)
    close("João")
    expect receive("bea") == [:members([(0, "ana"), (2, "bea")])]
    expect receive("ana").last() == :members([(0, "ana"), (2, "bea")])

    close("ana")
    expect receive("bea") == [:members([(2, "bea")]), :goodbye("host_left")]
  })
}

test "viewers who join at once each get their own number" with scenarios {
  with_server(() => {
    invitation = host("ana")
    replies = simulate(only: [], () => tasks.map_index(3, i => join("viewer-{i}", invitation)))
    for member in 1..=3 {
      expect replies.any(reply => reply.first() == :welcome(member, invitation))
    }
  })
}

test "a session has room for 64 members" with scenarios {
  with_server(() => {
    invitation = host("ana")
    for i in 1..64 {
      expect join("viewer-{i}", invitation).first() == :welcome(i, invitation)
    }

    expect join("late", invitation) == [:goodbye("session_full")]

    close("viewer-1")
    wait(1s)
    expect join("next", invitation).first() == :welcome(64, invitation)
  })
}

test "a member who quits is answered and gone, and nothing after their `q` is carried out"
    with scenarios {
  with_server(() => {
    start_typing()
    expect send("bea", keys(1, "ls") + keys(0, "rm") + frame('q') + keys(1, "late"))
      == [:refused("not_your_turn"), :goodbye("left")]
    expect receive("ana") == [:keys("ls"), :members([(0, "ana"), (2, "cid")]), :turn(0, 2)]
    expect send("cid", frame('q', [0])).last() == :goodbye("bad_frame")
  })
}

test "a name has up to 64 bytes, and no character that's unsafe to print" with scenarios {
  with_server(() => {
    invitation = host("ana", 20, 3)
    longest = "ç".repeat(32)
    for name in ["a\u{7f}b", "a\u{9b}b", "a\u{202e}b", "{longest}a"] {
      for first in [frame('h', [20, 3], name), frame('j', [], "{invitation}{name}")] {
        expect send("eve", first) == [:goodbye("bad_frame")]
        close("eve")
      }
    }

    expect send("bea", frame('j', [], "{invitation}{longest}")).first() == :welcome(1, invitation)
    expect receive("ana") == [:members([(0, "ana"), (1, longest)])]
  })
}
