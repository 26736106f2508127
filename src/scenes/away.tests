// Tokens, and the seats that are held for members who are away.
import server/scenarios { close, wait }
import ../client { frame, give, keys, receive, send }
import ../main { with_server }
import ./helpers {
  ask_for_token, host, join, no_session, output, start_pairing, start_typing, watch,
}

test "each `a` is answered with the same token, and counts the o, s, k and g frames before it"
    with scenarios {
  with_server(() => {
    _ = join("bea", host("ana"))
    output("ana", "")
    token = ask_for_token("ana")
    ask = frame('a')
    counted =
      frame('o', [], "x") + frame('s', [9, 3]) + frame('s', [1, 1]) + ask + give(0) + give(7)
    expect send("ana", ask + counted + keys(0, "") + keys(5, "x") + frame('p') + ask) == [
      :receipt(1, token),
      :refused("bad_size"),
      :receipt(4, token),
      :refused("no_such_member"),
      :refused("not_your_turn"),
      :receipt(8, token),
    ]

    expect not receive("bea").any(notice => notice is :receipt(..))
    hers = ask_for_token("bea")
    expect send("bea", frame('c', [1]) + frame('p', [9]) + ask).has(:receipt(0, hers))
    expect send("bea", frame('a', [0])) == [:goodbye("bad_frame")]
  })
}

test "no digit of a token is fixed, or follows from another digit or from the invitation"
    with scenarios {
  with_server(() => {
    invitation = host("ana")
    tokens = List.filled_by(48, i => {
      _ = join("viewer-{i}", invitation)
      ask_for_token("viewer-{i}")
    })

    expect tokens.all(token => token.size == 32 and token != invitation)
    for at in 0..32 {
      expect Set.of(tokens.map(text => text[at])).size >= 8
      for other in 0..at {
        expect Set.of(tokens.map(text => (text[at], text[other]))).size > 16
      }
    }
  })
}

test "with a token, a timeout makes a member away, and `q` or a bad frame makes them leave"
    with scenarios {
  with_server(() => {
    start_pairing(has_tokens: true)
    (bytes, goodbye) = each(
      (frame('q'), "left"),
      (frame('z'), "bad_frame"),
      (frame('o'), "bad_frame"),
      (keys(0, "ls")[..2], "timed_out"),
    )

    replies = send("bea", bytes)
    if goodbye == "timed_out" { wait(61s) }
    expect (if goodbye == "timed_out" { receive("bea") } else { replies }) == [:goodbye(goodbye)]
    expect receive("ana")
      == if goodbye == "timed_out" { [:away([1])] } else { [:members([(0, "ana")])] }
  })
}

test "a member who is away keeps their pointer and their place among the 64, and can get the keyboard"
    with scenarios {
  with_server(() => {
    pairing = start_pairing(has_tokens: true)
    _ = send("bea", frame('p', [1]))
    close("bea")
    expect receive("ana") == [:pointers([(1, 1)]), :away([1])]
    expect send("ana", give(1)) == [:turn(1, 1)]
    for i in 2..64 {
      expect join("viewer-{i}", pairing.invitation).last() == :pointers([(1, 1)])
    }

    expect join("late", pairing.invitation) == [:goodbye("session_full")]
  })
}

test "a member who stays away for the whole hold leaves, and a host who does ends the session"
    with scenarios {
  with_server(["--hold", "2"], () => {
    pairing = start_pairing(has_tokens: true)
    _ = send("ana", give(1))
    close("bea")
    expect receive("ana") == [:away([1])]
    expect receive("ana") == []
    expect receive("ana") == [:members([(0, "ana")]), :away([]), :turn(0, 2)]

    expect pairing.resume("bea", 1) == no_session
    var cid = watch("cid", pairing.invitation)
    output("ana", "bye")
    cid.catch_up("cid")
    close("ana")
    wait(900ms)
    expect receive("cid") == []
    expect receive("cid") == [:members([(2, "cid")]), :goodbye("host_left")]
    expect cid.lines() == ["bye", "", ""]
  })
}

test "each member who is away has 120 s of their own, and they're listed in order" with scenarios {
  with_server(() => {
    start_typing()
    for name in ["bea", "cid"] { _ = ask_for_token(name) }
    close("cid")
    wait(50s)
    close("bea")
    wait(68s)
    expect receive("ana") == []  // She has no token yet.
    expect send("ana", frame('a')) is [:receipt(..), :away([1, 2])]
    expect receive("ana") == [:members([(0, "ana"), (1, "bea")]), :away([1])]
    wait(48s)
    expect receive("ana") == []
    expect receive("ana") == [:members([(0, "ana")]), :away([]), :turn(0, 2)]
  })
}

test "the hold starts afresh at each drop, but not at a resume that fails" with scenarios {
  with_server(() => {
    pairing = start_pairing(has_tokens: true)
    close("bea")
    wait(100s)
    _ = pairing.resume("bea", 1)
    wait(10s)
    close("bea")
    wait(110s)
    expect pairing.resume("bea", 7) == [:goodbye("cannot_resume")]
    expect receive("ana") == [:away([1]), :away([]), :away([1])]
    wait(10s)
    expect receive("ana") == [:members([(0, "ana")]), :away([])]
  })
}
