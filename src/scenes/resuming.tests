// Resuming on a new connection.
import tasks
import server/scenarios { close, wait, write_bytes }
import ../client { frame, give, keys, receive, resumption, send }
import ../main { with_server }
import ../viewer { Viewer }
import ./helpers {
  ask_for_token, both, fill_largest_screen, host, join, keys_in, no_session, output, start_pairing,
  watch,
}

test "only a member's own token resumes, and only in their session while it lasts" with scenarios {
  with_server(() => {
    var pairing = start_pairing(has_tokens: true)
    invitation = pairing.invitation
    token = pairing.tokens["bea"]
    var guesses: List<List<u8>> = [
      resumption(invitation, invitation, 1),
      resumption(host("rui"), token, 1),
      resumption(invitation, ask_for_token("rui"), 0),
      resumption(invitation, List.filled(32, u8(0xff)), 1),
      resumption(List.filled(32, u8(0xff)), token, 1),
    ]
    for at in 0..32 {
      guess = token[..at] + (if token[at] == '0' { "1" } else { "0" }) + token[at + 1..]
      guesses.push(resumption(invitation, guess, 1))
    }

    for i, guess in guesses { expect send("eve-{i}", guess) == no_session }

    expect receive("ana") == [] and receive("bea") == []

    _ = join("cid", invitation)
    close("cid")
    expect receive("bea").last() == both
    _ = receive("ana")
    expect send("ana", frame('o', [], "end") + frame('q')) == [:goodbye("left")]
    last = receive("bea")
    for notice in last {
      if notice is :repaint(_, bytes) { pairing.bea.apply(bytes) }
    }

    expect pairing.bea.lines() == ["end", "", ""] and last.last() == :goodbye("host_left")
    expect pairing.resume("bea", 2, on: "bea again") == no_session
  })
}

test "a resume replaces an open connection, on which nothing has any more effect" with scenarios {
  with_server(() => {
    pairing = start_pairing(has_tokens: true)
    _ = send("ana", give(1))
    _ = receive("bea")
    expect pairing.resume("bea", 1, on: "bea again")[1..]
      == [:receipt(0, pairing.tokens["bea"]), both, :turn(1, 1)]
    expect send("bea", keys(1, "late")) == [:goodbye("replaced")]
    close("bea")
    expect receive("ana") == []
  })
}

test "a resume doesn't wait for a stuck connection, whose unread frames then do nothing"
    with scenarios {
  with_server(() => {
    invitation = host("ana", 500, 200)
    _ = ask_for_token("ana")
    _ = join("old", invitation)
    token = ask_for_token("old")
    _ = send("ana", give(1))
    fill_largest_screen("ana")
    _ = write_bytes("old", frame('c', [1]), 0s)
    wait(1s)
    late = each(
      keys(1, "late"),
      give(0),
      frame('p', [0]),
      frame('c', [2]),
      frame('a'),
      frame('q'),
      frame('z'),
    )
    _ = write_bytes("old", late, 0s)

    expect send("new", resumption(invitation, token, 1))[..2]
      == [:welcome(1, invitation), :receipt(0, token)]
    has_left = each(false, true)
    if has_left {
      for name in ["new", "ana"] { _ = send(name, frame('q')) }
    }

    expect write_bytes("old", [], 1s).bytes().ends_with(frame('B', [], "replaced"))
    close("old")
    if not has_left {
      expect receive("ana") == []
      expect send("new", frame('c', [3]) + frame('a')) == [:receipt(0, token)]
    }
  })
}

test "when resumes race with each other and with typing, the count says which keys arrived"
    with scenarios {
  with_server(() => {
    pairing = start_pairing(has_tokens: true)
    _ = send("ana", give(1))
    strokes = ["a", "b", "c"]
    names = ["bea 1", "bea 2"]
    (_, replies) = simulate(
      only: [],
      () => tasks.all(
        () => send("bea", strokes.flat_map(key => keys(1, key))),
        () => tasks.map(names, name => pairing.resume("bea", 1, on: name)),
      ),
    )

    kept = [0, 1].filter(i => (replies[i] + receive(names[i])).last() != :goodbye("replaced"))
    [winner] = kept else panic("{kept.size} connections have the seat")
    :receipt(count, _) = replies[winner][1] else panic("no count")
    _ = send(names[winner], strokes[count..].flat_map(key => keys(1, key)))
    seen = receive("ana")
    expect keys_in(seen) == "abc" and seen.all(notice => notice is :keys(_))
  })
}

test "a viewer who resumes is the same member, and is sent only what they missed" with scenarios {
  with_server(() => {
    var pairing = start_pairing("one\r\ntwo\r\nthree", has_tokens: true)
    _ = send("bea", frame('p', [1]))
    close("bea")
    expect receive("ana") == [:pointers([(1, 1)]), :away([1])]
    output("ana", "\r\nfour")

    // The size and the cursor, one move of two rows from 1 to 0, and one patch on row 2.
    replies = pairing.resume("bea", 1)
    :repaint(2, bytes) = replies[4] else panic("no repaint")
    expect bytes == concat([[20, 3, 2, 4, 1], [1, 1, 0, 2], [2, 0, 20], "four ", [0]])
    expect replies == [
      :welcome(1, pairing.invitation),
      :receipt(0, pairing.tokens["bea"]),
      both,
      :turn(0, 0),
      :repaint(2, bytes),
      :pointers([(1, 0)]),
    ]

    pairing.bea.apply(bytes)
    expect pairing.bea.lines() == ["two", "three", "four"]
    expect receive("ana") == [:away([])]
  })
}

test "a member who resumes is sent no `P` if the last pointer was put away meanwhile"
    with scenarios {
  with_server(() => {
    pairing = start_pairing(has_tokens: true)
    _ = send("ana", frame('p', [1]))
    expect receive("bea") == [:pointers([(0, 1)])]
    close("bea")
    _ = send("ana", frame('p'))
    expect pairing.resume("bea", 1)[2..] == [both, :turn(0, 0)]
  })
}

test "a viewer resumes from the repaint they confirmed or the one on its way, and no other repaint"
    with scenarios {
  with_server(() => {
    var pairing = start_pairing("x", has_tokens: true)
    output("ana", "y")
    [:repaint(2, second)] = receive("bea") else panic("no repaint")
    close("bea")
    output("ana", "z")
    for wrong in [3, 1 << 56] {
      expect pairing.resume("bea", wrong) == [:goodbye("cannot_resume")]
    }

    expect receive("ana") == []
    applied = each(1, 2)
    if applied == 2 { pairing.bea.apply(second) }
    :repaint(3, third) = pairing.resume("bea", applied)[4] else panic("no repaint")
    expect third.ends_with(if applied == 1 { "\0\u{1}\u{8}yz\0" } else { "\0\u{2}\u{4}z\0" })
    pairing.bea.apply(third)
    expect pairing.bea.lines() == ["xyz", "", ""]

    // The other number is no good now, and nor is this one once repaint 3 is confirmed.
    expect pairing.resume("bea", 3 - applied, on: "bea again") == [:goodbye("cannot_resume")]
    expect send("bea", frame('c', [3])) == []
    expect pairing.resume("bea", applied, on: "bea again") == [:goodbye("cannot_resume")]
    expect pairing.resume("bea", 3, on: "bea again")[2..] == [both, :turn(0, 0)]
  })
}

test "a viewer who had applied no repaint resumes with 0, and gets the whole screen"
    with scenarios {
  with_server(() => {
    invitation = host("ana")
    output("ana", "olá")
    _ = join("bea", invitation)
    token = ask_for_token("bea")
    close("bea")
    var bea = Viewer {}
    replies = send("bea", resumption(invitation, token, 0))
    expect replies.last() is some(:repaint(2, _)) and bea.follow("bea", replies) == 1
    expect bea.lines() == ["olá", "", ""]
  })
}

test "a viewer who is replaced by their own late `r` gets their seat back with 0" with scenarios {
  with_server(() => {
    var pairing = start_pairing(has_tokens: true)
    _ = send("ana", give(1))
    close("bea")
    output("ana", "x")
    expect pairing.resume("bea", 1).last() is some(:repaint(2, _))
    _ = pairing.resume("bea", 1, on: "bea, stalled")
    close("bea, stalled")
    expect receive("bea") == [:goodbye("replaced")]
    expect pairing.resume("bea", 2, on: "bea again") == [:goodbye("cannot_resume")]

    replies = pairing.resume("bea", 0, on: "bea again")
    expect replies.first() == :welcome(1, pairing.invitation)
    expect replies[1..4] == [:receipt(0, pairing.tokens["bea"]), both, :turn(1, 1)]
    expect replies[4] is :repaint(number, _) and number > 2
    pairing.bea = Viewer {}
    expect pairing.bea.follow("bea again", replies) == 1 and pairing.bea.lines() == ["x", "", ""]
    expect send("bea again", keys(1, "ls")) == []
    expect keys_in(receive("ana")) == "ls"
  })
}

test "a viewer who resumes with 0 has no confirmed screen, and keeps their pointer" with scenarios {
  with_server(() => {
    var pairing = start_pairing(has_tokens: true)
    output("ana", "one")
    pairing.bea.catch_up("bea")
    _ = send("bea", frame('p', [1]))
    close("bea")
    expect send("eve", resumption(pairing.invitation, "0".repeat(32), 0)) == no_session

    replies = pairing.resume("bea", 0)
    expect replies.last() == :pointers([(1, 1)])
    :repaint(3, bytes) = replies[4] else panic("no repaint")
    pairing.bea = Viewer {}
    pairing.bea.apply(bytes)
    expect pairing.bea.lines() == ["one", "", ""]
    expect send("bea", frame('p', [0])) == [:refused("no_such_row")]
    close("bea")
    expect pairing.resume("bea", 2) == [:goodbye("cannot_resume")]
    expect pairing.resume("bea", 3)[2..] == [both, :turn(0, 0), :pointers([(1, 1)])]
  })
}

test "a typist who resumes is told which frames arrived, and whose turn it is" with scenarios {
  with_server(() => {
    pairing = start_pairing(has_tokens: true)
    _ = send("ana", give(1))
    _ = send("bea", keys(1, "ls") + keys(1, " -l")[..3])
    close("bea")
    expect pairing.resume("bea", 1)[1..] == [:receipt(1, pairing.tokens["bea"]), both, :turn(1, 1)]
    _ = send("bea", keys(1, " -l"))
    expect keys_in(receive("ana")) == "ls -l"

    close("bea")
    _ = send("ana", give(0) + give(1))
    expect pairing.resume("bea", 1)[1..] == [:receipt(2, pairing.tokens["bea"]), both, :turn(1, 3)]
    expect send("bea", keys(1, "rm")) == [:refused("not_your_turn")]
    expect send("bea", frame('a')) == [:receipt(3, pairing.tokens["bea"])]
    expect keys_in(receive("ana")) == ""
  })
}

test "a host who resumes has the same terminal, even partway through a concealed code"
    with scenarios {
  with_server(() => {
    var pairing = start_pairing(has_tokens: true)
    output("ana", "pw \u{1b}[8mhun\u{1b}[")
    pairing.bea.catch_up("bea")
    close("ana")
    expect receive("bea") == [:away([0])]
    var cid = watch("cid", pairing.invitation)

    expect pairing.resume("ana", 0) == [
      :welcome(0, pairing.invitation),
      :receipt(1, pairing.tokens["ana"]),
      :members([(0, "ana"), (1, "bea"), (2, "cid")]),
      :turn(0, 0),
    ]

    for text in ["1m", "ter2", "\u{1b}[m", "!"] { output("ana", text) }
    pairing.bea.catch_up("bea")
    cid.catch_up("cid")
    expect pairing.bea.lines() == ["pw        !", "", ""] and cid == pairing.bea
  })
}

test "a host who resumes gets the keys that they missed, ahead of the turn" with scenarios {
  with_server(() => {
    pairing = start_pairing(has_tokens: true)
    _ = send("ana", give(1))
    _ = send("bea", keys(1, "abc"))
    expect receive("ana") == [:keys("abc")]
    _ = send("bea", keys(1, "def"))
    close("ana")
    expect receive("bea") == [:away([0])]
    expect send("bea", keys(1, "ghi") + give(0)) == [:turn(0, 2)]

    for wrong in [10, 7] {
      expect pairing.resume("ana", wrong) == [:goodbye("cannot_resume")]
    }

    expect pairing.resume("ana", 3)[1..]
      == [:receipt(1, pairing.tokens["ana"]), :keys("def"), :keys("ghi"), both, :turn(0, 2)]
    expect pairing.resume("ana", 9, on: "ana again")[2..] == [both, :turn(0, 2)]
  })
}

test "a host's number counts the keys before their first `A`, which can't be sent again"
    with scenarios {
  with_server(() => {
    invitation = host("ana")
    _ = send("ana", keys(0, "abc"))
    [:receipt(2, token), :keys("de")] =
      send("ana", frame('o', [], "x") + frame('a') + keys(0, "de")) else panic("no token")
    _ = ask_for_token("ana")
    expect send("early", resumption(invitation, token, 2)) == [:goodbye("cannot_resume")]
    expect send("again", resumption(invitation, token, 3))[1..3]
      == [:receipt(3, token), :keys("de")]

    output("again", "y")
    expect watch("bea", invitation).lines() == ["xy", "", ""]
  })
}

test "a host can go back 1,048,576 bytes, and no further" with scenarios {
  with_server(() => {
    pairing = start_pairing(has_tokens: true)
    parts = "abcdefghijklmnopqr".char_list().map(letter => "{letter}".repeat(60_000))
    for part in parts { expect send("ana", keys(0, part)) == [:keys(part)] }
    close("ana")
    earliest = 18 * 60_000 - 1_048_576
    expect pairing.resume("ana", earliest - 1) == [:goodbye("cannot_resume")]
    expect keys_in(pairing.resume("ana", earliest)) == parts.join("")[earliest..]
  })
}

test "a host's 0 is a count of keys, and can be too far back" with scenarios {
  with_server(() => {
    pairing = start_pairing(has_tokens: true)
    _ = send("ana", give(1))
    part = "x".repeat(50_000)
    for _ in 0..40 {
      _ = send("bea", keys(1, part))
      expect receive("ana") == [:keys(part)]
    }

    close("ana")
    expect pairing.resume("ana", 0) == [:goodbye("cannot_resume")]
    expect pairing.resume("ana", 2_000_000)[1..]
      == [:receipt(1, pairing.tokens["ana"]), both, :turn(1, 1)]
  })
}
