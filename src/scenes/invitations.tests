// Who an invitation lets in, and what happens when the host replaces it.
import tasks
import server/scenarios { close, wait, write_bytes }
import ../client { Notice, frame, give, keys, receive, resumption, send }
import ../main { with_server }
import ../viewer { Viewer }
import ./helpers {
  Pairing, ask_for_token, both, fill_largest_screen, host, join, keys_in, no_session, output,
  reinvite, start_pairing, start_typing,
}

// Returns all that Eve is sent as she guesses at an invitation and then uses a session of her own.
fn what_eve_sees<E>(meanwhile: fn() fails E) -> List<Notice> {
  invitation = host("eve")
  meanwhile()
  seen = join("guess", "0".repeat(32))
    + join("friend", invitation)[1..]
    + send("eve", frame('o', [], "olá") + frame('p', [0]) + give(2) + give(1))
    + send("friend", frame('c', [1]) + keys(1, "rm"))
    + receive("eve")
  for name in ["eve", "guess", "friend"] { close(name) }
  wait(1s)
  seen
}

test "only an invitation opens a session, and only until its host leaves" with scenarios {
  with_server(() => {
    invitation = host("ana")
    expect host("rui") != invitation
    expect join("bea", invitation).first() == :welcome(1, invitation)
    expect join("eve", "0".repeat(32)) == no_session

    close("ana")
    wait(1s)
    expect join("cid", invitation) == no_session
  })
}

test "no digit of an invitation is fixed, or follows from another digit" with scenarios {
  with_server(() => {
    invitations = List.filled_by(48, i => host("host-{i}"))
    for at in 0..32 {
      expect Set.of(invitations.map(text => text[at])).size >= 8
      for other in 0..at {
        expect Set.of(invitations.map(text => (text[at], text[other]))).size > 16
      }
    }
  })
}

test "an invitation with any one digit wrong opens nothing" with scenarios {
  with_server(() => {
    invitation = host("ana")
    for at in 0..32 {
      guess =
        invitation[..at] + (if invitation[at] == '0' { "1" } else { "0" }) + invitation[at + 1..]
      expect join("eve-{at}", guess) == no_session
    }

    expect receive("ana") == []
  })
}

test "an outsider can't tell that a session exists, or type into it" with scenarios {
  with_server(() => {
    alone = what_eve_sees(() => {})
    expect keys_in(alone) == "rm"
    expect alone == what_eve_sees(() => {
      start_typing()
      _ = send("ana", frame('o', [], "secret") + frame('p', [1]))
      _ = send("bea", keys(1, "password"))
    })

    expect receive("ana") == [:keys("password")]
  })
}

test "every member is told the new invitation, and only that one lets anyone join" with scenarios {
  with_server(() => {
    var pairing = start_pairing()
    first = pairing.invitation
    output("ana", "one")
    pairing.bea.catch_up("bea")
    second = reinvite("ana")
    expect second != first and receive("bea") == [:welcome(1, second)]
    expect join("eve", first) == no_session
    expect receive("ana") == [] and receive("bea") == []

    replies = join("cid", second)
    expect replies.filter(notice => notice is :welcome(..)) == [:welcome(2, second)]
    var cid = Viewer {}
    cid.follow("cid", replies)
    expect cid.lines() == ["one", "", ""]
  })
}

test "no earlier invitation lets anyone join, whether or not members have tokens" with scenarios {
  with_server(() => {
    first = start_pairing().invitation
    if each(false, true) {
      for name in ["ana", "bea"] { _ = ask_for_token(name) }
    }

    issued = [first] + List.filled_by(3, _ => reinvite("ana"))
    expect Set.of(issued).size == 4 and receive("bea").last() == :welcome(1, issued[3])
    for i in 0..3 { expect join("eve-{i}", issued[i]) == no_session }
    expect join("cid", issued[3]).first() == :welcome(2, issued[3])
  })
}

test "no digit of a new invitation is fixed, or follows from another digit or the last invitation"
    with scenarios {
  with_server(() => {
    issued = [host("ana")] + List.filled_by(48, _ => reinvite("ana"))
    for at in 0..32 {
      expect Set.of(issued.map(text => text[at])).size >= 8
      expect Set.of(List.filled_by(48, i => (issued[i][at], issued[i + 1][at]))).size > 16
      for other in 0..at {
        expect Set.of(issued.map(text => (text[at], text[other]))).size > 16
      }
    }
  })
}

test "a new invitation leaves the turn, the pointers and an unfinished code alone" with scenarios {
  with_server(() => {
    var pairing = start_pairing()
    _ = send("ana", give(1))
    expect send("bea", frame('p', [1]) + keys(1, "ls")) == [:turn(1, 1), :pointers([(1, 1)])]
    expect keys_in(send("ana", frame('o', [], "a\u{1b}["))) == "ls"
    pairing.bea.catch_up("bea")
    invitation = reinvite("ana")
    expect receive("bea") == [:welcome(1, invitation)]

    for text in ["1m", "b"] { output("ana", text) }
    [:repaint(3, bytes)] = send("bea", keys(1, " -l")) else panic("not just a repaint")
    pairing.bea.apply(bytes)
    expect receive("ana") == [:keys(" -l")]
    expect pairing.bea.lines() == ["ab", "", ""]
    expect not pairing.bea.rows[0][0].style.is_bold and pairing.bea.rows[0][1].style.is_bold
    expect join("cid", invitation).last() == :pointers([(1, 1)])
  })
}

test "a new invitation doesn't wait for a repaint to be confirmed" with scenarios {
  with_server(() => {
    var pairing = start_pairing()
    output("ana", "x")
    [:repaint(2, second)] = receive("bea") else panic("no repaint")
    pairing.bea.apply(second)
    invitation = reinvite("ana")
    expect receive("bea") == [:welcome(1, invitation)]
    output("ana", "y")
    [:repaint(3, third)] = send("bea", frame('c', [2])) else panic("no repaint")
    expect pairing.bea.lines() == ["x", "", ""] and third.ends_with("\0\u{1}\u{4}y\0")
    pairing.bea.apply(third)
    expect pairing.bea.lines() == ["xy", "", ""]
  })
}

test "an `i` isn't counted, and tokens work with the new invitation" with scenarios {
  with_server(() => {
    var pairing = start_pairing(has_tokens: true)
    replies = send("ana", frame('o', [], "x") + frame('i') + frame('a'))
    [:welcome(0, invitation), answer] = replies else panic("no welcome")
    expect answer == :receipt(1, pairing.tokens["ana"])
    news = receive("bea")
    expect news.has(:welcome(1, invitation)) and pairing.bea.follow("bea", news) == 1
    close("bea")
    expect Pairing { ..pairing, invitation }.resume("bea", 2)
      == [:welcome(1, invitation), :receipt(0, pairing.tokens["bea"]), both, :turn(0, 0)]
  })
}

test "an `i` from a viewer, with a body or as a first frame is bad, and replaces nothing"
    with scenarios {
  with_server(() => {
    invitation = start_pairing().invitation
    if each(false, true) {
      _ = send("ana", give(1))
      _ = receive("bea")
    }

    expect send("bea", frame('i')) == [:goodbye("bad_frame")]
    expect receive("ana").first() == :members([(0, "ana")])
    expect join("cid", invitation).first() == :welcome(2, invitation)
    expect send("eve", frame('i')) == [:goodbye("bad_frame")]
    _ = receive("ana")
    expect send("ana", frame('i', [0])) == [:goodbye("bad_frame")]
    expect receive("cid") == [:members([(2, "cid")]), :goodbye("host_left")]
  })
}

test "all 64 members get the new invitation, and only it reveals that they're 64" with scenarios {
  with_server(() => {
    first = host("ana", 20, 3)
    for i in 1..64 { _ = join("viewer-{i}", first) }
    _ = receive("ana")
    second = reinvite("ana")
    for i in 1..64 { expect receive("viewer-{i}").last() == :welcome(i, second) }
    expect join("eve", first) == no_session
    expect join("late", second) == [:goodbye("session_full")]
  })
}

test "a new invitation is told to no other session or former member, and ends with its host"
    with scenarios {
  with_server(() => {
    first = start_pairing().invitation
    other = host("dan")
    _ = join("gone", first)
    _ = write_bytes("gone", frame('q'), 0s)
    _ = receive("ana")
    second = reinvite("ana")
    expect receive("gone") == [:goodbye("left")]
    expect send("ana", frame('q')) == [:goodbye("left")]
    expect receive("bea").last() == :goodbye("host_left")
    expect join("eve-1", first) == no_session and join("eve-2", second) == no_session
    expect receive("dan") == []
    expect join("cid", other).first() == :welcome(1, other)
  })
}

test "a stuck viewer doesn't hold up a new invitation, and then gets only the latest"
    with scenarios {
  with_server(() => {
    first = host("ana", 500, 200)
    fill_largest_screen("ana")
    _ = write_bytes("bea", frame('j', [], "{first}bea"), 0s)
    wait(1s)
    _ = receive("ana")
    issued = List.filled_by(3, _ => reinvite("ana"))
    expect join("eve", first) == no_session
    seen = write_bytes("bea", [], 1s).bytes()
    expect seen.ends_with(frame('W', [1], issued[2])) and not seen.contains(issued[1])
  })
}

test "a join that races with an `i` is told the new invitation just if it gets in" with scenarios {
  with_server(() => {
    first = host("ana")
    names = ["bea", "cid"]
    (seen, replies) = simulate(
      only: [],
      () => tasks.all(
        () => send("ana", frame('i')),
        () => tasks.map(names, name => join(name, first)),
      ),
    )
    [:welcome(0, second)] = seen.filter(notice => notice is :welcome(..)) else panic("no welcome")
    for i, name in names {
      if replies[i] == no_session { continue }
      welcomes = (replies[i] + receive(name)).filter(notice => notice is :welcome(..))
      :welcome(member, _) = welcomes[0] else panic("no welcome")
      expect welcomes == [:welcome(member, first), :welcome(member, second)]
    }

    expect join("eve", first) == no_session
  })
}

test "a member who missed new invitations resumes with the one they have, and is told the latest"
    with scenarios {
  with_server(() => {
    pairing = start_pairing(has_tokens: true)
    if each(false, true) {
      close("bea")
      _ = receive("ana")
    }

    // Ana never acts on hers either, as if they had been lost on the way.
    latest = List.filled_by(3, _ => reinvite("ana"))[2]
    for attempt in 0..2 {
      expect pairing.resume("bea", 1, on: "bea {attempt}")
        == [:welcome(1, latest), :receipt(0, pairing.tokens["bea"]), both, :turn(0, 0)]
      expect pairing.resume("ana", 0, on: "ana {attempt}")
        == [:welcome(0, latest), :receipt(0, pairing.tokens["ana"]), both, :turn(0, 0)]
    }

    expect join("eve", pairing.invitation) == no_session
  })
}

test "a replaced invitation resumes only with the token of a member who may have no later one"
    with scenarios {
  with_server(() => {
    pairing = start_pairing(has_tokens: true)
    first = pairing.invitation
    close("bea")
    _ = receive("ana")
    second = reinvite("ana")
    third = reinvite("ana")
    _ = join("cid", third)
    cid = ask_for_token("cid")
    other = host("dan")
    _ = ask_for_token("dan")
    _ = reinvite("dan")
    _ = receive("ana")
    guesses = [
      resumption(first, "0".repeat(32), 1),
      resumption(first, third, 1),
      resumption(first, cid, 1),  // He came later.
      resumption(first, cid, 7),
      resumption(second, pairing.tokens["bea"], 1),  // She was never sent it.
      resumption(other, pairing.tokens["bea"], 1),
      resumption("0".repeat(32), pairing.tokens["bea"], 1),
    ]
    for i, guess in guesses { expect send("eve-{i}", guess) == no_session }
    expect receive("ana") == [] and receive("cid") == []

    // A resume that fails doesn't use up her old invitation, but one that succeeds does.
    informed = Pairing { ..pairing, invitation: third }
    expect informed.resume("bea", 7) == [:goodbye("cannot_resume")]
    expect pairing.resume("bea", 1).first() == :welcome(1, third)
    expect informed.resume("bea", 1, on: "bea 2").first() == :welcome(1, third)
    expect pairing.resume("bea", 1, on: "bea 3") == no_session

    _ = send("ana", frame('q'))
    expect pairing.resume("ana", 0, on: "ana again") == no_session
  })
}

test "a member who is behind is sent the new invitation ahead of their token" with scenarios {
  with_server(() => {
    first = host("ana", 500, 200)
    fill_largest_screen("ana")
    _ = write_bytes("bea", frame('j', [], "{first}bea") + frame('a'), 0s)
    wait(1s)
    _ = receive("ana")
    second = reinvite("ana")

    // So wherever this is cut short, she doesn't have a token without an invitation that works.
    seen = write_bytes("bea", [], 1s).bytes()
    token = seen.last_items(32)
    expect seen.ends_with(frame('W', [1], second) + frame('A', [0], token))
    _ = reinvite("ana")
    expect send("bea again", resumption(second, token, 1))[1] == :receipt(0, token.utf8_lossy())
  })
}

test "when `i` frames race with a resume, each invitation that the member is sent still resumes"
    with scenarios {
  with_server(() => {
    pairing = start_pairing(has_tokens: true)
    (_, _, replies) = simulate(
      only: [],
      () => tasks.all(
        () => send("ana", frame('i')),
        () => send("ana", frame('i')),
        () => pairing.resume("bea", 1, on: "bea again"),
      ),
    )
    _ = receive("ana")
    latest = reinvite("ana")
    expect replies.first() is some(:welcome(1, _))
    for i, notice in replies + receive("bea again") {
      :welcome(_, invitation) = notice else continue
      expect Pairing { ..pairing, invitation }.resume("bea", 1, on: "bea {i}").first()
        == :welcome(1, latest)
    }
  })
}
