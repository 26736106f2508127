// Pastes that are more than a connection can take at once.
import tasks
import server/scenarios { checkpoint, close, wait, write_bytes }
import ../client { Socket, frame, give, keys, receive, resumption, send }
import ../main { with_server }
import ./helpers {
  ask_for_token, fill_largest_screen, host, join, keys_in, start_pairing, start_typing,
}

test "a paste that's more than the host can take is held back, and arrives whole" with scenarios {
  with_server(() => {
    start_typing()
    parts = ["a", "b", "c", "d", "e"].map(letter => letter.repeat(40_000))
    _ = send("bea", parts.flat_map(part => keys(1, part)) + give(2))
    expect receive("cid") == []
    expect keys_in(receive("ana")) == parts.join("")
    expect receive("cid") == [:turn(2, 2)]
  })
}

test "a host who takes the keyboard during a paste stops the rest of it" with scenarios {
  with_server(() => {
    start_typing()
    parts = "abcdefghijklmnop".char_list().map(letter => "{letter}".repeat(40_000))

    // The host goes on reading while the handover travels, so the paste has to outlast that.
    (replies, seen) = tasks.all(
      () => send("bea", parts.flat_map(part => keys(1, part))),
      () => {
        wait(500ms)
        send("ana", give(0))
      },
    )

    refused = (replies + receive("bea")).count(notice => notice == :refused("not_your_turn"))
    expect refused > 0
    expect keys_in(seen) == parts[..parts.size - refused].join("")
    expect seen.last() == :turn(0, 2)
    expect receive("ana") == []
  })
}

test "a paste that's held back still arrives after its typist has left" with scenarios {
  with_server(() => {
    start_typing()
    parts = ["a", "b", "c", "d"].map(letter => letter.repeat(40_000))
    _ = send("bea", parts.flat_map(part => keys(1, part)))
    close("bea")
    wait(1s)
    expect keys_in(receive("ana")) == parts.join("")
  })
}

test "keys that are held for a host who is away aren't counted, and their typist can drop too"
    with scenarios {
  with_server(() => {
    pairing = start_pairing(has_tokens: true)
    _ = join("cid", pairing.invitation)
    _ = ask_for_token("cid")
    _ = send("ana", give(1))
    close("ana")
    parts = ["a", "b", "c"].map(letter => letter.repeat(40_000))
    _ = send("bea", parts.flat_map(part => keys(1, part)))
    close("bea")
    expect receive("cid").last() == :away([0, 1])

    expect pairing.resume("bea", 1)[1] == :receipt(1, pairing.tokens["bea"])
    expect receive("cid") == [:away([0])]
    expect send("bea", parts[1..].flat_map(part => keys(1, part)) + frame('a')) == []
    expect keys_in(pairing.resume("ana", 0)) == parts.join("")
    expect receive("bea").has(:receipt(3, pairing.tokens["bea"]))
  })
}

test "a host who stopped reading resumes at once, and gets the whole of a paste once"
    with scenarios {
  with_server(() => {
    pairing = start_pairing(has_tokens: true)
    _ = send("ana", give(1))
    parts = "abcdefghijklmno".char_list().map(letter => "{letter}".repeat(60_000))
    (_, seen) = tasks.all(
      () => send("bea", parts.flat_map(part => keys(1, part))),
      () => {
        wait(500ms)
        pairing.resume("ana", 0, on: "ana again")
      },
    )

    expect seen.first() == :welcome(0, pairing.invitation)
    expect keys_in(seen + receive("ana again")) == parts.join("")
    expect write_bytes("ana", [], 1s).bytes().ends_with(frame('B', [], "replaced"))
    expect receive("ana again") == []
  })
}

test "a host who takes two minutes to read the keys that they missed isn't dropped" with scenarios {
  with_server(() => {
    pairing = start_pairing(has_tokens: true)
    _ = send("ana", give(1))
    parts = "abcdefghijklmnopqrst".char_list().map(letter => "{letter}".repeat(50_000))
    for part in parts {
      _ = send("bea", keys(1, part))
      expect receive("ana") == [:keys(part)]
    }

    close("ana")
    since = checkpoint()
    ana = Socket()
    ana.write(resumption(pairing.invitation, pairing.tokens["ana"], 0))
    read = ana.read_slowly(bytes_per_second: 8000)
    expect checkpoint().at - since.at > 120_000
    expect keys_in(read) == parts.join("") and read.last() == :turn(1, 1)
    expect receive("bea").last() == :away([])
  })
}

test "a viewer who is stuck in a repaint can finish writing a paste, which arrives once they read"
    with scenarios {
  with_server(() => {
    invitation = host("ana", 500, 200)
    fill_largest_screen("ana")
    bea = Socket()
    bea.write(frame('j', [], "{invitation}bea"))
    _ = receive("ana")
    expect send("ana", give(1)) == [:turn(1, 1)]
    parts = ["a", "b", "c", "d"].map(letter => letter.repeat(60_000))
    for part in parts { bea.write(keys(1, part)) }
    expect receive("ana") == []

    expect bea.read().any(notice => notice is :repaint(..))
    expect keys_in(receive("ana")) == parts.join("")
  })
}
