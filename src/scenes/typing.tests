// Who may type, and passing the keyboard.
import tasks
import server/scenarios { close }
import ../client { give, keys, receive, send }
import ../main { with_server }
import ./helpers { host, join, keys_in, start_typing }

test "only the holder's keys are passed on, and only to the host" with scenarios {
  with_server(() => {
    start_typing()
    expect send("bea", keys(1, "ls") + keys(1, "\r")) == []
    expect send("cid", keys(1, "rm")) == [:refused("not_your_turn")]
    expect keys_in(receive("ana")) == "ls\r"
    expect send("ana", keys(1, "cd")) == [:refused("not_your_turn")]
  })
}

test "the holder and the host can pass the keyboard, and nobody else" with scenarios {
  with_server(() => {
    start_typing()
    expect send("cid", give(2)) == [:refused("not_yours_to_pass")]
    expect send("bea", give(7)) == [:refused("no_such_member")]
    expect send("bea", give(1) + give(2)) == [:turn(2, 2)]
    _ = receive("ana")
    expect send("ana", give(0) + keys(3, "q")) == [:keys("q"), :turn(0, 3)]
  })
}

test "keys before a handover reach the host, and keys after it never do" with scenarios {
  with_server(() => {
    start_typing()
    _ = send("bea", keys(1, "before") + give(2) + keys(1, "after") + keys(2, "guess"))
    expect receive("ana") == [:keys("before"), :turn(2, 2)]

    // Bea gets the keyboard back while keys from her first turn are still on their way.
    _ = send("cid", give(1))
    _ = send("bea", keys(1, "late") + keys(3, "new"))
    expect keys_in(receive("ana")) == "new"
  })
}

test "a typist who loses the keyboard and gets it straight back is told the new turn"
    with scenarios {
  with_server(() => {
    _ = join("bea", host("ana"))
    _ = send("ana", give(1))
    expect receive("bea") == [:turn(1, 1)]
    _ = send("ana", give(0) + give(1))
    expect receive("bea").last() == :turn(1, 3)
    expect send("bea", keys(3, "ls")) == []
    expect keys_in(receive("ana")) == "ls"
  })
}

test "the keyboard goes back to the host when its holder leaves" with scenarios {
  with_server(() => {
    start_typing()
    close("bea")
    expect receive("ana") == [:members([(0, "ana"), (2, "cid")]), :turn(0, 2)]
  })
}

test "when typing races with handovers, no key follows the end of its turn" with scenarios {
  with_server(() => {
    start_typing()
    (taken, _, _) = simulate(
      only: [],
      () => tasks.all(
        () => send("ana", give(0)),
        () => send("bea", keys(1, "b") + give(2) + keys(1, "x")),
        () => send("cid", keys(2, "c")),
      ),
    )
    seen = taken + receive("ana")
    expect keys_in(seen) is "" | "b" | "bc"
    expect seen.last() is some(:turn(0, _))
  })
}
