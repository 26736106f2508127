// Pointing at a line.
import server/scenarios { close }
import ../client { frame, receive, send }
import ../main { with_server }
import ../viewer { Viewer }
import ./helpers { host, join, output, watch }

test "anyone can point at a line, until they stop or leave" with scenarios {
  with_server(() => {
    invitation = host("ana")
    first = join("bea", invitation)
    expect send("bea", frame('p', [0])) == [:refused("no_such_row")]  // She has no screen yet.
    var bea = Viewer {}
    bea.follow("bea", first)
    expect send("bea", frame('p', [3])) == [:refused("no_such_row")]
    expect send("bea", frame('p', [2])) == [:pointers([(1, 2)])]
    expect send("ana", frame('p', [0])).last() == :pointers([(0, 0), (1, 2)])
    expect join("cid", invitation).last() == :pointers([(0, 0), (1, 2)])

    _ = send("ana", frame('p'))
    expect receive("cid") == [:pointers([(1, 2)])]
    close("bea")
    expect receive("cid").last() == :pointers([])
  })
}

test "a pointer follows its line, whichever screen each member has" with scenarios {
  with_server(() => {
    invitation = host("ana")
    output("ana", "um\r\ndois\r\ntrês")
    var bea = watch("bea", invitation)
    output("ana", "\n")
    output("ana", "\n")

    // Bea still has "três" on row 2. It's on row 1 in the repaint on its way, and 0 for Ana.
    expect send("bea", frame('p', [2])).last() == :pointers([(1, 1)])
    expect receive("ana") == [:pointers([(1, 0)])]
    expect send("bea", frame('c', [2])).last() == :pointers([(1, 0)])
    expect send("ana", frame('o', [], "\n")) == [:pointers([])]
  })
}

test "a pointer stays on its line as the window shrinks, and comes back after an editor"
    with scenarios {
  with_server(() => {
    _ = host("ana")
    output("ana", "um\r\ndois\r\ntrês")
    expect send("ana", frame('p', [1])) == [:pointers([(0, 1)])]
    expect send("ana", frame('s', [8, 2])) == [:pointers([(0, 0)])]
    expect send("ana", frame('o', [], "\u{1b}[?1049h")) == [:pointers([])]
    expect send("ana", frame('o', [], "\u{1b}[?1049l")) == [:pointers([(0, 0)])]
    expect send("ana", frame('s', [8, 1]) + frame('s', [8, 3])) == [:pointers([])]
  })
}

test "a pointer at a line that was cleared isn't shown on a new one" with scenarios {
  with_server(() => {
    _ = host("ana")
    expect send("ana", frame('p', [1])) == [:pointers([(0, 1)])]
    expect send("ana", frame('o', [], each("\u{1b}c", "\u{1b}[2J"))) == [:pointers([])]
  })
}
