// Viewers who are slow to confirm, or who have stopped reading.
import server/scenarios { close, wait, write_bytes }
import ../client { frame, give, keys, receive, send }
import ../main { with_server }
import ../showing { show }
import ../viewer { Viewer }
import ./helpers { fill_largest_screen, host, join, output, watch }

test "a viewer who is slow to confirm skips to the latest screen" with scenarios {
  with_server(() => {
    invitation = host("ana")
    var slow = Viewer {}
    first = join("slow", invitation)
    var fast = watch("fast", invitation)
    for line in 1..=20 {
      output("ana", "\r\n{line}")
      expect fast.catch_up("fast") == 1
    }

    expect not receive("slow").any(notice => notice is :repaint(..))
    expect slow.follow("slow", first) == 2
    expect show(slow.rows) == "18......|19......|20......"
    expect slow == fast
  })
}

test "a viewer who is behind when the host leaves gets 30 s to fetch the last screen"
    with scenarios {
  with_server(() => {
    invitation = host("ana")
    first = join("bea", invitation)
    _ = join("cid", invitation)
    output("ana", "adeus")
    close("ana")
    wait(20s)

    var bea = Viewer {}
    expect bea.follow("bea", first) == 2
    expect show(bea.rows) == "adeus...|........|........"
    wait(10s)
    expect receive("cid").last() == :goodbye("timed_out")
  })
}

test "a viewer who stops reading holds up nobody, and is dropped after a minute" with scenarios {
  with_server(() => {
    invitation = host("ana", 500, 200)
    fill_largest_screen("ana")
    var bea = watch("bea", invitation)
    _ = write_bytes("stuck", frame('j', [], "{invitation}stuck"), 0s)

    for digit in "123".chars {
      output("ana", "\u{1b}[H{digit}")
      expect bea.catch_up("bea") == 1
      expect bea.rows[0][0].char == digit
    }

    wait(3m)
    expect receive("bea") == [:members([(0, "ana"), (1, "bea")])]
  })
}

test "a stuck viewer who has the keyboard holds up neither the host nor the next typist"
    with scenarios {
  with_server(() => {
    invitation = host("ana", 500, 200)
    fill_largest_screen("ana")
    _ = write_bytes("stuck", frame('j', [], "{invitation}stuck"), 0s)
    wait(1s)
    _ = join("bea", invitation)
    expect send("ana", give(1)).last() == :turn(1, 1)

    // These keys aren't read until the repaint has been, and by then their turn is over.
    _ = write_bytes("stuck", keys(1, "late"), 0s)
    expect send("ana", give(0) + keys(2, "mine")) == [:keys("mine"), :turn(0, 2)]
    _ = send("ana", give(2))
    _ = send("bea", keys(3, "hers"))
    expect receive("ana") == [:keys("hers")]

    expect write_bytes("stuck", [], 1s).bytes().contains(frame('N', [], "not_your_turn"))
    expect receive("ana") == []
  })
}

test "a request that arrives during a large repaint is handled after it" with scenarios {
  with_server(() => {
    var bea = watch("bea", host("ana", 500, 200))
    point = frame('p', [7])
    cut = each(0, 2)

    // The second repaint is the whole screen, and Bea only starts on it as she sends the rest.
    output("ana", "x")
    fill_largest_screen("ana")
    _ = receive("bea")
    _ = write_bytes("bea", frame('c', [2]) + point[..cut], 0s)
    wait(1s)
    expect send("bea", point[cut..]).last() is some(:pointers([(1, _)]))
  })
}

test "a viewer who is behind is told of a newcomer who took another's place, and of a new turn"
    with scenarios {
  with_server(() => {
    // Bea is stuck in her first repaint while all this happens.
    invitation = host("ana", 500, 200)
    fill_largest_screen("ana")
    _ = join("cid", invitation)
    _ = write_bytes("bea", frame('j', [], "{invitation}bea"), 0s)
    wait(1s)
    close("cid")
    _ = join("rui", invitation)
    _ = send("ana", give(3) + give(0))

    news = frame('M', [], "\0\u{3}ana\u{2}\u{3}bea\u{3}\u{3}rui") + frame('T', [0, 2])
    expect write_bytes("bea", [], 1s).bytes().ends_with(news)
  })
}
