// What viewers see of the host's output and of their window.
import server/scenarios { close }
import ../client { Notice, frame, receive, send }
import ../main { with_server }
import ../outputs { Small }
import ../showing { show }
import ../terminal { Terminal }
import ../viewer { Viewer }
import ./actions { Drawing }
import ./helpers { host, join, output, watch }

// Returns the rows that a viewer of a new session has after some output, in which `^` stands for
// ESC. They have to be the same whether it comes in one frame or in a frame for each byte.
fn seen_after(text: Str, width: Int = 20) -> List<Text> {
  bytes = text.replace("^", "\u{1b}").into_bytes()
  var views = List<Viewer>()
  for frame_size in [bytes.size, 1] {
    var bea = watch("bea", host("ana", width, 3))
    for part in bytes.chunks(frame_size) { _ = send("ana", frame('o', [], part)) }
    bea.catch_up("bea")
    views.push(bea)
    for name in ["bea", "ana"] { close(name) }
  }

  expect views[0] == views[1]
  views[0].lines()
}

// Returns the repaints for a viewer who joins a new session after that output.
fn repaints_after(name: Str, text: Str) -> List<Notice> {
  invitation = host(name, 20, 3)
  output(name, text)
  join("{name}'s guest", invitation).filter(notice => notice is :repaint(..))
}

test "a viewer gets the screen so far, and then each change" with scenarios {
  with_server(() => {
    invitation = host("ana")
    output("ana", "um\r\ndois")
    var bea = watch("bea", invitation)
    expect show(bea.rows) == "um......|dois....|........"

    for byte in "\r\ntrês\r\n\u{1b}[32m$".bytes { _ = send("ana", frame('o', [], [byte])) }
    bea.catch_up("bea")
    expect show(bea.rows) == "dois....|três....|$......."
    expect bea.rows[2][0].style.foreground == :indexed(2)

    // Output that changes nothing, and another session's, aren't sent.
    output("ana", "\u{1b}[0m")
    _ = host("rui")
    output("rui", "secret")
    expect receive("bea") == []
  })
}

test "a viewer can confirm thousands of repaints" with scenarios {
  with_server(() => {
    var bea = watch("bea", host("ana", 20, 3))
    for change in 1..=2000 {
      output("ana", "\r{change}")
      [:repaint(number, bytes)] = receive("bea") else panic("no repaint {change}")
      bea.apply(bytes)
      expect send("bea", frame('c', [number])) == []
    }

    expect show(bea.rows[..1]) == "2000".pad_end(20, '.')
  })
}

test "concealed text is shown as spaces" with scenarios {
  with_server(() => {
    expect seen_after("pw ^[8mhunter2^[28m!") == ["pw        !", "", ""]
    expect seen_after("^[8m^7^[m^8漢x^[m^[3b!") == ["   !", "", ""]
  })
}

test "a viewer who joins later gets the same repaint, whatever password was concealed"
    with scenarios {
  with_server(() => {
    repaints = repaints_after("ana", "pw \u{1b}[8mhunter2\u{1b}[28m!")
    expect repaints.size == 1
    expect repaints == repaints_after("rui", "pw \u{1b}[8mletmein\u{1b}[28m!")
  })
}

test "a box is drawn with lines" with scenarios {
  with_server(() => {
    expect seen_after("^(0lq^[mkA^(Blqk") == ["┌─┐Alqk", "", ""]
    expect seen_after("^[?1049h^(0^[?1049lq") == ["q", "", ""]
    expect seen_after("^(0_`abcdefghijklmnopqrstuvwxyz\{|}~", 32)
      == ["_◆▒␉␌␍␊°±␤␋┘┐┌└┼⎺⎻─⎼⎽├┤┴┬│≤≥π≠£·", "", ""]
  })
}

test "text can be inserted, or kept from wrapping" with scenarios {
  with_server(() => {
    expect seen_after("rm x\r^[4h# ^[4l!") == ["# !m x", "", ""]
    expect seen_after("^[?7labcdefg漢", 5) == ["abcdg", "", ""]
  })
}

test "the cursor goes back by tab stops" with scenarios {
  with_server(() => {
    expect seen_after("0123456789^[Zx^[9Zy") == ["y1234567x9", "", ""]
  })
}

test "a repeat writes the character before it again" with scenarios {
  with_server(() => {
    expect seen_after("10^[8b") == ["1000000000", "", ""]
    expect seen_after("a^[2b^[2b.") == ["aaa.", "", ""]
    expect seen_after("x^[6b", 5) == ["xxxxx", "xx", ""]
    expect seen_after("^(0lq^[2b^[mkA^(Blqk") == ["┌───┐Alqk", "", ""]
  })
}

test "viewers follow the host's window as it's resized" with scenarios {
  with_server(() => {
    var bea = watch("bea", host("ana"))
    _ = send("ana", frame('o', [], "um\r\ndois\r\ntrês") + frame('s', [3, 2]))
    bea.catch_up("bea")
    expect show(bea.rows) == "doi|trê"
  })
}

test "after a resize, the whole window scrolls" with scenarios {
  with_server(() => {
    var bea = watch("bea", host("ana", 5, 2))
    _ = send("ana", frame('o', [], "a\r\nb") + frame('s', [5, 4]) + frame('o', [], "\r\nc\r\nd"))
    bea.catch_up("bea")
    expect show(bea.rows) == "a....|b....|c....|d...."
  })
}

test "a resize to the same size leaves the scrolling region as it was" with scenarios {
  with_server(() => {
    var bea = watch("bea", host("ana", 20, 3))
    output("ana", "a\r\nb\r\nc\u{1b}[2;3r\u{1b}[3;1H")
    expect send("ana", frame('s', [20, 3])) == []
    output("ana", "\nd")
    bea.catch_up("bea")
    expect bea.lines() == ["a", "c", "d"]
  })
}

test "a window that's too large is refused, and the session goes on" with scenarios {
  with_server(() => {
    var bea = watch("bea", host("ana", 20, 3))
    output("ana", "a")
    for size in [[501, 3], [20, 201], [1, 3]] {
      expect send("ana", frame('s', size)) == [:refused("bad_size")]
    }

    output("ana", "b")
    bea.catch_up("bea")
    expect show(bea.rows) == ["ab", "", ""].map(row => row.pad_end(20, '.')).join("|")

    expect send("ana", frame('s', [500, 200])) == []
    bea.catch_up("bea")
    expect bea.rows.size == 200 and show(bea.rows[..1]) == "ab".pad_end(500, '.')
  })
}

const edge_sizes = [0, 1, 2, 3, 200, 201, 500, 501, 65_538, 1 << 60]

test "a host's resize either works or changes nothing, even partway through a code" with scenarios {
  with_server(() => {
    var bea = watch("bea", host("ana"))
    output("ana", "\u{1b}[2;3ra\u{1b}[")
    bea.catch_up("bea")
    width = each(edge_sizes)
    height = each(edge_sizes)
    replies = send("ana", frame('s', [width, height]))
    if 2 <= width <= 500 and 1 <= height <= 200 {
      bea.catch_up("bea")
      expect replies == [] and bea.rows.size == height and bea.rows[0].size == width
    } else {
      expect replies == [:refused("bad_size")] and receive("bea") == []
      output("ana", "2b\r\nb\r\nc\r\nd")
      bea.catch_up("bea")
      expect show(bea.rows) == "aaa.....|c.......|d......."
    }
  })
}

test "a resize that's malformed, or a viewer's, is a bad frame whatever its size" with scenarios {
  with_server(() => {
    _ = join("bea", host("ana"))
    width = each(8, 501)
    expect send("bea", frame('s', [width, 3])) == [:goodbye("bad_frame")]
    expect send("cid", frame('s', [width, 3])) == [:goodbye("bad_frame")]
    _ = receive("ana")
    malformed = each(frame('s'), frame('s', [width]), frame('s', [width, 3, 0]))
    expect send("ana", malformed) == [:goodbye("bad_frame")]
  })
}

// The host draws, and then the viewers may get some of it.
data Round {
  drawing: Drawing,
  frame_size: Small,
  arriving: Small?,    // That many more of the host's bytes reach the server.
  is_confirmed: Bool,  // The slow viewer gets around to the repaint that it was last sent.
}

type Rounds = List<Round> where it.size <= 16

test "a fast and a slow viewer end up with the host's screen, however its bytes were cut" (
  rounds: Rounds,
) with scenarios {
  with_server(() => {
    invitation = host("ana", 7, 4)
    var own = Terminal(7, 4), on_the_way = List<u8>(), slow = Viewer {}
    var unread = join("slow", invitation)
    var fast = watch("fast", invitation)
    for round in rounds {
      round.drawing.draw_on(edit own)
      on_the_way.append(round.drawing.bytes(max_size: 1 + Int(round.frame_size).pow(3)))
      if round.arriving is some(size) {
        rest = on_the_way.split_off(min(1 + Int(size).pow(2), on_the_way.size))
        _ = send("ana", replace(edit on_the_way, rest))
        fast.catch_up("fast")
      }

      if not round.is_confirmed { continue }
      for notice in replace(edit unread, []) + receive("slow") {
        :repaint(number, bytes) = notice else continue
        slow.apply(bytes)
        unread = send("slow", frame('c', [number]))
      }
    }

    _ = send("ana", on_the_way)
    fast.catch_up("fast")
    slow.follow("slow", unread + receive("slow"))
    expect fast == Viewer { rows: own.screen.rows, cursor: own.screen.cursor }
    expect slow == fast
  })
}
