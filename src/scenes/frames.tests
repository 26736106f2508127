// Frames that are cut, late or bad, or that look like another protocol.
import server/scenarios { wait, write_bytes }
import ../client { frame, receive, resumption, send }
import ../main { with_server }
import ../outputs { Pieces, output_of }
import ../showing { show }
import ../terminal { Terminal }
import ../viewer { Viewer }
import ./helpers { host, join, output, start_pairing, watch }

test "a frame can be cut after any byte, even inside its size" with scenarios {
  with_server(() => {
    bytes = frame('h', [200, 1], "ana") + frame('o', [], "\r".repeat(130) + "olá")
    cut = each(1..=12)
    replies = send("ana", bytes[..cut]) + send("ana", bytes[cut..])
    [:welcome(0, invitation), ..] = replies else panic("no welcome")
    var bea = watch("bea", invitation)
    expect show(bea.rows) == "olá".pad_end(200, '.')
  })
}

test "a number may have spare bytes" with scenarios {
  with_server(() => {
    replies = send("ana", [0x68, 0x86, 0x80, 0x00, 0x94, 0x00, 0x03, 0x41, 0x6e, 0x61])
    [:welcome(0, invitation), ..] = replies else panic("no welcome")
    expect watch("bea", invitation).rows.map(cells => cells.size) == [20, 20, 20]
  })
}

test "a member may be silent, but not partway through a frame" with scenarios {
  with_server(() => {
    _ = host("ana")
    wait(10m)
    expect send("ana", ['h', 5]) == []
    wait(61s)
    expect receive("ana") == [:goodbye("timed_out")]
  })
}

test "a bad first frame closes the connection" with scenarios {
  with_server(() => {
    bad_frames = [
      frame('h'),
      frame('h', [8, 3]),
      frame('h', [1, 3], "ana"),
      frame('h', [501, 3], "ana"),
      frame('h', [8, 0], "ana"),
      frame('h', [8, 201], "ana"),
      frame('o', [], "hello"),
      frame('h', [8, 3], "a".repeat(65)),
      frame('h', [8, 3], "\u{1b}[2J"),
      frame('h', [8, 3], [0xff]),
      frame('j', [], "short"),
      frame('j', [], List.filled(32, u8(0xff)) + "eve".bytes),
      frame('h', [1 << 60, 3], "ana"),
      frame('z'),
      frame('a'),
      frame('q'),
      frame('i'),
      frame('r', [], "0".repeat(64)),
      frame('r', [], "0".repeat(66)),
      resumption("0".repeat(32), "0".repeat(32), (1 << 56) + 1),
      concat(["h", List.filled(11, u8(0x80))]),
      ['h', 0x81, 0x80, 0x04],  // It says that 65,537 bytes will follow.
      [0],
    ]

    for i, bad in bad_frames {
      reply = write_bytes("client-{i}", bad, 1s)
      expect reply.bytes() == frame('B', [], "bad_frame")
      expect reply.is_closed()
    }
  })
}

test "output before a bad frame is shown, whether or not they arrive together" with scenarios {
  with_server(() => {
    var bea = watch("bea", host("ana"))
    last_words = frame('o', [], "adeus")
    bytes = last_words + each(frame('z'), frame('c', [1]), frame('h', [8, 3], "ana"))
    cut = each(last_words.size, 0)
    _ = send("ana", bytes[..cut])
    expect send("ana", bytes[cut..]) == [:goodbye("bad_frame")]
    bea.catch_up("bea")
    expect show(bea.rows) == "adeus...|........|........"
  })
}

test "a viewer can't write to the screen, or confirm what it wasn't sent" with scenarios {
  with_server(() => {
    _ = join("bea", host("ana"))
    twice = frame('c', [1]) + frame('c', [1])
    bad = each(frame('o', [], "x"), frame('s', [9, 9]), frame('c', [2]), frame('c', [1, 0]), twice)
    expect send("bea", bad) == [:goodbye("bad_frame")]
  })
}

test "a host's first output is shown, even if with their `h` it looks like an HTTP request"
    with scenarios {
  with_server(() => {
    (name, line) = each(
      ("ana.ferreira.consultores-do-porto", "GET /api/customers/1234 HTTP/1.1"),
      ("Ana Ferreira-dos-Santos-e-Silva", "/api/customers/1234/orders/5 HTTP/1.1"),
    )
    var bea = watch("bea", host(name, 80, 50))
    output(name, "{line}\r\n$")
    bea.catch_up("bea")
    expect bea.lines()[..3] == [line, "$", ""]
  })
}

// A window's width or height, or a frame's size, whose byte is a printable character.
type Printable = Int where 32 <= it <= 66

// Frames start with a letter, so with such sizes a connection can read as a line of text.
data Opening {
  width: Printable,
  height: Printable,
  hosting_size: Printable,
  output_size: Printable,
}

const foreign_messages: List<List<u8>> = [
  concat(["GET / HTTP/1.1\r\nHost: x\r\n\r\n"]),
  concat([" /a HTTP/1.0\n"]),
  concat(["PRI * HTTP/2.0\r\n\r\nSM\r\n\r\n"]),
  concat(["SSH-2.0-x\r\n"]),
  [0x16, 3, 1, 0, 64, 1, 0, 0, 60, 3, 3],  // TLS
  [0, 1, 0, 0, 0x21, 0x12, 0xa4, 0x42],    // STUN
]

test "whatever a host's first frames look like, their output is shown and their session goes on" (
  opening: Opening,
  pieces: Pieces,
) with scenarios {
  with_server(() => {
    Opening { width, height, hosting_size, output_size } = opening
    for i, message in foreign_messages {
      name = "{i}".pad_end(hosting_size - 2, 'a')
      invitation = host(name, width, height)
      bytes = concat(["x".repeat(output_size - message.size), message])
      expect send(name, frame('o', [], bytes) + frame('o', [], output_of(pieces))) == []

      var own = Terminal(width, height)
      own.write(bytes + output_of(pieces))
      bea = watch("bea-{i}", invitation)
      expect bea == Viewer { rows: own.screen.rows, cursor: own.screen.cursor }
    }
  })
}

test "what a browser sends is a bad frame, and nothing after it is carried out" with scenarios {
  with_server(() => {
    var pairing = start_pairing()
    post = concat(["POST / HTTP/1.1\r\nHost: x\r\n\r\n"])
    for i, message in [post] + foreign_messages {
      expect send("eve-{i}", message + frame('h', [20, 3], "eve")) == [:goodbye("bad_frame")]
    }

    output("ana", "x")
    expect pairing.bea.catch_up("bea") == 1 and pairing.bea.lines() == ["x", "", ""]
  })
}
