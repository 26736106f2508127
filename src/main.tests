// These tests run the real main on a simulated network and clock.
import runtime
import tasks
import server/scenarios { checkpoint, close, run_command, send_sigterm, wait, write_bytes }
import ./client { Notice, frame, give, keys, receive, resumption, send }
import ./outputs { Pieces, Small, output_of }
import ./terminal { Terminal }
import ./viewer { Viewer }
import ./scenes/helpers {
  both, hold, host, join, keys_in, no_session, output, reinvite, start_holding, start_pairing,
  start_watching,
}

pub fn with_server<E>(options: [Str] = [], scenario: fn() fails E) {
  scenarios.run(main, settings: ["--listen", "127.0.0.1:8090"] + options, () => {
    scenario() catch e { panic("the server sent a bad frame: {e}") }
  })
}

test "a shutdown says goodbye, and doesn't wait for an idle member" with scenarios {
  with_server(() => {
    _ = host("ana")
    since = checkpoint()
    send_sigterm()
    expect receive("ana") == [:goodbye("shutting_down")]
    expect since.exit_codes() == [0]
    expect checkpoint().at - since.at < 1000
  })
}

test "each `a` is answered with the same token, and counts the o, s, k and g frames before it"
    with scenarios {
  with_server(() => {
    _ = join("bea", host("ana"))
    output("ana", "")
    token = hold("ana")
    ask = frame('a')
    counted =
      frame('o', [], "x") + frame('s', [9, 3]) + frame('s', [1, 1]) + ask + give(0) + give(7)
    expect send("ana", ask + counted + keys(0, "") + keys(5, "x") + frame('p') + ask) == [
      :held(1, token),
      :refused("bad_size"),
      :held(4, token),
      :refused("no_such_member"),
      :refused("not_your_turn"),
      :held(8, token),
    ]

    expect not receive("bea").any(notice => notice is :held(..))
    hers = hold("bea")
    expect send("bea", frame('c', [1]) + frame('p', [9]) + ask).has(:held(0, hers))
    expect send("bea", frame('a', [0])) == [:goodbye("bad_frame")]
  })
}

test "no digit of a token is fixed, or follows from another digit or from the invitation"
    with scenarios {
  with_server(() => {
    invitation = host("ana")
    tokens = List.filled_by(48, i => {
      _ = join("viewer-{i}", invitation)
      hold("viewer-{i}")
    })

    expect tokens.all(token => token.size == 32 and token != invitation)
    for at in 0..32 {
      expect Set.of(tokens.map(text => text[at])).size >= 8
      for other in 0..at {
        expect Set.of(tokens.map(text => (text[at], text[other]))).size > 16
      }
    }
  })
}

test "a member who stays away for the whole hold leaves, and a host who does ends the session"
    with scenarios {
  with_server(["--hold", "2"], () => {
    var bea = Viewer {}, cid = Viewer {}
    secrets = start_holding(edit bea)
    _ = send("ana", give(1))
    close("bea")
    expect receive("ana") == [:away([1])]
    expect receive("ana") == []
    expect receive("ana") == [:members([(0, "ana")]), :away([]), :turn(0, 2)]

    expect secrets.resume("bea", 1) == [:goodbye("no_such_session")]
    _ = cid.follow("cid", join("cid", secrets.invitation))
    output("ana", "bye")
    _ = cid.follow("cid", receive("cid"))
    close("ana")
    wait(900ms)
    expect receive("cid") == []
    expect receive("cid") == [:members([(2, "cid")]), :goodbye("host_left")]
    expect cid.lines() == ["bye", "", ""]
  })
}

test "each member who is away has 120 s of their own, and they're listed in order" with scenarios {
  with_server(() => {
    start_pairing()
    for name in ["bea", "caio"] { _ = hold(name) }
    close("caio")
    wait(50s)
    close("bea")
    wait(68s)
    expect receive("ana") == []  // She has no token yet.
    expect send("ana", frame('a')) is [:held(..), :away([1, 2])]
    expect receive("ana") == [:members([(0, "ana"), (1, "bea")]), :away([1])]
    wait(48s)
    expect receive("ana") == []
    expect receive("ana") == [:members([(0, "ana")]), :away([]), :turn(0, 2)]
  })
}

test "a member who is away keeps their pointer and their place among the 64, and can get the keyboard"
    with scenarios {
  with_server(() => {
    var bea = Viewer {}
    secrets = start_holding(edit bea)
    _ = send("bea", frame('p', [1]))
    close("bea")
    expect receive("ana") == [:pointers([(1, 1)]), :away([1])]
    expect send("ana", give(1)) == [:turn(1, 1)]
    for i in 2..64 {
      expect join("viewer-{i}", secrets.invitation).last() == :pointers([(1, 1)])
    }

    expect join("late", secrets.invitation) == [:goodbye("session_full")]
  })
}

test "with a token, a timeout makes a member away, and `q` or a bad frame makes them leave"
    with scenarios {
  with_server(() => {
    var bea = Viewer {}
    _ = start_holding(edit bea)
    (bytes, goodbye) = each(
      (frame('q'), "left"),
      (frame('z'), "bad_frame"),
      (frame('o'), "bad_frame"),
      (keys(0, "ls")[..2], "timed_out"),
    )

    replies = send("bea", bytes)
    if goodbye == "timed_out" { wait(61s) }
    expect (if goodbye == "timed_out" { receive("bea") } else { replies }) == [:goodbye(goodbye)]
    expect receive("ana")
      == if goodbye == "timed_out" { [:away([1])] } else { [:members([(0, "ana")])] }
  })
}

test "a shutdown doesn't wait for a member who is away" with scenarios {
  with_server(() => {
    var bea = Viewer {}
    _ = start_holding(edit bea)
    close("ana")
    expect receive("bea") == [:away([0])]
    since = checkpoint()
    send_sigterm()
    expect receive("bea") == [:goodbye("shutting_down")]
    expect since.exit_codes() == [0]
    expect checkpoint().at - since.at < 1000
  })
}

test "a hold is from 1 to 3600 seconds" with scenarios {
  with_server(["--hold", each("1", "3600")], () => {
    _ = host("ana")
    for bad in ["0", "3601", "1.5", "2s"] {
      expect run_command("--listen 127.0.0.1:8091 --hold {bad}").exit_code == 2
    }
  })
}

test "a viewer who resumes is the same member, and is sent only what they missed" with scenarios {
  with_server(() => {
    var bea = Viewer {}
    secrets = start_holding(edit bea, "one\r\ntwo\r\nthree")
    _ = send("bea", frame('p', [1]))
    close("bea")
    expect receive("ana") == [:pointers([(1, 1)]), :away([1])]
    output("ana", "\r\nfour")

    // The size and the cursor, one move of two rows from 1 to 0, and one patch on row 2.
    replies = secrets.resume("bea", 1)
    :repaint(2, bytes) = replies[4] else panic("no repaint")
    expect bytes == concat([[20, 3, 2, 4, 1], [1, 1, 0, 2], [2, 0, 20], "four ", [0]])
    expect replies == [
      :welcome(1, secrets.invitation),
      :held(0, secrets.bea),
      both,
      :turn(0, 0),
      :repaint(2, bytes),
      :pointers([(1, 0)]),
    ]

    bea.apply(bytes)
    expect bea.lines() == ["two", "three", "four"]
    expect receive("ana") == [:away([])]
  })
}

test "a member who resumes is sent no `P` if the last pointer was put away meanwhile"
    with scenarios {
  with_server(() => {
    var bea = Viewer {}
    secrets = start_holding(edit bea)
    _ = send("ana", frame('p', [1]))
    expect receive("bea") == [:pointers([(0, 1)])]
    close("bea")
    _ = send("ana", frame('p'))
    expect secrets.resume("bea", 1)[2..] == [both, :turn(0, 0)]
  })
}

test "a viewer resumes from the repaint they confirmed or the one on its way, and no other repaint"
    with scenarios {
  with_server(() => {
    var bea = Viewer {}
    secrets = start_holding(edit bea, "x")
    output("ana", "y")
    [:repaint(2, second)] = receive("bea") else panic("no repaint")
    close("bea")
    output("ana", "z")
    for wrong in [3, 1 << 56] {
      expect secrets.resume("bea", wrong) == [:goodbye("cannot_resume")]
    }

    expect receive("ana") == []
    applied = each(1, 2)
    if applied == 2 { bea.apply(second) }
    :repaint(3, third) = secrets.resume("bea", applied)[4] else panic("no repaint")
    expect third.ends_with(if applied == 1 { "\0\u{1}\u{8}yz\0" } else { "\0\u{2}\u{4}z\0" })
    bea.apply(third)
    expect bea.lines() == ["xyz", "", ""]

    // The other number is no good now, and nor is this one once repaint 3 is confirmed.
    expect secrets.resume("bea again", 3 - applied) == [:goodbye("cannot_resume")]
    expect send("bea", frame('c', [3])) == []
    expect secrets.resume("bea again", applied) == [:goodbye("cannot_resume")]
    expect secrets.resume("bea again", 3)[2..] == [both, :turn(0, 0)]
  })
}

test "a viewer who had applied no repaint resumes with 0, and gets the whole screen"
    with scenarios {
  with_server(() => {
    invitation = host("ana")
    output("ana", "olá")
    _ = join("bea", invitation)
    token = hold("bea")
    close("bea")
    var bea = Viewer {}
    replies = send("bea", resumption(invitation, token, 0))
    expect replies.last() is some(:repaint(2, _)) and bea.follow("bea", replies) == 1
    expect bea.lines() == ["olá", "", ""]
  })
}

test "a viewer who is replaced by their own late `r` gets their seat back with 0" with scenarios {
  with_server(() => {
    var bea = Viewer {}
    secrets = start_holding(edit bea)
    _ = send("ana", give(1))
    close("bea")
    output("ana", "x")
    expect secrets.resume("bea", 1).last() is some(:repaint(2, _))
    _ = secrets.resume("bea, stalled", 1)
    close("bea, stalled")
    expect receive("bea") == [:goodbye("replaced")]
    expect secrets.resume("bea again", 2) == [:goodbye("cannot_resume")]

    replies = secrets.resume("bea again", 0)
    expect replies.first() == :welcome(1, secrets.invitation)
    expect replies[1..4] == [:held(0, secrets.bea), both, :turn(1, 1)]
    expect replies[4] is :repaint(number, _) and number > 2
    bea = Viewer {}
    expect bea.follow("bea again", replies) == 1 and bea.lines() == ["x", "", ""]
    expect send("bea again", keys(1, "ls")) == []
    expect keys_in(receive("ana")) == "ls"
  })
}

test "a viewer who resumes with 0 has no confirmed screen, and keeps their pointer" with scenarios {
  with_server(() => {
    var bea = Viewer {}
    secrets = start_holding(edit bea)
    output("ana", "one")
    _ = bea.follow("bea", receive("bea"))
    _ = send("bea", frame('p', [1]))
    close("bea")
    expect send("eve", resumption(secrets.invitation, "0".repeat(32), 0)) == no_session

    replies = secrets.resume("bea", 0)
    expect replies.last() == :pointers([(1, 1)])
    :repaint(3, bytes) = replies[4] else panic("no repaint")
    bea = Viewer {}
    bea.apply(bytes)
    expect bea.lines() == ["one", "", ""]
    expect send("bea", frame('p', [0])) == [:refused("no_such_row")]
    close("bea")
    expect secrets.resume("bea", 2) == [:goodbye("cannot_resume")]
    expect secrets.resume("bea", 3)[2..] == [both, :turn(0, 0), :pointers([(1, 1)])]
  })
}

test "a typist who resumes is told which frames arrived, and whose turn it is" with scenarios {
  with_server(() => {
    var bea = Viewer {}
    secrets = start_holding(edit bea)
    _ = send("ana", give(1))
    _ = send("bea", keys(1, "ls") + keys(1, " -l")[..3])
    close("bea")
    expect secrets.resume("bea", 1)[1..] == [:held(1, secrets.bea), both, :turn(1, 1)]
    _ = send("bea", keys(1, " -l"))
    expect keys_in(receive("ana")) == "ls -l"

    close("bea")
    _ = send("ana", give(0) + give(1))
    expect secrets.resume("bea", 1)[1..] == [:held(2, secrets.bea), both, :turn(1, 3)]
    expect send("bea", keys(1, "rm")) == [:refused("not_your_turn")]
    expect send("bea", frame('a')) == [:held(3, secrets.bea)]
    expect keys_in(receive("ana")) == ""
  })
}

test "a resume replaces an open connection, on which nothing has any more effect" with scenarios {
  with_server(() => {
    var bea = Viewer {}
    secrets = start_holding(edit bea)
    _ = send("ana", give(1))
    _ = receive("bea")
    expect secrets.resume("bea again", 1)[1..] == [:held(0, secrets.bea), both, :turn(1, 1)]
    expect send("bea", keys(1, "late")) == [:goodbye("replaced")]
    close("bea")
    expect receive("ana") == []
  })
}

test "a resume doesn't wait for a stuck connection, whose unread frames then do nothing"
    with scenarios {
  with_server(() => {
    // A write reads a few buffers' worth, so this repaint is well over that.
    invitation = host("ana", 500, 160)
    _ = hold("ana")
    _ = join("old", invitation)
    token = hold("old")
    _ = send("ana", give(1))
    for _ in 0..16 { output("ana", "\u{1b}[31ma\u{1b}[32mb".repeat(2500)) }
    _ = write_bytes("old", frame('c', [1]), 0s)
    wait(1s)
    late = each(
      keys(1, "late"),
      give(0),
      frame('p', [0]),
      frame('c', [2]),
      frame('a'),
      frame('q'),
      frame('z'),
    )
    _ = write_bytes("old", late, 0s)

    expect send("new", resumption(invitation, token, 1))[..2]
      == [:welcome(1, invitation), :held(0, token)]
    has_left = each(false, true)
    if has_left {
      for name in ["new", "ana"] { _ = send(name, frame('q')) }
    }

    expect write_bytes("old", [], 1s).bytes().ends_with(frame('B', [], "replaced"))
    close("old")
    if not has_left {
      expect receive("ana") == []
      expect send("new", frame('c', [3]) + frame('a')) == [:held(0, token)]
    }
  })
}

test "only a member's own token resumes, and only in their session while it lasts" with scenarios {
  with_server(() => {
    var bea = Viewer {}
    secrets = start_holding(edit bea)
    invitation = secrets.invitation
    token = secrets.bea
    var guesses: List<List<u8>> = [
      resumption(invitation, invitation, 1),
      resumption(host("rui"), token, 1),
      resumption(invitation, hold("rui"), 0),
      resumption(invitation, List.filled(32, u8(0xff)), 1),
      resumption(List.filled(32, u8(0xff)), token, 1),
    ]
    for at in 0..32 {
      guess = token[..at] + (if token[at] == '0' { "1" } else { "0" }) + token[at + 1..]
      guesses.push(resumption(invitation, guess, 1))
    }

    for i, guess in guesses {
      expect send("eve-{i}", guess) == [:goodbye("no_such_session")]
    }

    expect receive("ana") == [] and receive("bea") == []

    _ = join("cid", invitation)
    close("cid")
    expect receive("bea").last() == both
    _ = receive("ana")
    expect send("ana", frame('o', [], "end") + frame('q')) == [:goodbye("left")]
    last = receive("bea")
    for notice in last {
      if notice is :repaint(_, bytes) { bea.apply(bytes) }
    }

    expect bea.lines() == ["end", "", ""] and last.last() == :goodbye("host_left")
    expect secrets.resume("bea again", 2) == [:goodbye("no_such_session")]
  })
}

test "the hold starts afresh at each drop, but not at a resume that fails" with scenarios {
  with_server(() => {
    var bea = Viewer {}
    secrets = start_holding(edit bea)
    close("bea")
    wait(100s)
    _ = secrets.resume("bea", 1)
    wait(10s)
    close("bea")
    wait(110s)
    expect secrets.resume("bea", 7) == [:goodbye("cannot_resume")]
    expect receive("ana") == [:away([1]), :away([]), :away([1])]
    wait(10s)
    expect receive("ana") == [:members([(0, "ana")]), :away([])]
  })
}

test "a host who resumes has the same terminal, even partway through a concealed code"
    with scenarios {
  with_server(() => {
    var bea = Viewer {}, cid = Viewer {}
    secrets = start_holding(edit bea)
    output("ana", "pw \u{1b}[8mhun\u{1b}[")
    _ = bea.follow("bea", receive("bea"))
    close("ana")
    expect receive("bea") == [:away([0])]
    expect cid.follow("cid", join("cid", secrets.invitation)) == 1

    expect secrets.resume("ana", 0) == [
      :welcome(0, secrets.invitation),
      :held(1, secrets.ana),
      :members([(0, "ana"), (1, "bea"), (2, "cid")]),
      :turn(0, 0),
    ]

    for text in ["1m", "ter2", "\u{1b}[m", "!"] { output("ana", text) }
    _ = bea.follow("bea", receive("bea"))
    _ = cid.follow("cid", receive("cid"))
    expect bea.lines() == ["pw        !", "", ""] and cid == bea
  })
}

test "a host who resumes gets the keys that they missed, ahead of the turn" with scenarios {
  with_server(() => {
    var bea = Viewer {}
    secrets = start_holding(edit bea)
    _ = send("ana", give(1))
    _ = send("bea", keys(1, "abc"))
    expect receive("ana") == [:keys("abc")]
    _ = send("bea", keys(1, "def"))
    close("ana")
    expect receive("bea") == [:away([0])]
    expect send("bea", keys(1, "ghi") + give(0)) == [:turn(0, 2)]

    for wrong in [10, 7] {
      expect secrets.resume("ana", wrong) == [:goodbye("cannot_resume")]
    }

    expect secrets.resume("ana", 3)[1..]
      == [:held(1, secrets.ana), :keys("def"), :keys("ghi"), both, :turn(0, 2)]
    expect secrets.resume("ana again", 9)[2..] == [both, :turn(0, 2)]
  })
}

test "a host's number counts the keys before their first `A`, which can't be sent again"
    with scenarios {
  with_server(() => {
    invitation = host("ana")
    _ = send("ana", keys(0, "abc"))
    [:held(2, token), :keys("de")] =
      send("ana", frame('o', [], "x") + frame('a') + keys(0, "de")) else panic("no token")
    _ = hold("ana")
    expect send("early", resumption(invitation, token, 2)) == [:goodbye("cannot_resume")]
    expect send("again", resumption(invitation, token, 3))[1..3] == [:held(3, token), :keys("de")]

    var bea = Viewer {}
    output("again", "y")
    _ = bea.follow("bea", join("bea", invitation))
    expect bea.lines() == ["xy", "", ""]
  })
}

test "a host can go back 1,048,576 bytes, and no further" with scenarios {
  with_server(() => {
    var bea = Viewer {}
    secrets = start_holding(edit bea)
    parts = "abcdefghijklmnopqr".char_list().map(letter => "{letter}".repeat(60_000))
    for part in parts { expect send("ana", keys(0, part)) == [:keys(part)] }
    close("ana")
    earliest = 18 * 60_000 - 1_048_576
    expect secrets.resume("ana", earliest - 1) == [:goodbye("cannot_resume")]
    expect keys_in(secrets.resume("ana", earliest)) == parts.join("")[earliest..]
  })
}

test "a host's 0 is a count of keys, and can be too far back" with scenarios {
  with_server(() => {
    var bea = Viewer {}
    secrets = start_holding(edit bea)
    _ = send("ana", give(1))
    part = "x".repeat(50_000)
    for _ in 0..40 {
      _ = send("bea", keys(1, part))
      expect receive("ana") == [:keys(part)]
    }

    close("ana")
    expect secrets.resume("ana", 0) == [:goodbye("cannot_resume")]
    expect secrets.resume("ana", 2_000_000)[1..] == [:held(1, secrets.ana), both, :turn(1, 1)]
  })
}

type Act =
  | write(List<u8>)
  | resize(width: Int, height: Int)
  | press(turn: Int, key: Text)
  | pass(to: Int)

// What the frames that have wholly arrived should have done, each once and in order.
data Model { own: Terminal, holder: Int = 0, turn: Int = 0, typed: Text = "" }

fn Model.apply(edit self, member: Int, act: Act) {
  match act {
    :write(bytes) => @own.write(bytes)
    :resize(width, height) => @own.resize(width, height)
    :press(turn, key) => if member == @holder and turn == @turn { @typed.add(key) }
    :pass(to) => if (member == 0 or member == @holder) and to != @holder {
      @holder = to
      @turn += 1
    }
  }
}

// A client on a connection that loses whatever is on its way, in either direction, when it drops.
data Flaky {
  member: Int,
  token: Text,
  name: Text,
  invitation: Text,  // From the last `W` that it read.
  acts: List<Act> = [],
  arrived: Int = 0,                 // How many of those have reached the server.
  outgoing: List<(u8, Bool)> = [],  // Each byte on its way, and whether it ends one of those.
  incoming: List<Notice> = [],
  viewer: Viewer = Viewer {},
  applied: Int = 0,
  highest_applied: Int = 0,
  received: Text = "",
  stalled: List<u8> = [],  // Its last `r`, which may also be on a connection that it gave up on.
}

fn Flaky.put(edit self, bytes: [u8], is_counted: Bool) {
  for at, byte in bytes { @outgoing.push((byte, is_counted and at == bytes.size - 1)) }
}

fn Flaky.start(edit self, act: Act) {
  @acts.push(act)
  @put(frame_for(act), is_counted: true)
}

fn frame_for(act: Act) -> List<u8> {
  match act {
    :write(bytes) => frame('o', [], bytes)
    :resize(width, height) => frame('s', [width, height])
    :press(turn, key) => keys(turn, key)
    :pass(to) => give(to)
  }
}

fn Flaky.deliver(edit self, edit model: Model, size: Int) {
  rest = @outgoing.split_off(min(size, @outgoing.size))
  delivered = replace(edit @outgoing, rest)
  @incoming.append(send(@name, delivered.map(((byte, _)) => byte)))
  for _ in 0..delivered.count(((_, is_end)) => is_end) {
    model.apply(@member, @acts[@arrived])
    @arrived += 1
  }
}

fn Flaky.read(edit self, count: Int) {
  @incoming.append(receive(@name))
  rest = @incoming.split_off(min(count, @incoming.size))
  for notice in replace(edit @incoming, rest) {
    expect notice is not :goodbye(_)
    if notice is :keys(typed) { @received.add(typed) }
    if notice is :welcome(_, invitation) { @invitation = invitation }
    :repaint(number, bytes) = notice else continue
    expect number > @highest_applied
    @viewer.apply(bytes)
    @applied = number
    @highest_applied = number
    @put(frame('c', [number]), is_counted: false)
  }
}

// If the old connection isn't closed, what was on its way arrives after the resume.
fn Flaky.resume(edit self, latest: Str, trouble: Trouble) {
  earlier = replace(edit @name, "{@name}+")
  is_closed = trouble is :closed
  if is_closed { close(earlier) }
  if trouble is :overtaken {
    _ = send(@name, @stalled)
    close(@name)
  }

  @send_resumption(if @member == 0 { @received.size } else { @applied })
  if trouble is :overtaken and @member != 0 and @incoming == [:goodbye("cannot_resume")] {
    close(@name)
    @viewer = Viewer {}
    @applied = 0
    @send_resumption(0)
  }

  expect @incoming.first_items(2) == [:welcome(@member, latest), :held(@arrived, @token)]

  late = replace(edit @outgoing, []).map(((byte, _)) => byte)
  if not is_closed { expect send(earlier, late).last() == :goodbye("replaced") }
  for act in copy @acts[@arrived..] { @put(frame_for(act), is_counted: true) }
}

fn Flaky.send_resumption(edit self, number: Int) {
  @stalled = resumption(@invitation, @token, number)
  @incoming = send(@name, @stalled)
}

// Sends `i` behind all that's on its way, and returns the new invitation, which it has yet to read.
fn Flaky.reinvite(edit self, edit model: Model) -> Text {
  @put(frame('i'), is_counted: false)
  @deliver(edit model, @outgoing.size)
  some(:welcome(0, invitation)) =
    @incoming.last_where(notice => notice is :welcome(..)) else panic("no welcome")
  invitation
}

type Deed = write(Pieces) | resize(Small, Small) | press | pass(to_host: Bool)

type Trouble =
  | steady
  | closed
  | replaced
  | overtaken  // An earlier `r` arrives late, and may take the seat.

// A member does something, some bytes arrive and some frames are read. Then they may drop. The
// host may replace the invitation first.
data Round {
  is_reinvited: Bool,
  is_host: Bool,
  deed: Deed,
  arriving: Small,
  read: Small,
  trouble: Trouble,
}

type Rounds = List<Round> where it.size <= 16

test "wherever connections drop, each frame takes effect once and the host gets each key once" (
  rounds: Rounds,
) with scenarios {
  with_server(() => {
    var invitation = host("ana", 7, 4), replaced = List<Text>()
    ana = Flaky { member: 0, token: hold("ana"), name: "ana", invitation }
    incoming = join("bea", invitation)
    var clients = [ana, Flaky { member: 1, token: hold("bea"), name: "bea", invitation, incoming }]
    var model = Model { own: Terminal(7, 4) }
    for at, round in rounds {
      if round.is_reinvited {
        replaced.push(invitation)
        invitation = clients[0].reinvite(edit model)
      }

      edit client = clients[Int(not round.is_host)]
      client.start(match round.deed {
        :write(pieces) if round.is_host => :write(output_of(pieces))
        :resize(width, height) if round.is_host => :resize(2 + width, 1 + height)
        :pass(to_host) => :pass(Int(not to_host))
        :write(_) | :resize(..) | :press => :press(model.turn, "{at},")
      })

      client.deliver(edit model, Int(round.arriving).pow(2))
      client.read(round.read)
      if round.trouble is not :steady { client.resume(invitation, round.trouble) }
    }

    for _ in 0..3 {
      for edit client in clients {
        client.deliver(edit model, client.outgoing.size)
        client.read(Int.max_value())
      }
    }

    expect clients[0].received == model.typed
    expect clients[1].viewer
      == Viewer { rows: model.own.screen.rows, cursor: model.own.screen.cursor }
    expect clients.all(client => client.invitation == invitation)
    for i, earlier in replaced { expect join("eve-{i}", earlier) == no_session }
    expect join("cid", invitation).has(:turn(model.holder, model.turn))
  })
}

test "when resumes race with each other and with typing, the count says which keys arrived"
    with scenarios {
  with_server(() => {
    var bea = Viewer {}
    secrets = start_holding(edit bea)
    _ = send("ana", give(1))
    strokes = ["a", "b", "c"]
    names = ["bea 1", "bea 2"]
    (_, replies) = simulate(
      only: [],
      () => tasks.all(
        () => send("bea", strokes.flat_map(key => keys(1, key))),
        () => tasks.map(names, name => secrets.resume(name, 1)),
      ),
    )

    kept = [0, 1].filter(i => (replies[i] + receive(names[i])).last() != :goodbye("replaced"))
    [winner] = kept else panic("{kept.size} connections have the seat")
    :held(count, _) = replies[winner][1] else panic("no count")
    _ = send(names[winner], strokes[count..].flat_map(key => keys(1, key)))
    seen = receive("ana")
    expect keys_in(seen) == "abc" and seen.all(notice => notice is :keys(_))
  })
}

test "when memory is full, an `h` is turned away, and an `i` is refused and changes nothing"
    with scenarios {
  with_server(() => {
    var bea = Viewer {}
    invitation = start_watching(edit bea)
    runtime.simulate_memory_shortage(true)
    expect send("ana", frame('i')) == [:refused("server_full")]
    expect send("dan", frame('h', [500, 200], "dan")) == [:goodbye("server_full")]
    expect receive("bea") == []
    output("ana", "x")
    expect bea.follow("bea", receive("bea")) == 1 and bea.lines() == ["x", "", ""]
    expect join("cid", invitation).first() == :welcome(2, invitation)
    expect send("ana", frame('a')).last() is some(:held(1, _))
    expect send("cid", frame('i')) == [:goodbye("bad_frame")]

    runtime.simulate_memory_shortage(false)
    _ = host("rui", 500, 200)
    _ = receive("ana")
    next = reinvite("ana")
    expect receive("bea").last() == :welcome(1, next)
  })
}
