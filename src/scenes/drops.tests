// Generated sessions whose connections drop at any byte, against a model.
import server/scenarios { close }
import ../client { Notice, frame, receive, resumption, send }
import ../main { with_server }
import ../outputs { Small }
import ../terminal { Terminal }
import ../viewer { Viewer }
import ./actions { Action }
import ./helpers { ask_for_token, host, join, no_session }

type Counted = Action where it is :write(_) | :resize(..) | :press(..) | :pass(_)

// What the frames that have wholly arrived should have done, each once and in order.
data Model { own: Terminal, holder: Int = 0, turn: Int = 0, typed: Text = "" }

fn Model.apply(edit self, member: Int, action: Counted) {
  action.draw_on(edit @own)
  if action is :press(turn, typed) and member == @holder and turn == @turn { @typed.add(typed) }
  if action is :pass(to) and (member == 0 or member == @holder) and to != @holder {
    @holder = to
    @turn += 1
  }
}

// A client on a connection that loses whatever is on its way, in either direction, when it drops.
data Flaky {
  member: Int,
  token: Text,
  name: Text,
  invitation: Text,  // From the last `W` that it read.
  actions: List<Counted> = [],
  arrived: Int = 0,                 // How many of those have reached the server.
  outgoing: List<(u8, Bool)> = [],  // Each byte on its way, and whether it ends one of those.
  incoming: List<Notice> = [],
  viewer: Viewer = Viewer {},
  applied: Int = 0,
  highest_applied: Int = 0,
  received: Text = "",
  stalled: List<u8> = [],  // Its last `r`, which may also be on a connection that it gave up on.
}

fn Flaky.put(edit self, bytes: [u8], is_counted: Bool) {
  for at, byte in bytes { @outgoing.push((byte, is_counted and at == bytes.size - 1)) }
}

fn Flaky.start(edit self, action: Counted) {
  @actions.push(action)
  @put(action.bytes(), is_counted: true)
}

fn Flaky.deliver(edit self, edit model: Model, size: Int) {
  rest = @outgoing.split_off(min(size, @outgoing.size))
  delivered = replace(edit @outgoing, rest)
  @incoming.append(send(@name, delivered.map(((byte, _)) => byte)))
  for _ in 0..delivered.count(((_, is_end)) => is_end) {
    model.apply(@member, @actions[@arrived])
    @arrived += 1
  }
}

fn Flaky.read(edit self, count: Int) {
  @incoming.append(receive(@name))
  rest = @incoming.split_off(min(count, @incoming.size))
  for notice in replace(edit @incoming, rest) {
    expect notice is not :goodbye(_)
    if notice is :keys(typed) { @received.add(typed) }
    if notice is :welcome(_, invitation) { @invitation = invitation }
    :repaint(number, bytes) = notice else continue
    expect number > @highest_applied
    @viewer.apply(bytes)
    @applied = number
    @highest_applied = number
    @put(frame('c', [number]), is_counted: false)
  }
}

// If the old connection isn't closed, what was on its way arrives after the resume.
fn Flaky.resume(edit self, latest: Str, trouble: Trouble) {
  earlier = replace(edit @name, "{@name}+")
  is_closed = trouble is :closed
  if is_closed { close(earlier) }
  if trouble is :overtaken {
    _ = send(@name, @stalled)
    close(@name)
  }

  @send_resumption(if @member == 0 { @received.size } else { @applied })
  if trouble is :overtaken and @member != 0 and @incoming == [:goodbye("cannot_resume")] {
    close(@name)
    @viewer = Viewer {}
    @applied = 0
    @send_resumption(0)
  }

  expect @incoming.first_items(2) == [:welcome(@member, latest), :receipt(@arrived, @token)]

  late = replace(edit @outgoing, []).map(((byte, _)) => byte)
  if not is_closed { expect send(earlier, late).last() == :goodbye("replaced") }
  for action in copy @actions[@arrived..] { @put(action.bytes(), is_counted: true) }
}

fn Flaky.send_resumption(edit self, number: Int) {
  @stalled = resumption(@invitation, @token, number)
  @incoming = send(@name, @stalled)
}

// Sends `i` behind all that's on its way, and returns the new invitation, which it has yet to read.
fn Flaky.reinvite(edit self, edit model: Model) -> Text {
  @put(frame('i'), is_counted: false)
  @deliver(edit model, @outgoing.size)
  some(:welcome(0, invitation)) =
    @incoming.last_where(notice => notice is :welcome(..)) else panic("no welcome")
  invitation
}

type Trouble =
  | steady
  | closed
  | replaced
  | overtaken  // An earlier `r` arrives late, and may take the seat.

// A member does something, some bytes arrive and some frames are read. Then they may drop. The
// host may replace the invitation first.
data Round {
  is_reinvited: Bool,
  is_host: Bool,
  action: Counted,
  arriving: Small,
  read: Small,
  trouble: Trouble,
}

type Rounds = List<Round> where it.size <= 16

test "wherever connections drop, each frame takes effect once and the host gets each key once" (
  rounds: Rounds,
) with scenarios {
  with_server(() => {
    var invitation = host("ana", 7, 4), replaced = List<Text>()
    ana = Flaky { member: 0, token: ask_for_token("ana"), name: "ana", invitation }
    incoming = join("bea", invitation)
    var clients = [
      ana,
      Flaky { member: 1, token: ask_for_token("bea"), name: "bea", invitation, incoming },
    ]
    var model = Model { own: Terminal(7, 4) }
    for at, round in rounds {
      if round.is_reinvited {
        replaced.push(invitation)
        invitation = clients[0].reinvite(edit model)
      }

      edit client = clients[Int(not round.is_host)]
      client.start(match round.action {
        :write(_) | :resize(..) if round.is_host => round.action
        :pass(to) => :pass(to % 2)
        else => :press(model.turn, "{at},")
      })

      client.deliver(edit model, Int(round.arriving).pow(2))
      client.read(round.read)
      if round.trouble is not :steady { client.resume(invitation, round.trouble) }
    }

    for _ in 0..3 {
      for edit client in clients {
        client.deliver(edit model, client.outgoing.size)
        client.read(Int.max_value())
      }
    }

    expect clients[0].received == model.typed
    expect clients[1].viewer
      == Viewer { rows: model.own.screen.rows, cursor: model.own.screen.cursor }
    expect clients.all(client => client.invitation == invitation)
    for i, earlier in replaced { expect join("eve-{i}", earlier) == no_session }
    expect join("cid", invitation).has(:turn(model.holder, model.turn))
  })
}
