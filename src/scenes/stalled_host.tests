// A host who has stopped reading, and whose frames have to take effect anyway.
import tasks
import server/scenarios { close, send_sigterm, wait }
import ../client { Notice, Socket, frame, give, keys, receive, resumption, send }
import ../main { with_server }
import ./actions { Action }
import ./helpers { ask_for_token, join, keys_in, watch }

// This is more than a host's connection and queue can hold, so its typist is made to wait.
const paste_parts: List<Text> = "abcde".char_list().map(letter => "{letter}".repeat(40_000))

// Why the server can't write to a host who isn't reading.
type Backlog = nothing | paste | missed_keys

// Returns Ana's connection, which she has stopped reading. Bea has the keyboard for turn 1, and Cid
// has nothing unread. Ana needs a token if she's to miss keys.
fn stall_host(backlog: Backlog = :paste, has_token: Bool = false) -> Socket {
  var ana = Socket()
  ana.write(frame('h', [20, 3], "ana"))
  [:welcome(0, invitation), ..] = ana.read() else panic("no welcome")

  // Bea is a screen behind, so if the session ends, her leaving doesn't race with Cid's last news.
  _ = join("bea", invitation)
  ana.write(frame('o', [], "$"))
  wait(1s)
  _ = watch("cid", invitation)
  _ = ask_for_token("cid")
  ana.write(give(1) + if has_token { frame('a') } else { [] })
  token = ana.read().first_where(notice => notice is :receipt(..)).map(notice => copy notice)
  if backlog is not :nothing { _ = send("bea", paste_parts.flat_map(part => keys(1, part))) }
  if backlog is :missed_keys {
    some(:receipt(_, known)) = token else panic("no token")
    _ = ana.read()
    again = Socket()
    again.write(resumption(invitation, known, 0))
    wait(1s)
    ana = again
  }

  expect receive("cid") == [:turn(1, 1)]
  ana
}

fn expect_whole_parts_ahead_of_the_turn(read: [Notice], is_any: Bool) {
  typed = keys_in(read)
  expect typed == paste_parts[..typed.size / 40_000].join("") and (typed.size > 0) == is_any
  handover = read.find_where(notice => notice is :turn(_, number) and number > 1) else read.size
  expect keys_in(read[handover..]) == ""
}

test "a host's frames wait behind their own keys that have no room, until they read"
    with scenarios {
  with_server(() => {
    ana = stall_host()
    own = "z".repeat(40_000)
    ana.write(give(0) + keys(2, own) + give(2))
    expect receive("cid") == [:turn(0, 2)]
    read = ana.read()
    expect keys_in(read) == paste_parts[..keys_in(read).size / 40_000 - 1].join("") + own
    expect read.last() == :turn(2, 3) and receive("cid") == [:turn(2, 3)]
  })
}

test "a host who closes behind their own keys that have no room still gets whole frames"
    with scenarios {
  with_server(() => {
    ana = stall_host()
    own = "z".repeat(40_000)
    ana.write(give(0) + keys(2, own))
    wait(1s)
    ana.close_sending_side()
    wait(1s)
    expect keys_in(ana.read()).ends_with(own)
    expect receive("cid").last() == :goodbye("host_left")
  })
}

test "a host's frames wait behind 10,000 unread answers, and none is lost" with scenarios {
  with_server(() => {
    ana = stall_host()
    ana.write(List.filled(9_999, give(7)).join([]))
    wait(1s)
    ana.write(give(2) + give(7))
    expect receive("cid") == [:turn(2, 2)]
    ana.write(give(0))
    expect receive("cid") == []
    expect ana.read().count(notice => notice == :refused("no_such_member")) == 10_000
    expect receive("cid") == [:turn(0, 3)]
  })
}

test "a host who reads nothing for a minute is dropped, even if they keep writing" with scenarios {
  with_server(() => {
    ana = stall_host()
    for _ in 0..10 {
      ana.write(frame('o'))
      wait(5s)
    }

    expect receive("cid") == []
    wait(10s)
    expect receive("cid").last() == :goodbye("host_left")
  })
}

test "a host who is behind at a shutdown gets whole frames, and then the goodbye" with scenarios {
  with_server(() => {
    ana = stall_host()
    if each(false, true) { ana.write(frame('o', [], "x")) }
    wait(1s)
    (_, read) = tasks.all(
      () => send_sigterm(),
      () => {
        wait(1s)
        ana.read()
      },
    )

    expect_whole_parts_ahead_of_the_turn(read, is_any: true)
    expect read.last() == :goodbye("shutting_down")
  })
}

type Actions = List<Action> where it.size <= 8
type Ending = stay | quit | bad_frame | close

fn without_secrets(notice: Notice) -> Notice {
  match notice {
    :welcome(member, _) => :welcome(member, "")
    :receipt(count, _) => :receipt(count, "")
    else => notice
  }
}

// What Cid was sent after each of Ana's frames, and then the answers that she read.
data Effects { news: List<List<Notice>>, answers: List<Notice> }

// Ana reads nothing until she has sent all her frames.
fn effects_of(actions: Actions, ending: Ending, has_token: Bool, backlog: Backlog) -> Effects {
  ana = stall_host(backlog, has_token)
  var news = List<List<Notice>>()
  for action in actions {
    // Her own keys might have to wait for room, so she only types out of turn.
    ana.write(if action is :press(..) { keys(99, "x") } else { action.bytes() })
    news.push(receive("cid").map(notice => without_secrets(notice)))
    for notice in news[news.size - 1] {
      if notice is :repaint(number, _) { expect send("cid", frame('c', [number])) == [] }
    }
  }

  match ending {
    :stay => {}
    :quit => ana.write(frame('q'))
    :bad_frame => ana.write(frame('z'))
    :close => ana.close_sending_side()
  }

  news.push(receive("cid"))
  read = ana.read()[if backlog is :missed_keys { 2 } else { 0 }..]
  expect_whole_parts_ahead_of_the_turn(read, is_any: backlog is not :nothing)
  for name in ["bea", "cid"] { close(name) }
  answers = read.filter(notice => notice is :refused(_) | :receipt(..) | :goodbye(_))
  Effects { news, answers: answers.map(notice => without_secrets(notice)) }
}

test "whatever a host sends does the same, and as soon, however many keys wait for them" (
  actions: Actions,
  ending: Ending,
  has_token: Bool,
) with scenarios {
  with_server(() => {
    expected = effects_of(actions, ending, has_token, :nothing)
    expect effects_of(actions, ending, has_token, :paste) == expected
    if has_token {
      expect effects_of(actions, ending, has_token, :missed_keys) == expected
    }
  })
}
