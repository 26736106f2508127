// The server as a whole: its options, its shutdown and its memory. The other scenes are in scenes/.
import runtime
import server/scenarios { checkpoint, close, run_command, send_sigterm }
import ./client { frame, receive, send }
import ./scenes/helpers { host, join, output, reinvite, start_pairing }

// Runs the real main on a simulated network and clock.
pub fn with_server<E>(options: [Str] = [], scenario: fn() fails E) {
  scenarios.run(main, settings: ["--listen", "127.0.0.1:8090"] + options, () => {
    scenario() catch e { panic("the server sent a bad frame: {e}") }
  })
}

test "a hold is from 1 to 3600 seconds" with scenarios {
  with_server(["--hold", each("1", "3600")], () => {
    _ = host("ana")
    for bad in ["0", "3601", "1.5", "2s"] {
      expect run_command("--listen 127.0.0.1:8091 --hold {bad}").exit_code == 2
    }
  })
}

test "a shutdown says goodbye, and doesn't wait for an idle member" with scenarios {
  with_server(() => {
    _ = host("ana")
    since = checkpoint()
    send_sigterm()
    expect receive("ana") == [:goodbye("shutting_down")]
    expect since.exit_codes() == [0]
    expect checkpoint().at - since.at < 1000
  })
}

test "a shutdown doesn't wait for a member who is away" with scenarios {
  with_server(() => {
    start_pairing(has_tokens: true)
    close("ana")
    expect receive("bea") == [:away([0])]
    since = checkpoint()
    send_sigterm()
    expect receive("bea") == [:goodbye("shutting_down")]
    expect since.exit_codes() == [0]
    expect checkpoint().at - since.at < 1000
  })
}

test "when memory is full, an `h` is turned away, and an `i` is refused and changes nothing"
    with scenarios {
  with_server(() => {
    var pairing = start_pairing()
    invitation = pairing.invitation
    runtime.simulate_memory_shortage(true)
    expect send("ana", frame('i')) == [:refused("server_full")]
    expect send("dan", frame('h', [500, 200], "dan")) == [:goodbye("server_full")]
    expect receive("bea") == []
    output("ana", "x")
    expect pairing.bea.catch_up("bea") == 1 and pairing.bea.lines() == ["x", "", ""]
    expect join("cid", invitation).first() == :welcome(2, invitation)
    expect send("ana", frame('a')).last() is some(:receipt(1, _))
    expect send("cid", frame('i')) == [:goodbye("bad_frame")]

    runtime.simulate_memory_shortage(false)
    _ = host("rui", 500, 200)
    _ = receive("ana")
    next = reinvite("ana")
    expect receive("bea").last() == :welcome(1, next)
  })
}
