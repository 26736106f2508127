// Handles one connection, from its first frame to its goodbye.
import net
import tasks
import server/listener { Connection }
import ./feed { Feed }
import ./notices { Goodbye }
import ./requests { BadFrame, Request }
import ./session { JoinError }
import ./sessions { Seat }

pub const options: listener.Options = listener.Options {
  read_timeout: 60s,
  shutdown_timeout: 4s,
  files_per_connection: 0,
  limits: tasks.Limits { cpu: :per_slice(10s), memory: 64 << 20 },
}

pub fn handle_connection(edit connection: Connection) {
  reason: Goodbye = serve(edit connection) catch e {
    match e {
      BadFrame(_) => :bad_frame
      JoinError(:no_such_session) => :no_such_session
      JoinError(:session_full) => :session_full
      listener.EndReason(ended) => fail ended
    }
  }

  connection.send(notices.goodbye(reason))
}

fn serve(edit connection: Connection) -> Goodbye {
  var seat = match read_first_request(edit connection) {
    :host(name) => sessions.open(name)
    :join(invitation, name) => sessions.join(invitation, name)
  }

  connection.send(notices.welcome(seat.member, seat.invitation))
  var feed = Feed()
  loop {
    latest = seat.look()
    connection.send(feed.catch_up(latest))
    if latest.is_over() { return :host_left }

    // A member may only watch, so there's no time limit. TCP keepalive drops a dead one.
    connection.mark_idle()
    event = connection.wait_for_more_input_or(seat.changes(), forever, () => seat.has_news())
    if event is :input and take_request(edit connection) is not none { fail BadFrame {} }
  }
}

fn read_first_request(edit connection: Connection) -> Request {
  connection.mark_idle()
  loop {
    if take_request(edit connection) is some(request) { return request }
    connection.fill_buffer()
  }
}

// Returns the next request, if all of it has arrived.
fn take_request(edit connection: Connection) -> Request? {
  (request, size) = try requests.parse(connection.buffered())
  connection.skip(size)
  request
}

// The listener calls this whenever a connection ends, unless handle_connection returned normally.
pub fn send_goodbye(socket: net.Conn, reason: listener.EndReason) {
  goodbye: Goodbye = match reason {
    :full => :server_full
    :idle => :timed_out
    :draining => :shutting_down
    :too_long => :bad_frame
    :stopped(_) | :closed | :aborted => return
  }

  _ = Net.write(socket, notices.goodbye(goodbye))
}
