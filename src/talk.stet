// Handles one connection, from its first frame to its goodbye.
import net
import tasks
import server/listener { Connection }
import ./notices { Goodbye }
import ./participant
import ./requests { BadFrame, Request }
import ./session { JoinError }

// How long a viewer has, once the host has left, to confirm a repaint and so get the last screen.
const last_screen_timeout = 30s

pub const options: listener.Options = listener.Options {
  read_timeout: 60s,
  shutdown_timeout: 4s,
  files_per_connection: 0,
  memory_per_connection: 8 << 20,  // The largest screen takes 1.6 MB, and a member may hold a few.
  limits: tasks.Limits { cpu: :per_slice(10s), memory: 64 << 20 },
}

pub fn handle_connection(edit connection: Connection) {
  reason: Goodbye = serve(edit connection) catch e {
    match e {
      BadFrame(_) => :bad_frame
      JoinError(:no_such_session) => :no_such_session
      JoinError(:session_full) => :session_full
      listener.EndReason(ended) => fail ended
    }
  }

  connection.send(notices.goodbye(reason))
}

fn serve(edit connection: Connection) -> Goodbye {
  var member = participant.admit(read_first_request(edit connection))
  connection.send(notices.welcome(member.seat.member, member.seat.invitation))
  var deadline: MonotonicTime? = none
  loop {
    latest = member.seat.look()
    connection.send(member.feed.catch_up(latest))
    if latest.is_over() {
      if member.feed.has_sent(latest.snapshot) { return :host_left }
      deadline = deadline else Clock.monotonic() + last_screen_timeout
    }

    // Until then a member may only watch, with no time limit. TCP keepalive drops a dead one.
    timeout = deadline.map(time => time - Clock.monotonic()) else forever
    if timeout <= 0s { return :timed_out }
    connection.mark_idle()
    event = connection.wait_for_more_input_or(
      member.seat.changes(),
      timeout,
      () => member.seat.has_news(),
    )
    if event is :input {
      while take_request(edit connection) is some(request) { member.handle(request) }
      member.publish()
    }
  }
}

fn read_first_request(edit connection: Connection) -> Request {
  connection.mark_idle()
  loop {
    if take_request(edit connection) is some(request) { return request }
    connection.fill_buffer()
  }
}

// Returns the next request, if all of it has arrived.
fn take_request(edit connection: Connection) -> Request? {
  (request, size) = try requests.parse(connection.buffered())
  connection.skip(size)
  request
}

// The listener calls this whenever a connection ends, unless handle_connection returned normally.
pub fn send_goodbye(socket: net.Conn, reason: listener.EndReason) {
  goodbye: Goodbye = match reason {
    :full => :server_full
    :idle => :timed_out
    :draining => :shutting_down
    :too_long => :bad_frame
    :stopped(_) | :closed | :aborted => return
  }

  _ = Net.write(socket, notices.goodbye(goodbye))
}
