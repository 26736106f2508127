// Handles one connection, from its first frame to its goodbye.
import net
import tasks
import server/listener { Connection }
import ./notices { Goodbye }
import ./participant { Participant }
import ./requests { BadFrame, Request }
import ./session { JoinError }
import ./sessions { Seat }

// How long a viewer has, once the host has left, to confirm a repaint and so get the last screen.
const last_screen_timeout = 30s
const max_read_ahead = 256 << 10
const shutdown_poll_interval = 500ms

pub const options: listener.Options = listener.Options {
  read_timeout: 60s,
  shutdown_timeout: 4s,
  files_per_connection: 0,
  memory_per_connection: 8 << 20,  // The largest screen takes 1.6 MB, and a member may hold a few.
  limits: tasks.Limits { cpu: :per_slice(10s), memory: 64 << 20 },
}

pub fn handle_connection(edit connection: Connection) {
  reason: Goodbye = serve(edit connection) catch e {
    match e {
      BadFrame(_) => :bad_frame
      JoinError(:no_such_session) => :no_such_session
      JoinError(:session_full) => :session_full
      listener.EndReason(ended) => fail ended
    }
  }

  connection.send(notices.goodbye(reason))
}

fn serve(edit connection: Connection) -> Goodbye {
  // Each batch of frames is made from a new look at the session, and is sent once, as it is.
  claim before Participant.take_frames(_, latest) {
    last Seat.look returned seen
      and identical(seen, latest)
      and Seat.look.calls.size == Participant.take_frames.calls.size + 1
      and Connection.send_while_reading.calls.size == Participant.take_frames.calls.size
  }

  claim before Connection.send_while_reading(_, bytes, _) {
    last Participant.take_frames returned frames
      and frames == bytes
      and Participant.take_frames.calls.size == Connection.send_while_reading.calls.size + 1
  }

  var member = participant.admit(read_first_request(edit connection))
  connection.send(notices.welcome(member.seat.member, member.seat.invitation))
  var deadline: MonotonicTime? = none
  loop {
    latest = member.seat.look()

    // A host may be blocked on writing output, and so not reading the keys that this sends.
    connection.send_while_reading(member.take_frames(latest), max_read_ahead)
    if latest.is_over() {
      if member.feed.has_sent(latest.snapshot) { return :host_left }
      deadline = deadline else Clock.monotonic() + last_screen_timeout
    }

    // Until then a member may only watch, with no time limit. TCP keepalive drops a dead one.
    timeout = deadline.map(time => time - Clock.monotonic()) else forever
    if timeout <= 0s { return :timed_out }
    wait_for_work(edit connection, member, timeout)
    handle_requests(edit connection, edit member)
  }
}

fn wait_for_work(edit connection: Connection, member: Participant, timeout: Duration) {
  connection.mark_idle()
  if listener.is_draining() { fail listener.EndReason.draining }
  changes = member.seat.changes()
  if member.held_keys is none {
    _ = connection.wait_for_more_input_or(changes, timeout, () => member.seat.has_news())
  } else {
    // This stops reading, which slows the typist to the host's pace. SIGTERM doesn't end it.
    _ = connection.wait_for(changes, shutdown_poll_interval, () => member.seat.has_news())
  }
}

fn handle_requests(edit connection: Connection, edit member: Participant) {
  member.retry_held_keys()
  handle_buffered(edit connection, edit member) catch BadFrame(bad) {
    member.publish()  // The output before it would have been shown if it had arrived by itself.
    fail bad
  }

  member.publish()
}

fn handle_buffered(edit connection: Connection, edit member: Participant) {
  while member.held_keys is none and take_request(edit connection) is some(request) {
    member.handle(request)
  }
}

fn read_first_request(edit connection: Connection) -> Request {
  connection.mark_idle()
  loop {
    if take_request(edit connection) is some(request) { return request }
    connection.fill_buffer()
  }
}

// Returns the next request, if all of it has arrived.
fn take_request(edit connection: Connection) -> Request? {
  (request, size) = try requests.parse(connection.buffered())
  connection.skip(size)
  request
}

// The listener calls this whenever a connection ends, unless handle_connection returned normally.
pub fn send_goodbye(socket: net.Conn, reason: listener.EndReason) {
  goodbye: Goodbye = match reason {
    :full => :server_full
    :idle => :timed_out
    :draining => :shutting_down
    :too_long => :bad_frame
    :stopped(_) | :closed | :aborted => return
  }

  _ = Net.write(socket, notices.goodbye(goodbye))
}
