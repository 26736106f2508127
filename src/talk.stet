// Handles one connection, from its first frame to its goodbye.
import net
import tasks
import server/listener { Connection }
import ./notices { Goodbye }
import ./requests { BadFrame, Request }
import ./session { JoinError }
import ./sessions { Seat }

pub const options: listener.Options = listener.Options {
  read_timeout: 60s,
  shutdown_timeout: 4s,
  files_per_connection: 0,
  limits: tasks.Limits { cpu: :per_slice(10s), memory: 64 << 20 },
}

pub fn handle_connection(edit connection: Connection) {
  reason: Goodbye = serve(edit connection) catch e {
    match e {
      BadFrame(_) => :bad_frame
      JoinError(:no_such_session) => :no_such_session
      JoinError(:session_full) => :session_full
      listener.EndReason(ended) => fail ended
    }
  }

  connection.send(notices.goodbye(reason))
}

fn serve(edit connection: Connection) -> Goodbye {
  seat = match read_request(edit connection) {
    :host(name) => sessions.open(name)
    :join(invitation, name) => sessions.join(invitation, name)
  }

  connection.idle_timeout = forever  // A member may only watch. TCP keepalive drops a dead one.
  connection.send(notices.welcome(seat.member, seat.invitation))
  _ = read_request(edit connection)
  :bad_frame
}

fn read_request(edit connection: Connection) -> Request {
  connection.mark_idle()
  loop {
    if requests.parse(connection.buffered()) is some((request, size)) {
      connection.skip(size)
      return request
    }

    connection.fill_buffer()
  }
}

// The listener calls this whenever a connection ends, unless handle_connection returned normally.
pub fn send_goodbye(socket: net.Conn, reason: listener.EndReason) {
  goodbye: Goodbye = match reason {
    :full => :server_full
    :idle => :timed_out
    :draining => :shutting_down
    :too_long => :bad_frame
    :stopped(_) | :closed | :aborted => return
  }

  _ = Net.write(socket, notices.goodbye(goodbye))
}
