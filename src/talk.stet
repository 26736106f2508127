// Handles one connection, from its first frame to its goodbye.
part talk/host, talk/viewer

import net
import tasks
import server/listener { Connection }
import ./intake { handle_requests, read_first_request, take_request }
import ./memory { NoMemory }
import ./notices { Goodbye }
import ./outbox { Outbox }
import ./participant { Participant }
import ./requests { BadFrame }
import ./session { JoinError, Session }
import ./sessions { Replaced, ResumeError, Seat }

const poll_interval = 500ms

pub const options: listener.Options = listener.Options {
  read_timeout: 60s,
  close_wait: 60s,
  shutdown_timeout: 4s,
  files_per_connection: 0,
  memory_per_connection: 8 << 20,  // The largest screen takes 1.6 MB, and a member may hold a few.
  limits: tasks.Limits { cpu: :per_slice(10s), memory: 64 << 20 },

  // Valid frames can look like HTTP, so it's left to `requests.parse` to turn a browser away.
  http: true,
}

// A client has as long to read its last frames as any others. Once the socket is closed, whatever
// the client sends resets the connection, and what was still on its way is lost.
claim options.close_wait >= options.write_timeout

pub fn handle_connection(edit connection: Connection) {
  // The member has gone before the last of this is sent, so the others needn't wait for that.
  var outgoing = Outbox()
  reason: Goodbye = serve(edit connection, edit outgoing) catch e {
    match e {
      BadFrame(_) => :bad_frame
      Replaced(_) => :replaced
      NoMemory(_) => :server_full
      ResumeError(:cannot_resume) => :cannot_resume
      ResumeError(:no_such_session) | JoinError(:no_such_session) => :no_such_session
      JoinError(:session_full) => :session_full
      listener.EndReason(:aborted) => fail listener.EndReason.aborted
      listener.EndReason(ended) => {
        outgoing.flush(edit connection)
        connection.mark_idle()
        fail ended
      }
    }
  }

  outgoing.add(notices.goodbye(reason))
  outgoing.flush(edit connection)
}

fn serve(edit connection: Connection, edit outgoing: Outbox) -> Goodbye {
  // Only these find a frame bad, and their claims say when.
  claim if fails BadFrame(_) {
    take_request failed _
      or participant.admit failed BadFrame(_)
      or Participant.handle failed BadFrame(_)
  }

  first = read_first_request(edit connection)
  var member = participant.admit(first)
  outgoing.add(member.greeting(first))
  goodbye = keep_up(edit connection, edit member, edit outgoing) catch BadFrame(bad) {
    member.seat.leave()
    fail bad
  }

  if goodbye is :left { member.seat.leave() }
  goodbye
}

fn keep_up(
  edit connection: Connection,
  edit member: Participant,
  edit outgoing: Outbox,
) -> Goodbye {
  // Each batch of frames goes through the outbox.
  claim never uses Participant.take_frames except [add_news]
  claim never uses Outbox.add except [add_news]
  claim never uses Connection.send_while_reading except [Outbox.flush]

  claim if fails BadFrame(_) {
    take_request failed _ or Participant.handle failed BadFrame(_)
  }

  if not member.is_host() {
    return keep_viewer_up(edit connection, edit member, edit outgoing)
  }

  keep_host_up(edit connection, edit member, edit outgoing) catch e {
    // A host who is behind hasn't been given the latest news. As after a `q`, they still get it.
    if not outgoing.unsent.is_empty() and e is BadFrame(_) | listener.EndReason(:closed) {
      _ = add_news(edit member, edit outgoing)
    }

    fail e
  }

  :left
}

// Adds all that the member has yet to be sent, and returns the session as they're told it.
fn add_news(edit member: Participant, edit outgoing: Outbox) -> Session {
  // Each batch of frames is made from a new look at the session, and is added once, as it is.
  claim before Participant.take_frames(_, latest) {
    last Seat.look returned seen and identical(seen, latest)
  }

  claim Participant.take_frames.calls.size <= 1
  claim if succeeds {
    last Participant.take_frames returned frames and outgoing.unsent == old outgoing.unsent + frames
  }

  latest = member.seat.look()
  outgoing.add(member.take_frames(latest))
  latest
}

fn wait_for_work(
  edit connection: Connection,
  member: Participant,
  outgoing: Outbox,
  timeout: Duration,
) {
  proved require outgoing.unsent == []  // Nothing would send it during this wait.

  connection.mark_idle()
  if listener.is_draining() { fail listener.EndReason.draining }
  changes = member.seat.changes()
  if member.blocked_keys is none {
    _ = connection.wait_for_more_input_or(changes, timeout, () => member.seat.has_news())
  } else {
    // This stops reading, which slows the typist to the host's pace. SIGTERM doesn't end it.
    ended = connection.wait_for(changes, poll_interval, () => member.seat.has_news())

    // What they sent before closing is still carried out, since it may end with a `q`.
    if ended is :peer_closed { member.seat.go_away() }
  }
}

// The listener calls this whenever a connection ends, unless handle_connection returned normally.
pub fn send_goodbye(socket: net.Conn, reason: listener.EndReason) {
  goodbye: Goodbye = match reason {
    :full => :server_full
    :idle => :timed_out
    :draining => :shutting_down
    :too_long => :bad_frame
    :stopped(_) | :closed | :aborted => return
  }

  _ = Net.write(socket, notices.goodbye(goodbye))
}
