// Handles one connection, from its first frame to its goodbye.
import net
import tasks
import server/listener { Connection }
import ./intake { handle_requests, read_first_request, take_request }
import ./memory { NoMemory }
import ./notices { Goodbye }
import ./outbox { Outbox }
import ./participant { Participant }
import ./requests { BadFrame }
import ./session { JoinError, Session }
import ./sessions { Replaced, ResumeError, Seat }

// How long a viewer has, once the host has left, to confirm a repaint and so get the last screen.
const last_screen_timeout = 30s
const poll_interval = 500ms

// A host who has this many answers waiting has to read some before more of their frames are read.
const max_waiting_replies = 10_000

pub const options: listener.Options = listener.Options {
  read_timeout: 60s,
  close_wait: 60s,
  shutdown_timeout: 4s,
  files_per_connection: 0,
  memory_per_connection: 8 << 20,  // The largest screen takes 1.6 MB, and a member may hold a few.
  limits: tasks.Limits { cpu: :per_slice(10s), memory: 64 << 20 },

  // Valid frames can look like HTTP, so it's left to `requests.parse` to turn a browser away.
  http: true,
}

// A client has as long to read its last frames as any others. Once the socket is closed, whatever
// the client sends resets the connection, and what was still on its way is lost.
claim options.close_wait >= options.write_timeout

pub fn handle_connection(edit connection: Connection) {
  // The member has gone before the last of this is sent, so the others needn't wait for that.
  var outgoing = Outbox()
  reason: Goodbye = serve(edit connection, edit outgoing) catch e {
    match e {
      BadFrame(_) => :bad_frame
      Replaced(_) => :replaced
      NoMemory(_) => :server_full
      ResumeError(:cannot_resume) => :cannot_resume
      ResumeError(:no_such_session) | JoinError(:no_such_session) => :no_such_session
      JoinError(:session_full) => :session_full
      listener.EndReason(:aborted) => fail listener.EndReason.aborted
      listener.EndReason(ended) => {
        outgoing.flush(edit connection)
        connection.mark_idle()
        fail ended
      }
    }
  }

  outgoing.add(notices.goodbye(reason))
  outgoing.flush(edit connection)
}

fn serve(edit connection: Connection, edit outgoing: Outbox) -> Goodbye {
  // Only these find a frame bad, and their claims say when.
  claim if fails BadFrame(_) {
    take_request failed _
      or participant.admit failed BadFrame(_)
      or Participant.handle failed BadFrame(_)
  }

  first = read_first_request(edit connection)
  var member = participant.admit(first)
  outgoing.add(member.greeting(first))
  {
    _ = send(edit connection, edit member, edit outgoing)
    keep_up(edit connection, edit member, edit outgoing)
  } catch BadFrame(bad) {
    member.seat.leave()
    fail bad
  }
}

fn keep_up(
  edit connection: Connection,
  edit member: Participant,
  edit outgoing: Outbox,
) -> Goodbye {
  // Each batch of frames goes through the outbox, which is emptied before this waits for work.
  claim never uses Participant.take_frames except [add_news]
  claim never uses Outbox.add except [add_news]
  claim never uses Connection.send_while_reading except [Outbox.flush]
  claim before wait_for_work { last send returned false }

  claim if fails BadFrame(_) {
    take_request failed _ or Participant.handle failed BadFrame(_)
  }

  var deadline: MonotonicTime? = none
  loop {
    latest = add_news(edit member, edit outgoing)
    if member.is_quitting {
      member.seat.leave()
      return :left
    }

    has_worked = send(edit connection, edit member, edit outgoing)
    if has_worked { continue }
    if latest.is_over() {
      if member.feed.has_sent(latest.snapshot) { return :host_left }
      deadline = deadline else Clock.monotonic() + last_screen_timeout
    }

    // Until then a member may only watch, with no time limit. TCP keepalive drops a dead one.
    timeout = deadline.map(time => time - Clock.monotonic()) else forever
    if timeout <= 0s { return :timed_out }
    wait_for_work(edit connection, member, timeout)
    handle_requests(edit connection, edit member)
  }
}

// Adds all that the member has yet to be sent, and returns the session as they're told it.
fn add_news(edit member: Participant, edit outgoing: Outbox) -> Session {
  // Each batch of frames is made from a new look at the session, and is added once, as it is.
  claim before Participant.take_frames(_, latest) {
    last Seat.look returned seen and identical(seen, latest)
  }

  claim Participant.take_frames.calls.size <= 1
  claim if succeeds {
    last Participant.take_frames returned frames and outgoing.unsent == old outgoing.unsent + frames
  }

  latest = member.seat.look()
  outgoing.add(member.take_frames(latest))
  latest
}

// Sends all that's in the outbox, unless the member quits first. No more is added until then, which
// slows a typist to the host's pace. Returns whether requests may have been carried out meanwhile.
fn send(edit connection: Connection, edit member: Participant, edit outgoing: Outbox) -> Bool {
  claim if succeeds { outgoing.unsent == [] or (result and member.is_quitting) }
  claim if fails BadFrame(_) {
    take_request failed _ or Participant.handle failed BadFrame(_)
  }

  if not member.is_host() {
    outgoing.flush(edit connection)
  } else {
    _ = outgoing.send_some(connection)
  }

  if outgoing.unsent.is_empty() { return false }
  work_until_sent(edit connection, edit member, edit outgoing) catch e {
    // As after a `q`, the host still gets what they were due.
    if e is BadFrame(_) | listener.EndReason(:closed) { _ = add_news(edit member, edit outgoing) }
    fail e
  }

  true
}

// A host may not read until their own write is done, so their requests can't wait for ours.
fn work_until_sent(edit connection: Connection, edit member: Participant, edit outgoing: Outbox) {
  claim if succeeds { outgoing.unsent == [] or member.is_quitting }
  claim if fails BadFrame(_) {
    take_request failed _ or Participant.handle failed BadFrame(_)
  }

  var last_sent = Clock.monotonic()
  loop {
    handle_requests(edit connection, edit member)
    if member.is_quitting { return }

    // Only the host's reading makes room for either of these.
    if member.blocked_keys is not none or member.reply_count() >= max_waiting_replies {
      return outgoing.flush(edit connection)
    }

    if outgoing.send_some(connection) { last_sent = Clock.monotonic() }
    if outgoing.unsent.is_empty() { return }
    if Clock.monotonic() - last_sent >= options.write_timeout { fail listener.EndReason.aborted }
    wait_for_input_or_room(edit connection, member)
  }
}

// SIGTERM doesn't end this wait, and nor does a little room, so it's a short one.
fn wait_for_input_or_room(edit connection: Connection, member: Participant) {
  if listener.is_draining() { fail listener.EndReason.draining }
  socket = connection.socket
  ended = tasks.limit_waits(poll_interval, () => Net.wait_for_any([socket], [socket]))
  if ended is :canceled | :malformed { fail listener.EndReason.aborted }
  _ = connection.wait_for_more_input_or(member.seat.changes(), 0s, () => false)
}

fn wait_for_work(edit connection: Connection, member: Participant, timeout: Duration) {
  connection.mark_idle()
  if listener.is_draining() { fail listener.EndReason.draining }
  changes = member.seat.changes()
  if member.blocked_keys is none {
    _ = connection.wait_for_more_input_or(changes, timeout, () => member.seat.has_news())
  } else {
    // This stops reading, which slows the typist to the host's pace. SIGTERM doesn't end it.
    ended = connection.wait_for(changes, poll_interval, () => member.seat.has_news())

    // What they sent before closing is still carried out, since it may end with a `q`.
    if ended is :peer_closed { member.seat.go_away() }
  }
}

// The listener calls this whenever a connection ends, unless handle_connection returned normally.
pub fn send_goodbye(socket: net.Conn, reason: listener.EndReason) {
  goodbye: Goodbye = match reason {
    :full => :server_full
    :idle => :timed_out
    :draining => :shutting_down
    :too_long => :bad_frame
    :stopped(_) | :closed | :aborted => return
  }

  _ = Net.write(socket, notices.goodbye(goodbye))
}
