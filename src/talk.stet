// Handles one connection, from its first frame to its goodbye.
import net
import tasks
import server/listener { Connection }
import ./notices { Goodbye }
import ./participant { Participant }
import ./requests { BadFrame, Request }
import ./session { JoinError }
import ./sessions { NoMemory, Replaced, ResumeError, Seat }
import ./terminal { Terminal, after_output, resized }
import ./wire { Frame, after_number, first_number, frames_in, has_frame, is_whole }

// How long a viewer has, once the host has left, to confirm a repaint and so get the last screen.
const last_screen_timeout = 30s
const max_read_ahead = 256 << 10
const shutdown_poll_interval = 500ms

pub const options: listener.Options = listener.Options {
  read_timeout: 60s,
  close_wait: 60s,
  shutdown_timeout: 4s,
  files_per_connection: 0,
  memory_per_connection: 8 << 20,  // The largest screen takes 1.6 MB, and a member may hold a few.
  limits: tasks.Limits { cpu: :per_slice(10s), memory: 64 << 20 },

  // Valid frames can look like HTTP, so it's left to `requests.parse` to turn a browser away.
  http: true,
}

// A client has as long to read its last frames as any others. Once the socket is closed, whatever
// the client sends resets the connection, and what was still on its way is lost.
claim options.close_wait >= options.write_timeout

pub fn handle_connection(edit connection: Connection) {
  reason: Goodbye = serve(edit connection) catch e {
    match e {
      BadFrame(_) => :bad_frame
      Replaced(_) => :replaced
      NoMemory(_) => :server_full
      ResumeError(:cannot_resume) => :cannot_resume
      ResumeError(:no_such_session) | JoinError(:no_such_session) => :no_such_session
      JoinError(:session_full) => :session_full
      listener.EndReason(ended) => fail ended
    }
  }

  connection.send(notices.goodbye(reason))
}

fn serve(edit connection: Connection) -> Goodbye {
  // Only these find a frame bad, and their claims say when.
  claim if fails BadFrame(_) {
    take_request failed _
      or participant.admit failed BadFrame(_)
      or Participant.handle failed BadFrame(_)
  }

  first = read_first_request(edit connection)
  var member = participant.admit(first)
  connection.send_while_reading(member.greeting(first), max_read_ahead)
  keep_up(edit connection, edit member) catch BadFrame(bad) {
    member.seat.leave()
    fail bad
  }
}

fn keep_up(edit connection: Connection, edit member: Participant) -> Goodbye {
  // Each batch of frames is made from a new look at the session, and is sent once, as it is.
  claim before Participant.take_frames(_, latest) {
    last Seat.look returned seen
      and identical(seen, latest)
      and Seat.look.calls.size == Participant.take_frames.calls.size + 1
      and Connection.send_while_reading.calls.size == Participant.take_frames.calls.size
  }

  claim before Connection.send_while_reading(_, bytes, _) {
    last Participant.take_frames returned frames
      and frames == bytes
      and Participant.take_frames.calls.size == Connection.send_while_reading.calls.size + 1
  }

  claim if fails BadFrame(_) {
    take_request failed _ or Participant.handle failed BadFrame(_)
  }

  var deadline: MonotonicTime? = none
  loop {
    latest = member.seat.look()
    batch = member.take_frames(latest)
    if member.is_quitting { member.seat.leave() }  // The others needn't wait for this last write.

    // A host may be blocked on writing output, and so not reading the keys that this sends.
    connection.send_while_reading(batch, max_read_ahead)
    if member.is_quitting { return :left }
    if latest.is_over() {
      if member.feed.has_sent(latest.snapshot) { return :host_left }
      deadline = deadline else Clock.monotonic() + last_screen_timeout
    }

    // Until then a member may only watch, with no time limit. TCP keepalive drops a dead one.
    timeout = deadline.map(time => time - Clock.monotonic()) else forever
    if timeout <= 0s { return :timed_out }
    wait_for_work(edit connection, member, timeout)
    handle_requests(edit connection, edit member)
  }
}

fn wait_for_work(edit connection: Connection, member: Participant, timeout: Duration) {
  connection.mark_idle()
  if listener.is_draining() { fail listener.EndReason.draining }
  changes = member.seat.changes()
  if member.held_keys is none {
    _ = connection.wait_for_more_input_or(changes, timeout, () => member.seat.has_news())
  } else {
    // This stops reading, which slows the typist to the host's pace. SIGTERM doesn't end it.
    ended = connection.wait_for(changes, shutdown_poll_interval, () => member.seat.has_news())

    // What they sent before closing is still carried out, since it may end with a `q`.
    if ended is :peer_closed { member.seat.go_away() }
  }
}

fn handle_requests(edit connection: Connection, edit member: Participant) {
  claim if succeeds { has_followed(member, old member, connection, old connection) }

  // No whole frame is left waiting for more input, other than behind held keys or a `q`.
  claim if succeeds {
    member.held_keys is not none or member.is_quitting or not has_frame(connection.buffered())
  }

  // Whatever was drawn is shown, even if a bad frame follows it.
  claim if succeeds or fails BadFrame(_) { not member.has_unpublished_output }

  member.retry_held_keys()
  handle_buffered(edit connection, edit member) catch BadFrame(bad) {
    member.publish()  // The output before it would have been shown if it had arrived by itself.
    fail bad
  }

  member.publish()
}

fn handle_buffered(edit connection: Connection, edit member: Participant) {
  claim if succeeds { has_followed(member, old member, connection, old connection) }
  claim if succeeds {
    member.held_keys is not none or member.is_quitting or not has_frame(connection.buffered())
  }

  // Each request is carried out once, in its turn.
  claim before Participant.handle(_, request) {
    last take_request returned some(next)
      and next == request
      and take_request.calls.size == Participant.handle.calls.size + 1
  }

  while member.held_keys is none and not member.is_quitting {
    invariant has_followed(member, old member, connection, old connection)

    spec taken = connection.consumed[(old connection).consumed.size..]
    spec input = connection.buffered()
    request = take_request(edit connection) else return
    spec bytes = input[..input.size - connection.buffered().size]
    proof wire.frames_join(taken, bytes)
    member.handle(request)
  }
}

// Whole frames have been taken from the input, and the terminal is as they leave it.
spec fn has_followed(
  member: Participant,
  earlier: Participant,
  now: Connection,
  before: Connection,
) -> Bool {
  if not before.consumed.is_prefix_of(now.consumed) { return false }
  taken = now.consumed[before.consumed.size..]
  is_whole(taken)
    and taken + now.buffered() == before.buffered()
    and (earlier.terminal is not some(start)
      or member.terminal == after_frames(start, frames_in(taken)))
}

spec fn after_frames(start: Terminal, frames: [Frame]) -> Terminal {
  Frame { letter, body } = frames.last() else return start
  before = after_frames(start, frames[..frames.size - 1])
  if letter == 'o' { return after_output(before, body) }
  (width, height) = (first_number(body), first_number(after_number(body)))
  if letter == 's' and 2 <= width <= 500 and 1 <= height <= 200 {
    resized(before, width, height)
  } else {
    before
  }
}

// Wherever the host cuts its output into two frames, they do what one would.
pub proof fn framing_is_ignored(
  start: Terminal,
  earlier: [Frame],
  first: [u8],
  second: [u8],
  later: [Frame],
) {
  spec cut = earlier + [Frame { letter: 'o', body: first }, Frame { letter: 'o', body: second }]
  spec whole = earlier + [Frame { letter: 'o', body: first + second }]
  claim after_frames(start, cut + later) == after_frames(start, whole + later)

  if later.size > 0 {
    framing_is_ignored(start, earlier, first, second, later[..later.size - 1])
  } else {
    // Two frames are two writes to the terminal.
    terminal.split_is_ignored(after_frames(start, earlier), first, second)
  }
}

fn read_first_request(edit connection: Connection) -> Request {
  connection.mark_idle()
  loop {
    if take_request(edit connection) is some(request) { return request }
    connection.fill_buffer()
  }
}

// Returns the next request, if all of it has arrived.
fn take_request(edit connection: Connection) -> Request? {
  spec input = old connection.buffered()
  claim if succeeds { (result is not none) == has_frame(input) }
  claim if fails { requests.parse(input: input) failed _ }
  claim if succeeds and result is none { identical(connection, old connection) }
  claim if succeeds and result is some(request) {
    bytes = input[..input.size - connection.buffered().size]
    connection.consumed == old connection.consumed + bytes
      and bytes + connection.buffered() == input
      and is_whole(bytes)
      and frames_in(bytes) is [frame]
      and requests.means(frame, request)
  }

  (request, size) = try requests.parse(connection.buffered())
  proof wire.frame_stands_alone(connection.buffered())
  connection.skip(size)
  request
}

// The listener calls this whenever a connection ends, unless handle_connection returned normally.
pub fn send_goodbye(socket: net.Conn, reason: listener.EndReason) {
  goodbye: Goodbye = match reason {
    :full => :server_full
    :idle => :timed_out
    :draining => :shutting_down
    :too_long => :bad_frame
    :stopped(_) | :closed | :aborted => return
  }

  _ = Net.write(socket, notices.goodbye(goodbye))
}
