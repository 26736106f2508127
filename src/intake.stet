// Takes whole frames from a connection's input, and has them carried out in order.
part proofs/intake

import server/listener { Connection }
import ./participant { Participant }
import ./requests { BadFrame, Request }
import ./terminal { Terminal, after_output, resized }
import ./wire { Frame, after_number, first_number, frames_in, has_frame, is_whole }

pub fn read_first_request(edit connection: Connection) -> Request {
  connection.mark_idle()
  loop {
    if take_request(edit connection) is some(request) { return request }
    connection.fill_buffer()
  }
}

pub fn handle_requests(edit connection: Connection, edit member: Participant) {
  claim if succeeds { has_followed(member, old member, connection, old connection) }

  // No whole frame is left waiting for more input, other than behind blocked keys or a `q`.
  claim if succeeds {
    member.blocked_keys is not none or member.is_quitting or not has_frame(connection.buffered())
  }

  // Whatever was drawn is shown, even if a bad frame follows it.
  claim if succeeds or fails BadFrame(_) { not member.has_unpublished_output }

  member.retry_blocked_keys()
  handle_buffered(edit connection, edit member) catch BadFrame(bad) {
    member.publish()  // The output before it would have been shown if it had arrived by itself.
    fail bad
  }

  member.publish()
}

fn handle_buffered(edit connection: Connection, edit member: Participant) {
  claim if succeeds { has_followed(member, old member, connection, old connection) }
  claim if succeeds {
    member.blocked_keys is not none or member.is_quitting or not has_frame(connection.buffered())
  }

  // Each request is carried out once, in its turn.
  claim before Participant.handle(_, request) {
    last take_request returned some(next)
      and next == request
      and take_request.calls.size == Participant.handle.calls.size + 1
  }

  while member.blocked_keys is none and not member.is_quitting {
    invariant has_followed(member, old member, connection, old connection)

    spec taken = connection.consumed[(old connection).consumed.size..]
    spec input = connection.buffered()
    request = take_request(edit connection) else return
    spec bytes = input[..input.size - connection.buffered().size]
    proof wire.frames_join(taken, bytes)
    member.handle(request)
  }
}

// Returns the next request, if all of it has arrived.
pub fn take_request(edit connection: Connection) -> Request? {
  spec input = old connection.buffered()
  claim if succeeds { (result is not none) == has_frame(input) }
  claim if fails { requests.parse(input: input) failed _ }
  claim if succeeds and result is none { identical(connection, old connection) }
  claim if succeeds and result is some(request) {
    bytes = input[..input.size - connection.buffered().size]
    connection.consumed == old connection.consumed + bytes
      and bytes + connection.buffered() == input
      and is_whole(bytes)
      and frames_in(bytes) is [frame]
      and requests.means(frame, request)
  }

  (request, size) = try requests.parse(connection.buffered())
  proof wire.frame_stands_alone(connection.buffered())
  connection.skip(size)
  request
}

// Whole frames have been taken from the input, and the terminal is as they leave it.
spec fn has_followed(
  member: Participant,
  earlier: Participant,
  now: Connection,
  before: Connection,
) -> Bool {
  if not before.consumed.is_prefix_of(now.consumed) { return false }
  taken = now.consumed[before.consumed.size..]
  is_whole(taken)
    and taken + now.buffered() == before.buffered()
    and (earlier.terminal is not some(start)
      or member.terminal == after_frames(start, frames_in(taken)))
}

spec fn after_frames(start: Terminal, frames: [Frame]) -> Terminal {
  Frame { letter, body } = frames.last() else return start
  before = after_frames(start, frames[..frames.size - 1])
  if letter == 'o' { return after_output(before, body) }
  (width, height) = (first_number(body), first_number(after_number(body)))
  if letter == 's' and 2 <= width <= 500 and 1 <= height <= 200 {
    resized(before, width, height)
  } else {
    before
  }
}
