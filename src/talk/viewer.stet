// A viewer's side of a connection. Each batch of frames is sent in full before their next requests
// are carried out, so a viewer who isn't reading holds up only themselves.
part of talk

// How long a viewer has, once the host has left, to confirm a repaint and so get the last screen.
const last_screen_timeout = 30s

fn keep_viewer_up(
  edit connection: Connection,
  edit member: Participant,
  edit outgoing: Outbox,
) -> Goodbye {
  claim if fails BadFrame(_) {
    take_request failed _ or Participant.handle failed BadFrame(_)
  }

  outgoing.flush(edit connection)  // This is the greeting.
  var deadline: MonotonicTime? = none
  loop {
    latest = add_news(edit member, edit outgoing)
    if member.is_quitting { return :left }
    outgoing.flush(edit connection)
    if latest.is_over() {
      if member.feed.has_sent(latest.snapshot) { return :host_left }
      deadline = deadline else Clock.monotonic() + last_screen_timeout
    }

    // Until then a viewer may only watch, with no time limit. TCP keepalive drops a dead one.
    timeout = deadline.map(time => time - Clock.monotonic()) else forever
    if timeout <= 0s { return :timed_out }
    wait_for_work(edit connection, member, outgoing, timeout)
    handle_requests(edit connection, edit member)
  }
}
