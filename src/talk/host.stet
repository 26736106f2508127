// The host's side of a connection. A host may not read until their own write is done, so they're
// read from even while a write to them is blocked. That only stops behind their own blocked keys,
// or behind `max_waiting_replies` answers.
part of talk

const max_waiting_replies = 10_000

// Returns once the host has quit. No news is added until the outbox is empty, which slows a typist
// to the host's pace.
fn keep_host_up(edit connection: Connection, edit member: Participant, edit outgoing: Outbox) {
  claim if succeeds { member.is_quitting }
  claim if fails BadFrame(_) {
    take_request failed _ or Participant.handle failed BadFrame(_)
  }

  _ = outgoing.send_some(connection)  // This is the greeting, with any keys that they missed.
  work_until_sent(edit connection, edit member, edit outgoing)
  loop {
    _ = add_news(edit member, edit outgoing)
    if member.is_quitting { return }
    _ = outgoing.send_some(connection)
    if outgoing.unsent.is_empty() {
      wait_for_work(edit connection, member, outgoing, forever)
      handle_requests(edit connection, edit member)
    } else {
      work_until_sent(edit connection, edit member, edit outgoing)
    }
  }
}

// Carries out the host's requests while the rest of the outbox is sent, unless they quit first.
fn work_until_sent(edit connection: Connection, edit member: Participant, edit outgoing: Outbox) {
  claim if succeeds { outgoing.unsent == [] or member.is_quitting }
  claim if fails BadFrame(_) {
    take_request failed _ or Participant.handle failed BadFrame(_)
  }

  var last_sent = Clock.monotonic()
  while not outgoing.unsent.is_empty() {
    handle_requests(edit connection, edit member)
    if member.is_quitting { return }

    // Only the host's reading makes room for either of these.
    if member.blocked_keys is not none or member.reply_count() >= max_waiting_replies {
      return outgoing.flush(edit connection)
    }

    if outgoing.send_some(connection) { last_sent = Clock.monotonic() }
    if outgoing.unsent.is_empty() { return }
    if Clock.monotonic() - last_sent >= options.write_timeout { fail listener.EndReason.aborted }
    wait_for_input_or_room(connection)
    buffer_input(edit connection, member)
  }
}

// SIGTERM doesn't end this wait, and nor does a little room, so it's a short one. It reads nothing.
fn wait_for_input_or_room(connection: Connection) {
  if listener.is_draining() { fail listener.EndReason.draining }
  socket = connection.socket
  ended = tasks.limit_waits(poll_interval, () => Net.wait_for_any([socket], [socket]))
  if ended is :canceled | :malformed { fail listener.EndReason.aborted }
}

// Adds any input that has arrived to the connection's buffer. `fill_buffer` would block if there
// were none, so this is a wait of no time instead. It also notices a close, or a frame that's been
// unfinished for too long.
fn buffer_input(edit connection: Connection, member: Participant) {
  _ = connection.wait_for_more_input_or(member.seat.changes(), 0s, () => false)
}
