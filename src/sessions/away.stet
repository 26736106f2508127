// The end of a connection. A member with a token is away until they resume or their hold is over.
part of sessions

// Shows a member who has a token as away, and starts their hold, before the Seat is dropped.
pub fn Seat.go_away(self) {
  if @token is not none { disconnect(@id, @member, @connection) }
}

fn disconnect(id: SessionId, member: MemberId, connection: Int) {
  now = Clock.monotonic()
  shared_state.change(
    Sessions,
    (state, tx) => state.disconnect(edit tx, id, member, connection, now),
  )
}

// The member may have left or resumed already, and the session may be gone.
fn State.disconnect(
  edit self,
  edit tx: Tx,
  id: SessionId,
  member: MemberId,
  connection: Int,
  now: MonotonicTime,
) {
  claim others_are_unchanged(self, old self, id)
  claim if not (old self).has_seat(id, member, connection) {
    identical(self, old self)
  } else if (old @entries).at(id).tokens.has(member) {
    @has_seat(id, member, connection)
      and @entries.at(id).session.away_since.has(member)
      and identical(@entries.at(id).tokens, (old @entries).at(id).tokens)
  } else {
    @entries.get(id) is not some(left) or not left.session.has(member)
  }

  if not @has_seat(id, member, connection) { return }
  if not @entries.at(id).tokens.has(member) { return @leave(edit tx, id, member) }
  edit entry = @entries.at_to_edit(id)
  entry.announce_change(edit tx, id)
  entry.session.go_away(member, now)
}

// Has each member leave once they've been away for `hold`, until it's canceled.
pub fn remove_overdue_members(hold: Duration) {
  while work_and_pause(() => remove_those_overdue(hold)) {}
}

// Returns how long it is until another can be due. A member who drops later has all of `hold`.
fn remove_those_overdue(hold: Duration) -> Duration {
  now = Clock.monotonic()
  shared_state.change(Sessions, (state, tx) => {
    var first_drop = now
    ids = state.entries.keys_where((_, entry) => not entry.session.away_since.is_empty())
    for id in ids {
      for member, since in copy state.entries.at(id).session.away_since {
        if now - since >= hold {
          state.leave(edit tx, id, member)
        } else {
          first_drop = min(first_drop, since)
        }
      }
    }

    first_drop + hold - now
  })
}
