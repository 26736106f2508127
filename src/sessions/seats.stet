// What a connection can do with its place in a session, until a resume takes that over.
part of sessions

// A connection's place in a session. However the connection ends, its member leaves, or is away if
// they have a token.
pub unique type Seat {
  id: SessionId,
  pub readonly member: MemberId,
  pub readonly token: Text? = none,
  connection: Int = 0,
  seen_version: Int? = none,
} cleanup disconnect(id, member, connection)

// The Seat is no longer its member's, and can't see or change anything.
pub data Replaced {}

fn State.has_seat(self, id: SessionId, member: MemberId, connection: Int) -> Bool {
  // Once a member has resumed, only their latest connection has the seat.
  claim if @entries.get(id) is some(entry) and entry.session.has(member) {
    entry.tokens.get(member) is not some(record) or result == (connection == record.connection)
  } else {
    not result
  }

  entry = @entries.get(id) else return false
  entry.session.has(member) and connection == (entry.tokens.get(member)?.connection else 0)
}

fn State.fail_if_replaced(self, seat: Seat) fails Replaced {
  if not @has_seat(seat.id, seat.member, seat.connection) { fail Replaced {} }
}

// Returns what to wait on for `has_news` to become true.
pub fn Seat.changes(self) -> tasks.Notify { session_changed.derive(@id) }

// Returns whether the session has changed since the last `look`. A resume is a change.
pub fn Seat.has_news(self) -> Bool {
  shared_state.read(Sessions, state => {
    state.entries.get(@id) is not some(entry) or entry.version != @seen_version
  })
}

// Returns a copy of the session as it is now.
pub fn Seat.look(edit self) -> Session fails Replaced {
  (version, latest) = shared_state.read(Sessions, state => {
    claim succeeds == state.has_seat(@id, @member, @connection)

    state.fail_if_replaced(self)
    entry = state.entry_of(self)
    (entry.version, copy entry.session)
  })

  @seen_version = version
  latest
}

fn State.entry_of(self, seat: Seat) -> read Entry { @entries.at(seat.id) }

// Changes the session, saves any progress with it, and wakes its members. If `f` fails, nothing
// changes.
pub fn Seat.change<E>(self, progress: Progress? = none, f: pure fn(edit Session) fails E)
    fails E | Replaced {
  shared_state.change(Sessions, (state, tx) => {
    claim others_are_unchanged(state, old state, @id)
    claim if not (old state).has_seat(@id, @member, @connection) {
      fails and identical(state, old state)
    }

    claim if succeeds and progress is some(made) { state.has_saved(self, made) }

    state.fail_if_replaced(self)
    edit entry = state.entries.at_to_edit(@id)
    f(edit entry.session)
    if progress is some(made) { entry.tokens[@member].progress = Frozen.of(made) }
    entry.announce_change(edit tx, @id)
  })
}

// The member leaves at once, even if they have a token.
pub fn Seat.leave(self) fails Replaced {
  shared_state.change(Sessions, (state, tx) => {
    claim succeeds == (old state).has_seat(@id, @member, @connection)

    state.fail_if_replaced(self)
    state.leave(edit tx, @id, @member)
  })
}
