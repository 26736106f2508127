// The table of sessions, which all connections share. A Seat is the only way to reach a session.
import codec
import shared_state { SharedState, Table, Visitor }
import tasks
import ./screen { Screen }
import ./session { JoinError, MemberId, Name, Session }

pub const invitation_size = 32
const session_changed = tasks.Notify.new()

// The version counts changes, so that a connection can tell whether it has seen the latest.
data Entry { session: Session, version: Int = 0 }

pub shared port Sessions = SharedState<State>
pub type State { entries: Table<Text, Entry> = Table() }

fn State.visit_tables(edit self, edit visitor: Visitor) { @entries.visit(edit visitor) }

pub fn new() -> SharedState<State> { shared_state.new(State {}, State.visit_tables) }

// A connection's place in a session. However the connection ends, its member leaves.
pub unique type Seat {
  pub readonly invitation: Text,
  pub readonly member: MemberId,
  seen_version: Int? = none,
} cleanup leave(invitation, member)

pub fn open(host_name: Name, first_screen: Screen) -> Seat {
  // An invitation spells out 128 bits that were drawn for it, so it can't be guessed.
  claim any Random.bytes(_) returned drawn {
    drawn.size == 16 and codec.hex_decoded(result.invitation) == drawn
  }

  invitation = codec.hex(Random.bytes(invitation_size / 2))
  entry = Entry { session: Session(host_name, first_screen) }
  shared_state.change(Sessions, (state, _) => state.entries.put(invitation, entry))
  Seat { invitation, member: session.host }
}

pub fn join(invitation: Str, name: Name) -> Seat fails JoinError {
  member = shared_state.change(Sessions, (state, tx) => {
    edit entry = state.entries.get_to_edit(invitation) else fail JoinError.no_such_session
    entry.announce_change(edit tx, invitation)
    entry.session.join(name)
  })

  Seat { invitation, member }
}

// A cleanup may run twice, so the session may be gone already.
fn leave(invitation: Str, member: MemberId) {
  shared_state.change(Sessions, (state, tx) => {
    edit entry = state.entries.get_to_edit(invitation) else return
    entry.announce_change(edit tx, invitation)
    entry.session.leave(member)
    if entry.session.members.is_empty() { state.entries.remove(invitation) }
  })
}

fn Entry.announce_change(edit self, edit tx: shared_state.Tx, invitation: Str) {
  @version += 1
  tx.wake_all(session_changed.derive_from_text(invitation))
}

// Changes the session and wakes its members. If `f` fails, nothing changes.
pub fn Seat.change<E>(self, f: pure fn(edit Session) fails E) fails E {
  shared_state.change(Sessions, (state, tx) => {
    edit entry = state.entries.at_to_edit(@invitation)
    f(edit entry.session)
    entry.announce_change(edit tx, @invitation)
  })
}

// Returns what to wait on for `has_news` to become true.
pub fn Seat.changes(self) -> tasks.Notify { session_changed.derive_from_text(@invitation) }

// Returns whether the session has changed since the last `look`.
pub fn Seat.has_news(self) -> Bool {
  shared_state.read(Sessions, state => state.entries.at(@invitation).version) != @seen_version
}

// Returns a copy of the session as it is now.
pub fn Seat.look(edit self) -> Session {
  entry: Entry = shared_state.read(Sessions, state => copy state.entries.at(@invitation))
  @seen_version = entry.version
  entry.session
}
