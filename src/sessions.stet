// The table of sessions, which all connections share. A Seat is the only way to reach a session.
import codec
import shared_state { SharedState, Table, Visitor }
import ./session { JoinError, MemberId, Name, Session }

pub const invitation_size = 32

pub shared port Sessions = SharedState<State>
pub type State { by_invitation: Table<Text, Session> = Table() }

fn State.visit_tables(edit self, edit visitor: Visitor) { @by_invitation.visit(edit visitor) }

pub fn new() -> SharedState<State> { shared_state.new(State {}, State.visit_tables) }

// A connection's place in a session. However the connection ends, its member leaves.
pub unique type Seat { pub readonly invitation: Text, pub readonly member: MemberId }
  cleanup leave(invitation, member)

pub fn open(host_name: Name) -> Seat {
  invitation = codec.hex(Random.bytes(invitation_size / 2))
  shared_state.change(
    Sessions,
    (state, _) => state.by_invitation.put(invitation, Session(host_name)),
  )
  Seat { invitation, member: session.host }
}

pub fn join(invitation: Str, name: Name) -> Seat fails JoinError {
  member = shared_state.change(Sessions, (state, _) => {
    edit found = state.by_invitation.get_to_edit(invitation) else fail JoinError.no_such_session
    found.join(name)
  })

  Seat { invitation, member }
}

// A cleanup may run twice, so the session may be gone already.
fn leave(invitation: Str, member: MemberId) {
  shared_state.change(Sessions, (state, _) => {
    edit found = state.by_invitation.get_to_edit(invitation) else return
    found.leave(member)
    if found.members.is_empty() { state.by_invitation.remove(invitation) }
  })
}
