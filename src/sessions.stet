// The table of sessions, which all connections share. A Seat is the only way to reach a session.
part sessions/seats, sessions/invitations, sessions/tokens, sessions/away, proofs/sessions

import codec
import sha256
import shared_state { Queue, SharedState, Table, Tx, Visitor }
import tasks
import ./memory { NoMemory, work_and_pause }
import ./progress { Progress }
import ./screen { Screen }
import ./session { JoinError, MemberId, Name, Session }

pub const secret_size = 32  // The size of an invitation, and of a token.
const session_changed = tasks.Notify.new()

// A session's key, which no client is told. It's never used again.
type SessionId = Int

// The version counts changes, so that a connection can tell whether it has seen the latest.
data Entry { session: Session, version: Int = 0, tokens: Map<MemberId, TokenRecord> = Map() }

pub shared port Sessions = SharedState<State>

pub type State {
  entries: Table<SessionId, Entry> = Table(),
  invitations: Table<Text, Invitation> = Table(),
  unwanted: Queue<Text> = Queue(),  // The last kept invitation of each session that's gone.
  next_id: SessionId = 0,
}
  // Only these add a session or an invitation, and main claims that there's memory when they do.
  claim every method except [open, replace_invitation, visit_tables] {
    (every id: SessionId { not @entries.has(id) or (old @entries).has(id) })
      and every text: Text { not @invitations.has(text) or (old @invitations).has(text) }
  }

fn State.visit_tables(edit self, edit visitor: Visitor) {
  @entries.visit(edit visitor)
  @invitations.visit(edit visitor)
  @unwanted.visit(edit visitor)
}

pub fn new() -> SharedState<State> { shared_state.new(State {}, State.visit_tables) }

// Returns the host's seat, and the invitation.
pub fn open(host_name: Name, first_screen: Screen) -> (Seat, Text) fails NoMemory {
  claim fails == (memory.has_room_for returned false)

  // An invitation spells out 128 bits that were drawn for it, so it can't be guessed.
  claim if succeeds {
    any Random.bytes(_) returned drawn { drawn.size == 16 and codec.hex_decoded(result.1) == drawn }
  }

  claim if succeeds {
    any State.open(_, opened) returned made {
      made == result.0.id and opened.invitation == result.1
    }
  }

  if not memory.has_room_for(:session) { fail NoMemory {} }
  invitation = new_secret()
  opened = Session(invitation, host_name, first_screen)
  id = shared_state.change(Sessions, (state, _) => state.open(opened))
  (Seat { id, member: session.host }, invitation)
}

fn State.open(edit self, opened: Session) -> SessionId {
  require not @entries.has(@next_id), not @invitations.has(opened.invitation)
  claim @invites_to(opened.invitation, result) and not (old @entries).has(result)
  claim others_are_unchanged(self, old self, result)

  id = @next_id
  @next_id += 1
  @entries.put(id, Entry { session: opened })
  @invitations.put(opened.invitation, Invitation { id })
  id
}

fn new_secret() -> Text { codec.hex(Random.bytes(secret_size / 2)) }

pub fn join(invitation: Str, name: Name) -> Seat fails JoinError {
  // A seat is at the session whose invitation was given, and is the one that it let in.
  claim if succeeds {
    last State.join(invitation: invitation) returned (joined, newcomer)
      and result.id == joined
      and result.member == newcomer
  }

  (id, member) = shared_state.change(Sessions, (state, tx) => state.join(edit tx, invitation, name))
  Seat { id, member }
}

fn State.join(edit self, edit tx: Tx, invitation: Str, name: Name) -> (SessionId, MemberId)
    fails JoinError {
  spec found = (old @invitations).get(invitation)?.id
  claim if found is some(id) and (old self).invites_to(invitation, id) {
    others_are_unchanged(self, old self, id)
      and (fails
        or (result.0 == id and (last Session.join returned newcomer and newcomer == result.1)))
  } else {
    fails :no_such_session and identical(self, old self)
  }

  id = @invitations.get(invitation)?.id else fail JoinError.no_such_session
  if @entries.get(id)?.session.invitation != invitation { fail JoinError.no_such_session }
  edit entry = @entries.at_to_edit(id)
  entry.announce_change(edit tx, id)
  (id, entry.session.join(name))
}

fn State.leave(edit self, edit tx: Tx, id: SessionId, member: MemberId) {
  claim @entries.get(id) is not some(left) or not left.session.has(member)
  claim others_are_unchanged(self, old self, id)

  edit entry = @entries.get_to_edit(id) else return
  entry.announce_change(edit tx, id)
  entry.session.leave(member)
  _ = entry.tokens.swap_remove(member)
  if entry.session.members.is_empty() { @close(edit tx, id) }
}

// The session's kept invitations may be too many to forget in one change, so that's done later.
fn State.close(edit self, edit tx: Tx, id: SessionId) {
  claim not @entries.has(id) and others_are_unchanged(self, old self, id)

  latest = @take_invitation(id, copy @entries.at(id).session.invitation)
  @entries.remove(id)
  if latest.previous is some(kept) {
    @unwanted.push_back(kept)
    tx.wake_all(invitations_unwanted)
  }
}

fn Entry.announce_change(edit self, edit tx: Tx, id: SessionId) {
  @version += 1
  tx.wake_all(session_changed.derive(id))
}

// Every other session is as it was, and so are its invitations.
spec fn others_are_unchanged(now: State, before: State, id: SessionId) -> Bool {
  (every other: SessionId {
    other == id or identical(now.entries.get(other), before.entries.get(other))
  })
    and every text: Text {
      was = before.invitations.get(text)
      is_now = now.invitations.get(text)
      identical(is_now, was) or ((was?.id else id) == id and (is_now?.id else id) == id)
    }
}
