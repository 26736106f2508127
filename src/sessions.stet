// The table of sessions, which all connections share. A Seat is the only way to reach a session.
part sessions/invitations, proofs/sessions

import codec
import sha256
import shared_state { Queue, SharedState, Table, Tx, Visitor }
import tasks
import ./memory { NoMemory, work_and_pause }
import ./progress { Progress }
import ./screen { Screen }
import ./session { JoinError, MemberId, Name, Session }

pub const secret_size = 32  // The size of an invitation, and of a token.
const session_changed = tasks.Notify.new()

// A session's key, which no client is told. It's never used again.
type SessionId = Int

// The version counts changes, so that a connection can tell whether it has seen the latest.
data Entry { session: Session, version: Int = 0, tokens: Map<MemberId, TokenRecord> = Map() }

// What's kept for a member who has a token. It's outside the Session, which every member looks at.
// `connection` goes up at each resume, which shuts out every Seat that came before.
data TokenRecord {
  token: Text,
  connection: Int = 0,
  earliest_invitation: Int = 0,  // The number of the one that they last resumed with.
  progress: Frozen<Progress>,
}

pub type ResumeError = no_such_session | cannot_resume

// The Seat is no longer its member's, and can't see or change anything.
pub data Replaced {}

pub shared port Sessions = SharedState<State>

pub type State {
  entries: Table<SessionId, Entry> = Table(),
  invitations: Table<Text, Invitation> = Table(),
  unwanted: Queue<Text> = Queue(),  // The last kept invitation of each session that's gone.
  next_id: SessionId = 0,
}
  // Only these add a session or an invitation, and main claims that there's memory when they do.
  claim every method except [open, replace_invitation, visit_tables] {
    (every id: SessionId { not @entries.has(id) or (old @entries).has(id) })
      and every text: Text { not @invitations.has(text) or (old @invitations).has(text) }
  }

fn State.visit_tables(edit self, edit visitor: Visitor) {
  @entries.visit(edit visitor)
  @invitations.visit(edit visitor)
  @unwanted.visit(edit visitor)
}

pub fn new() -> SharedState<State> { shared_state.new(State {}, State.visit_tables) }

// A connection's place in a session. However the connection ends, its member leaves, or is away if
// they have a token.
pub unique type Seat {
  id: SessionId,
  pub readonly member: MemberId,
  pub readonly token: Text? = none,
  connection: Int = 0,
  seen_version: Int? = none,
} cleanup disconnect(id, member, connection)

// Returns the host's seat, and the invitation.
pub fn open(host_name: Name, first_screen: Screen) -> (Seat, Text) fails NoMemory {
  claim fails == (memory.has_room_for returned false)

  // An invitation spells out 128 bits that were drawn for it, so it can't be guessed.
  claim if succeeds {
    any Random.bytes(_) returned drawn { drawn.size == 16 and codec.hex_decoded(result.1) == drawn }
  }

  claim if succeeds {
    any State.open(_, opened) returned made {
      made == result.0.id and opened.invitation == result.1
    }
  }

  if not memory.has_room_for(:session) { fail NoMemory {} }
  invitation = new_secret()
  opened = Session(invitation, host_name, first_screen)
  id = shared_state.change(Sessions, (state, _) => state.open(opened))
  (Seat { id, member: session.host }, invitation)
}

fn State.open(edit self, opened: Session) -> SessionId {
  require not @entries.has(@next_id), not @invitations.has(opened.invitation)
  claim @invites_to(opened.invitation, result) and not (old @entries).has(result)
  claim others_are_unchanged(self, old self, result)

  id = @next_id
  @next_id += 1
  @entries.put(id, Entry { session: opened })
  @invitations.put(opened.invitation, Invitation { id })
  id
}

fn new_secret() -> Text { codec.hex(Random.bytes(secret_size / 2)) }

pub fn join(invitation: Str, name: Name) -> Seat fails JoinError {
  // A seat is at the session whose invitation was given, and is the one that it let in.
  claim if succeeds {
    last State.join(invitation: invitation) returned (joined, newcomer)
      and result.id == joined
      and result.member == newcomer
  }

  (id, member) = shared_state.change(Sessions, (state, tx) => state.join(edit tx, invitation, name))
  Seat { id, member }
}

fn State.join(edit self, edit tx: Tx, invitation: Str, name: Name) -> (SessionId, MemberId)
    fails JoinError {
  spec found = (old @invitations).get(invitation)?.id
  claim if found is some(id) and (old self).invites_to(invitation, id) {
    others_are_unchanged(self, old self, id)
      and (fails
        or (result.0 == id and (last Session.join returned newcomer and newcomer == result.1)))
  } else {
    fails :no_such_session and identical(self, old self)
  }

  id = @invitations.get(invitation)?.id else fail JoinError.no_such_session
  if @entries.get(id)?.session.invitation != invitation { fail JoinError.no_such_session }
  edit entry = @entries.at_to_edit(id)
  entry.announce_change(edit tx, id)
  (id, entry.session.join(name))
}

// Takes over the seat that has this token, from whichever connection had it.
pub fn resume(invitation: [u8], token: [u8], number: Int) -> (Seat, Progress) fails ResumeError {
  // The seat is the one that the token opened, at the session whose invitation was given.
  claim before State.resume(_, _, opened, given, from) {
    opened.bytes == invitation and given == token and from == number
  }

  claim if succeeds {
    last State.resume returned (resumed, owner, kept)
      and result.0.id == resumed
      and result.0.member == owner
      and result.0.connection == kept.connection
      and identical(result.1, kept.progress.value)
  }

  text = invitation.utf8() else fail ResumeError.no_such_session
  (id, member, record) =
    shared_state.change(Sessions, (state, tx) => state.resume(edit tx, text, token, number))
  seat = Seat { id, member, token: record.token, connection: record.connection }
  (seat, record.progress.value)
}

fn State.resume(
  edit self,
  edit tx: Tx,
  invitation: Str,
  token: [u8],
  number: Int,
) -> (SessionId, MemberId, TokenRecord) fails ResumeError {
  spec found = (old @invitations).get(invitation)
  claim if found is some(known) {
    others_are_unchanged(self, old self, known.id) and (fails or result.0 == known.id)
  } else {
    fails :no_such_session and identical(self, old self)
  }

  // Only a member's own token opens their seat, and they carry on from what was last saved.
  claim if succeeds {
    (id, owner, kept) = result
    (old @entries).get(id) is some(before)
      and not before.session.is_over()
      and before.tokens.get(owner) is some(saved)
      and saved.token.bytes == token
      and kept.token == saved.token
      and kept.progress.count == saved.progress.count
      and kept.progress.terminal == saved.progress.terminal
      and kept.progress.sent_keys == saved.progress.sent_keys
      and kept.progress.feed.starts_from(
        if saved.progress.feed.wants_repaints { number } else { 0 }
      )
      and kept.connection == saved.connection + 1
  }

  // The invitation has to be one that's good for them. They're told the latest, and can't go back
  // to one before that which they gave.
  claim if succeeds {
    (id, owner, kept) = result
    (old self).lets_resume(invitation, id, owner)
      and kept.progress.feed.invitation == (old @entries).at(id).session.invitation
      and kept.earliest_invitation == found?.number
  }

  claim before Progress.resume(_, from) { from == number }

  // It always does while the session lasts, if the invitation and the number are good for them.
  claim if found is some(known)
      and (old @entries).get(known.id) is some(before)
      and not before.session.is_over() {
    before.owner_of(token) is not some(owner)
      or not (old self).lets_resume(invitation, known.id, owner)
      or succeeds
      or Progress.resume returned false
  }

  // Whatever has become of their screens, a viewer who has none can get their seat back.
  claim if number == 0
      and found is some(known)
      and (old @entries).get(known.id) is some(before)
      and not before.session.is_over()
      and before.owner_of(token) is some(owner)
      and before.tokens[owner].progress.feed.wants_repaints
      and (old self).lets_resume(invitation, known.id, owner) {
    succeeds and result.2.progress.feed.has_no_screen()
  }

  // No other connection has the seat afterward, and the member isn't away.
  claim if succeeds {
    (id, owner, kept) = result
    not @entries.at(id).session.away_since.has(owner)
      and every other: Int { other == kept.connection or not @has_seat(id, owner, other) }
  }

  given = copy @invitations.get(invitation) else fail ResumeError.no_such_session
  id = given.id
  edit entry = @entries.get_to_edit(id) else fail ResumeError.no_such_session
  if entry.session.is_over() { fail ResumeError.no_such_session }
  member = entry.owner_of(token) else fail ResumeError.no_such_session
  var record = copy entry.tokens[member], progress = copy record.progress.value
  is_kept = given.kept_for.has(member) and given.number >= record.earliest_invitation
  if invitation != entry.session.invitation and not is_kept { fail ResumeError.no_such_session }
  if not progress.resume(number) { fail ResumeError.cannot_resume }
  progress.feed.greet_with(entry.session.invitation)
  record.earliest_invitation = given.number
  record.connection += 1
  record.progress = Frozen.of(progress)
  entry.tokens[member] = record
  entry.session.come_back(member)
  entry.announce_change(edit tx, id)
  (id, member, record)
}

fn Entry.owner_of(self, token: [u8]) -> MemberId? {
  claim if result is some(owner) {
    @tokens.get(owner) is some(saved) and saved.token.bytes == token
  } else {
    every _, saved in @tokens { saved.token.bytes != token }
  }

  for member, record in @tokens {
    if sha256.constant_time_eq(record.token, token) { return member }
  }

  none
}

// Draws the member's token, and saves their progress for the first time.
pub fn Seat.issue_token(edit self, progress: Progress) -> Text fails Replaced {
  require @token is none
  claim if succeeds {
    @token == result
      and any Random.bytes(_) returned drawn {
        drawn.size == 16 and codec.hex_decoded(result) == drawn
      }
  }

  token = new_secret()
  shared_state.change(Sessions, (state, _) => {
    claim others_are_unchanged(state, old state, @id)
    claim succeeds == (old state).has_seat(@id, @member, @connection)
    claim if succeeds {
      state.has_saved(self, progress) and state.entries.at(@id).tokens[@member].token == token
    }

    state.fail_if_replaced(self)
    state.entries.at_to_edit(@id).tokens[@member] = TokenRecord {
      token,
      progress: Frozen.of(progress),
    }
  })

  @token = token
  token
}

// The member leaves at once, even if they have a token.
pub fn Seat.leave(self) fails Replaced {
  shared_state.change(Sessions, (state, tx) => {
    claim succeeds == (old state).has_seat(@id, @member, @connection)

    state.fail_if_replaced(self)
    state.leave(edit tx, @id, @member)
  })
}

// Shows a member who has a token as away, and starts their hold, before the Seat is dropped.
pub fn Seat.go_away(self) {
  if @token is not none { disconnect(@id, @member, @connection) }
}

fn State.has_seat(self, id: SessionId, member: MemberId, connection: Int) -> Bool {
  // Once a member has resumed, only their latest connection has the seat.
  claim if @entries.get(id) is some(entry) and entry.session.has(member) {
    entry.tokens.get(member) is not some(record) or result == (connection == record.connection)
  } else {
    not result
  }

  entry = @entries.get(id) else return false
  entry.session.has(member) and connection == (entry.tokens.get(member)?.connection else 0)
}

fn State.fail_if_replaced(self, seat: Seat) fails Replaced {
  if not @has_seat(seat.id, seat.member, seat.connection) { fail Replaced {} }
}

fn disconnect(id: SessionId, member: MemberId, connection: Int) {
  now = Clock.monotonic()
  shared_state.change(
    Sessions,
    (state, tx) => state.disconnect(edit tx, id, member, connection, now),
  )
}

// The member may have left or resumed already, and the session may be gone.
fn State.disconnect(
  edit self,
  edit tx: Tx,
  id: SessionId,
  member: MemberId,
  connection: Int,
  now: MonotonicTime,
) {
  claim others_are_unchanged(self, old self, id)
  claim if not (old self).has_seat(id, member, connection) {
    identical(self, old self)
  } else if (old @entries).at(id).tokens.has(member) {
    @has_seat(id, member, connection)
      and @entries.at(id).session.away_since.has(member)
      and identical(@entries.at(id).tokens, (old @entries).at(id).tokens)
  } else {
    @entries.get(id) is not some(left) or not left.session.has(member)
  }

  if not @has_seat(id, member, connection) { return }
  if not @entries.at(id).tokens.has(member) { return @leave(edit tx, id, member) }
  edit entry = @entries.at_to_edit(id)
  entry.announce_change(edit tx, id)
  entry.session.go_away(member, now)
}

// Has each member leave once they've been away for `hold`, until it's canceled.
pub fn remove_overdue_members(hold: Duration) {
  while work_and_pause(() => remove_those_overdue(hold)) {}
}

// Returns how long it is until another can be due. A member who drops later has all of `hold`.
fn remove_those_overdue(hold: Duration) -> Duration {
  now = Clock.monotonic()
  shared_state.change(Sessions, (state, tx) => {
    var first_drop = now
    ids = state.entries.keys_where((_, entry) => not entry.session.away_since.is_empty())
    for id in ids {
      for member, since in copy state.entries.at(id).session.away_since {
        if now - since >= hold {
          state.leave(edit tx, id, member)
        } else {
          first_drop = min(first_drop, since)
        }
      }
    }

    first_drop + hold - now
  })
}

fn State.leave(edit self, edit tx: Tx, id: SessionId, member: MemberId) {
  claim @entries.get(id) is not some(left) or not left.session.has(member)
  claim others_are_unchanged(self, old self, id)

  edit entry = @entries.get_to_edit(id) else return
  entry.announce_change(edit tx, id)
  entry.session.leave(member)
  _ = entry.tokens.swap_remove(member)
  if entry.session.members.is_empty() { @close(edit tx, id) }
}

// The session's kept invitations may be too many to forget in one change, so that's done later.
fn State.close(edit self, edit tx: Tx, id: SessionId) {
  claim not @entries.has(id) and others_are_unchanged(self, old self, id)

  latest = @take_invitation(id, copy @entries.at(id).session.invitation)
  @entries.remove(id)
  if latest.previous is some(kept) {
    @unwanted.push_back(kept)
    tx.wake_all(invitations_unwanted)
  }
}

fn Entry.announce_change(edit self, edit tx: Tx, id: SessionId) {
  @version += 1
  tx.wake_all(session_changed.derive(id))
}

// Changes the session, saves any progress with it, and wakes its members. If `f` fails, nothing
// changes.
pub fn Seat.change<E>(self, progress: Progress? = none, f: pure fn(edit Session) fails E)
    fails E | Replaced {
  shared_state.change(Sessions, (state, tx) => {
    claim others_are_unchanged(state, old state, @id)
    claim if not (old state).has_seat(@id, @member, @connection) {
      fails and identical(state, old state)
    }

    claim if succeeds and progress is some(made) { state.has_saved(self, made) }

    state.fail_if_replaced(self)
    edit entry = state.entries.at_to_edit(@id)
    f(edit entry.session)
    if progress is some(made) { entry.tokens[@member].progress = Frozen.of(made) }
    entry.announce_change(edit tx, @id)
  })
}

// Saves progress that changed nothing in the session, and so wakes nobody.
pub fn Seat.save(self, progress: Progress) fails Replaced {
  shared_state.change(Sessions, (state, _) => {
    claim others_are_unchanged(state, old state, @id)
    claim succeeds == (old state).has_seat(@id, @member, @connection)
    claim if succeeds { state.has_saved(self, progress) }

    state.fail_if_replaced(self)
    state.entries.at_to_edit(@id).tokens[@member].progress = Frozen.of(progress)
  })
}

// Returns what to wait on for `has_news` to become true.
pub fn Seat.changes(self) -> tasks.Notify { session_changed.derive(@id) }

// Returns whether the session has changed since the last `look`. A resume is a change.
pub fn Seat.has_news(self) -> Bool {
  shared_state.read(Sessions, state => {
    state.entries.get(@id) is not some(entry) or entry.version != @seen_version
  })
}

// Returns a copy of the session as it is now.
pub fn Seat.look(edit self) -> Session fails Replaced {
  (version, latest) = shared_state.read(Sessions, state => {
    claim succeeds == state.has_seat(@id, @member, @connection)

    state.fail_if_replaced(self)
    entry = state.entry_of(self)
    (entry.version, copy entry.session)
  })

  @seen_version = version
  latest
}

fn State.entry_of(self, seat: Seat) -> read Entry { @entries.at(seat.id) }

spec fn State.has_saved(self, seat: Seat, progress: Progress) -> Bool {
  @entries.get(seat.id) is some(entry)
    and entry.tokens.get(seat.member) is some(record)
    and identical(record.progress.value, progress)
}

// Every other session is as it was, and so are its invitations.
spec fn others_are_unchanged(now: State, before: State, id: SessionId) -> Bool {
  (every other: SessionId {
    other == id or identical(now.entries.get(other), before.entries.get(other))
  })
    and every text: Text {
      was = before.invitations.get(text)
      is_now = now.invitations.get(text)
      identical(is_now, was) or ((was?.id else id) == id and (is_now?.id else id) == id)
    }
}
