// The table of sessions, which all connections share. A Seat is the only way to reach a session.
import codec
import sha256
import shared_state { SharedState, Table, Tx, Visitor }
import tasks
import ./progress { Progress }
import ./screen { Screen }
import ./session { JoinError, MemberId, Name, Session }

pub const secret_size = 32  // The size of an invitation, and of a token.
const retry_interval = 1s
const session_changed = tasks.Notify.new()

// The version counts changes, so that a connection can tell whether it has seen the latest.
data Entry { session: Session, version: Int = 0, holds: Map<MemberId, Hold> = Map() }

// What's kept for a member who has a token. It's outside the Session, which every member looks at.
// `connection` goes up at each resume, which shuts out every Seat that came before.
data Hold { token: Text, connection: Int = 0, progress: Frozen<Progress> }

pub type ResumeError = no_such_session | cannot_resume

// The Seat is no longer its member's, and can't see or change anything.
pub data Replaced {}

pub shared port Sessions = SharedState<State>
pub type State { entries: Table<Text, Entry> = Table() }

fn State.visit_tables(edit self, edit visitor: Visitor) { @entries.visit(edit visitor) }

pub fn new() -> SharedState<State> { shared_state.new(State {}, State.visit_tables) }

// A connection's place in a session. However the connection ends, its member leaves, or is away if
// they have a token.
pub unique type Seat {
  pub readonly invitation: Text,
  pub readonly member: MemberId,
  pub readonly token: Text? = none,
  connection: Int = 0,
  seen_version: Int? = none,
} cleanup disconnect(invitation, member, connection)

pub fn open(host_name: Name, first_screen: Screen) -> Seat {
  // An invitation spells out 128 bits that were drawn for it, so it can't be guessed.
  claim any Random.bytes(_) returned drawn {
    drawn.size == 16 and codec.hex_decoded(result.invitation) == drawn
  }

  invitation = new_secret()
  entry = Entry { session: Session(host_name, first_screen) }
  shared_state.change(Sessions, (state, _) => state.entries.put(invitation, entry))
  Seat { invitation, member: session.host }
}

fn new_secret() -> Text { codec.hex(Random.bytes(secret_size / 2)) }

pub fn join(invitation: Str, name: Name) -> Seat fails JoinError {
  // A seat is at the session whose invitation was given, and is the one that it let in.
  claim if succeeds {
    result.invitation == invitation and State.join(invitation: invitation) returned result.member
  }

  member = shared_state.change(Sessions, (state, tx) => state.join(edit tx, invitation, name))
  Seat { invitation, member }
}

fn State.join(edit self, edit tx: Tx, invitation: Str, name: Name) -> MemberId fails JoinError {
  claim if not (old @entries).has(invitation) { fails :no_such_session }
  claim if succeeds { Session.join returned result }
  claim others_are_unchanged(self, old self, invitation)

  edit entry = @entries.get_to_edit(invitation) else fail JoinError.no_such_session
  entry.announce_change(edit tx, invitation)
  entry.session.join(name)
}

// Takes over the seat that has this token, from whichever connection had it.
pub fn resume(invitation: [u8], token: [u8], number: Int) -> (Seat, Progress) fails ResumeError {
  // The seat is the one that the token opened, at the session whose invitation was given.
  claim before State.resume(_, _, opened, given, from) {
    opened.bytes == invitation and given == token and from == number
  }

  claim if succeeds {
    last State.resume(invitation: result.0.invitation) returned (owner, kept)
      and result.0.member == owner
      and result.0.connection == kept.connection
      and identical(result.1, kept.progress.value)
  }

  key = invitation.utf8() else fail ResumeError.no_such_session
  (member, hold) =
    shared_state.change(Sessions, (state, tx) => state.resume(edit tx, key, token, number))
  seat = Seat { invitation: key, member, token: hold.token, connection: hold.connection }
  (seat, hold.progress.value)
}

fn State.resume(
  edit self,
  edit tx: Tx,
  invitation: Str,
  token: [u8],
  number: Int,
) -> (MemberId, Hold) fails ResumeError {
  claim others_are_unchanged(self, old self, invitation)

  // Only a member's own token opens their seat, and they carry on from what was last saved.
  claim if succeeds {
    (owner, kept) = result
    (old @entries).get(invitation) is some(before)
      and not before.session.is_over()
      and before.holds.get(owner) is some(saved)
      and saved.token.bytes == token
      and kept.token == saved.token
      and kept.progress.count == saved.progress.count
      and kept.progress.terminal == saved.progress.terminal
      and kept.progress.sent_keys == saved.progress.sent_keys
      and kept.progress.feed.starts_from(
        if saved.progress.feed.wants_repaints { number } else { 0 }
      )
      and kept.connection == saved.connection + 1
  }

  claim before Progress.resume(_, from) { from == number }

  // It always does while the session lasts, if the number is one that they can go back to.
  claim if (old @entries).get(invitation) is some(before) and not before.session.is_over() {
    every _, saved in before.holds {
      if saved.token.bytes == token { succeeds or Progress.resume returned false }
    }
  }

  // No other connection has the seat afterward, and the member isn't away.
  claim if succeeds {
    (owner, kept) = result
    not @entries.at(invitation).session.away_since.has(owner) and every other: Int {
      other == kept.connection or not @is_seated(invitation, owner, other)
    }
  }

  edit entry = @entries.get_to_edit(invitation) else fail ResumeError.no_such_session
  if entry.session.is_over() { fail ResumeError.no_such_session }
  member = entry.owner_of(token) else fail ResumeError.no_such_session
  var hold = copy entry.holds[member], progress = copy hold.progress.value
  if not progress.resume(number) { fail ResumeError.cannot_resume }
  hold.connection += 1
  hold.progress = Frozen.of(progress)
  entry.holds[member] = hold
  entry.session.come_back(member)
  entry.announce_change(edit tx, invitation)
  (member, hold)
}

fn Entry.owner_of(self, token: [u8]) -> MemberId? {
  for member, hold in @holds {
    if sha256.constant_time_eq(hold.token, token) { return member }
  }

  none
}

// Draws the member's token, and saves their progress for the first time.
pub fn Seat.hold(edit self, progress: Progress) -> Text fails Replaced {
  require @token is none
  claim if succeeds {
    @token == result
      and any Random.bytes(_) returned drawn {
        drawn.size == 16 and codec.hex_decoded(result) == drawn
      }
  }

  token = new_secret()
  shared_state.change(Sessions, (state, _) => {
    claim others_are_unchanged(state, old state, @invitation)
    claim succeeds == (old state).seats(self)
    claim if succeeds {
      state.has_saved(self, progress)
        and state.entries.at(@invitation).holds[@member].token == token
    }

    state.check(self)
    state.entries.at_to_edit(@invitation).holds[@member] = Hold {
      token,
      progress: Frozen.of(progress),
    }
  })

  @token = token
  token
}

// The member leaves at once, even if they have a token.
pub fn Seat.leave(self) fails Replaced {
  shared_state.change(Sessions, (state, tx) => {
    claim succeeds == (old state).seats(self)

    state.check(self)
    state.leave(edit tx, @invitation, @member)
  })
}

// Shows a member who has a token as away, and starts their hold, before the Seat is dropped.
pub fn Seat.go_away(self) {
  if @token is not none { disconnect(@invitation, @member, @connection) }
}

fn State.is_seated(self, invitation: Str, member: MemberId, connection: Int) -> Bool {
  entry = @entries.get(invitation) else return false
  entry.session.has(member) and connection == (entry.holds.get(member)?.connection else 0)
}

fn State.seats(self, seat: Seat) -> Bool {
  // Once a member has resumed, only their latest connection has the seat.
  claim if @entries.get(seat.invitation) is some(entry) and entry.session.has(seat.member) {
    entry.holds.get(seat.member) is not some(hold) or result == (seat.connection == hold.connection)
  } else {
    not result
  }

  @is_seated(seat.invitation, seat.member, seat.connection)
}

fn State.check(self, seat: Seat) fails Replaced {
  if not @seats(seat) { fail Replaced {} }
}

fn disconnect(invitation: Str, member: MemberId, connection: Int) {
  now = Clock.monotonic()
  shared_state.change(
    Sessions,
    (state, tx) => state.disconnect(edit tx, invitation, member, connection, now),
  )
}

// The member may have left or resumed already, and the session may be gone.
fn State.disconnect(
  edit self,
  edit tx: Tx,
  invitation: Str,
  member: MemberId,
  connection: Int,
  now: MonotonicTime,
) {
  claim others_are_unchanged(self, old self, invitation)
  claim if not (old self).is_seated(invitation, member, connection) {
    identical(self, old self)
  } else if (old @entries).at(invitation).holds.has(member) {
    @is_seated(invitation, member, connection)
      and @entries.at(invitation).session.away_since.has(member)
      and identical(@entries.at(invitation).holds, (old @entries).at(invitation).holds)
  } else {
    @entries.get(invitation) is not some(left) or not left.session.has(member)
  }

  if not @is_seated(invitation, member, connection) { return }
  if not @entries.at(invitation).holds.has(member) { return @leave(edit tx, invitation, member) }
  edit entry = @entries.at_to_edit(invitation)
  entry.announce_change(edit tx, invitation)
  entry.session.go_away(member, now)
}

// Has each member leave once they've been away for `hold`, until it's canceled.
pub fn end_holds(hold: Duration) {
  loop {
    // A change panics when memory is nearly full, and here that would end the server.
    pause = tasks.isolated(() => end_due_holds(hold)) catch _ { retry_interval }
    if tasks.sleep(pause) is not :woke { return }
  }
}

// Returns how long it is until another can be due. A member who drops later has all of `hold`.
fn end_due_holds(hold: Duration) -> Duration {
  now = Clock.monotonic()
  shared_state.change(Sessions, (state, tx) => {
    var first_drop = now
    invitations = state.entries.keys_where((_, entry) => not entry.session.away_since.is_empty())
    for invitation in invitations {
      for member, since in copy state.entries.at(invitation).session.away_since {
        if now - since >= hold {
          state.leave(edit tx, invitation, member)
        } else {
          first_drop = min(first_drop, since)
        }
      }
    }

    first_drop + hold - now
  })
}

fn State.leave(edit self, edit tx: Tx, invitation: Str, member: MemberId) {
  claim @entries.get(invitation) is not some(left) or not left.session.has(member)
  claim others_are_unchanged(self, old self, invitation)

  edit entry = @entries.get_to_edit(invitation) else return
  entry.announce_change(edit tx, invitation)
  entry.session.leave(member)
  _ = entry.holds.swap_remove(member)
  if entry.session.members.is_empty() { @entries.remove(invitation) }
}

fn Entry.announce_change(edit self, edit tx: Tx, invitation: Str) {
  @version += 1
  tx.wake_all(session_changed.derive_from_text(invitation))
}

// Changes the session, saves any progress with it, and wakes its members. If `f` fails, nothing
// changes.
pub fn Seat.change<E>(self, progress: Progress? = none, f: pure fn(edit Session) fails E)
    fails E | Replaced {
  shared_state.change(Sessions, (state, tx) => {
    claim others_are_unchanged(state, old state, @invitation)
    claim if not (old state).seats(self) { fails and identical(state, old state) }
    claim if succeeds and progress is some(made) { state.has_saved(self, made) }

    state.check(self)
    edit entry = state.entries.at_to_edit(@invitation)
    f(edit entry.session)
    if progress is some(made) { entry.holds[@member].progress = Frozen.of(made) }
    entry.announce_change(edit tx, @invitation)
  })
}

// Saves progress that changed nothing in the session, and so wakes nobody.
pub fn Seat.save(self, progress: Progress) fails Replaced {
  shared_state.change(Sessions, (state, _) => {
    claim others_are_unchanged(state, old state, @invitation)
    claim succeeds == (old state).seats(self)
    claim if succeeds { state.has_saved(self, progress) }

    state.check(self)
    state.entries.at_to_edit(@invitation).holds[@member].progress = Frozen.of(progress)
  })
}

// Returns what to wait on for `has_news` to become true.
pub fn Seat.changes(self) -> tasks.Notify { session_changed.derive_from_text(@invitation) }

// Returns whether the session has changed since the last `look`. A resume is a change.
pub fn Seat.has_news(self) -> Bool {
  shared_state.read(Sessions, state => {
    state.entries.get(@invitation) is not some(entry) or entry.version != @seen_version
  })
}

// Returns a copy of the session as it is now.
pub fn Seat.look(edit self) -> Session fails Replaced {
  (version, latest) = shared_state.read(Sessions, state => {
    claim succeeds == state.seats(self)

    state.check(self)
    entry = state.entry_of(self)
    (entry.version, copy entry.session)
  })

  @seen_version = version
  latest
}

fn State.entry_of(self, seat: Seat) -> read Entry { @entries.at(seat.invitation) }

spec fn State.has_saved(self, seat: Seat, progress: Progress) -> Bool {
  @entries.get(seat.invitation) is some(entry)
    and entry.holds.get(seat.member) is some(hold)
    and identical(hold.progress.value, progress)
}

spec fn others_are_unchanged(now: State, before: State, invitation: Str) -> Bool {
  every other: Text {
    other == invitation or identical(now.entries.get(other), before.entries.get(other))
  }
}

// What a member sees is the same whatever another session holds. This is only here to be proved.
pub fn looking_keeps_secret(
  edit state: State,
  seat: Seat,
  invitation: Str,
  secret: Session,
) -> ProofOnly<Bool> {
  require seat.invitation != invitation
  claim result

  before = copy state.entry_of(seat)
  state.entries.put(invitation, Entry { session: secret })
  proof_only(identical(state.entry_of(seat), before))
}

// So is the answer to a guess at its invitation. This is only here to be proved.
pub fn joining_keeps_secret(
  take state: State,
  edit tx: Tx,
  guess: Str,
  name: Name,
  invitation: Str,
  secret: Session,
) -> Bool fails nothing {
  require guess != invitation
  claim result

  before = answer_to(state, edit tx, guess, name)
  state.entries.put(invitation, Entry { session: secret })
  answer_to(state, edit tx, guess, name) == before
}

type Answer = joined(MemberId) | refused(JoinError)

fn answer_to(take state: State, edit tx: Tx, guess: Str, name: Name) -> Answer {
  :joined(state.join(edit tx, guess, name) catch e { return :refused(e) })
}
