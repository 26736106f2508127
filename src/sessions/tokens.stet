// Issuing a member's token, saving their progress with it, and resuming from there.
part of sessions

// What's kept for a member who has a token. It's outside the Session, which every member looks at.
// `connection` goes up at each resume, which shuts out every Seat that came before.
data TokenRecord {
  token: Text,
  connection: Int = 0,
  earliest_invitation: Int = 0,  // The number of the one that they last resumed with.
  progress: Frozen<Progress>,
}

pub type ResumeError = no_such_session | cannot_resume

// Draws the member's token, and saves their progress for the first time.
pub fn Seat.issue_token(edit self, progress: Progress) -> Text fails Replaced {
  require @token is none
  claim if succeeds {
    @token == result
      and any Random.bytes(_) returned drawn {
        drawn.size == 16 and codec.hex_decoded(result) == drawn
      }
  }

  token = new_secret()
  shared_state.change(Sessions, (state, _) => {
    claim others_are_unchanged(state, old state, @id)
    claim succeeds == (old state).has_seat(@id, @member, @connection)
    claim if succeeds {
      state.has_saved(self, progress) and state.entries.at(@id).tokens[@member].token == token
    }

    state.fail_if_replaced(self)
    state.entries.at_to_edit(@id).tokens[@member] = TokenRecord {
      token,
      progress: Frozen.of(progress),
    }
  })

  @token = token
  token
}

// Saves progress that changed nothing in the session, and so wakes nobody.
pub fn Seat.save(self, progress: Progress) fails Replaced {
  shared_state.change(Sessions, (state, _) => {
    claim others_are_unchanged(state, old state, @id)
    claim succeeds == (old state).has_seat(@id, @member, @connection)
    claim if succeeds { state.has_saved(self, progress) }

    state.fail_if_replaced(self)
    state.entries.at_to_edit(@id).tokens[@member].progress = Frozen.of(progress)
  })
}

spec fn State.has_saved(self, seat: Seat, progress: Progress) -> Bool {
  @entries.get(seat.id) is some(entry)
    and entry.tokens.get(seat.member) is some(record)
    and identical(record.progress.value, progress)
}

// Takes over the seat that has this token, from whichever connection had it.
pub fn resume(invitation: [u8], token: [u8], number: Int) -> (Seat, Progress) fails ResumeError {
  // The seat is the one that the token opened, at the session whose invitation was given.
  claim before State.resume(_, _, opened, given, from) {
    opened.bytes == invitation and given == token and from == number
  }

  claim if succeeds {
    last State.resume returned (resumed, owner, kept)
      and result.0.id == resumed
      and result.0.member == owner
      and result.0.connection == kept.connection
      and identical(result.1, kept.progress.value)
  }

  text = invitation.utf8() else fail ResumeError.no_such_session
  (id, member, record) =
    shared_state.change(Sessions, (state, tx) => state.resume(edit tx, text, token, number))
  seat = Seat { id, member, token: record.token, connection: record.connection }
  (seat, record.progress.value)
}

fn State.resume(
  edit self,
  edit tx: Tx,
  invitation: Str,
  token: [u8],
  number: Int,
) -> (SessionId, MemberId, TokenRecord) fails ResumeError {
  spec found = (old @invitations).get(invitation)
  claim if found is some(known) {
    others_are_unchanged(self, old self, known.id) and (fails or result.0 == known.id)
  } else {
    fails :no_such_session and identical(self, old self)
  }

  // Only a member's own token opens their seat, and they carry on from what was last saved.
  claim if succeeds {
    (id, owner, kept) = result
    (old @entries).get(id) is some(before)
      and not before.session.is_over()
      and before.tokens.get(owner) is some(saved)
      and saved.token.bytes == token
      and kept.token == saved.token
      and kept.progress.count == saved.progress.count
      and kept.progress.terminal == saved.progress.terminal
      and kept.progress.sent_keys == saved.progress.sent_keys
      and kept.progress.feed.has_told_nothing()
      and (owner == session.host or kept.progress.feed.has_confirmed(number))
      and kept.connection == saved.connection + 1
  }

  // The invitation has to be one that's good for them. They're told the latest, and can't go back
  // to one before that which they gave.
  claim if succeeds {
    (id, owner, kept) = result
    (old self).lets_resume(invitation, id, owner)
      and kept.progress.feed.invitation == (old @entries).at(id).session.invitation
      and kept.earliest_invitation == found?.number
  }

  claim before Progress.rewind_to(_, _, from) { from == number }

  // It always does while the session lasts, if the invitation and the number are good for them.
  claim if found is some(known)
      and (old @entries).get(known.id) is some(before)
      and not before.session.is_over() {
    before.owner_of(token) is not some(owner)
      or not (old self).lets_resume(invitation, known.id, owner)
      or succeeds
      or Progress.rewind_to(member: owner) returned false
  }

  // Whatever has become of their screens, a viewer who has none can get their seat back.
  claim if number == 0
      and found is some(known)
      and (old @entries).get(known.id) is some(before)
      and not before.session.is_over()
      and before.owner_of(token) is some(owner)
      and owner != session.host
      and (old self).lets_resume(invitation, known.id, owner) {
    succeeds and result.2.progress.feed.has_no_screen()
  }

  // No other connection has the seat afterward, and the member isn't away.
  claim if succeeds {
    (id, owner, kept) = result
    not @entries.at(id).session.away_since.has(owner)
      and every other: Int { other == kept.connection or not @has_seat(id, owner, other) }
  }

  given = copy @invitations.get(invitation) else fail ResumeError.no_such_session
  id = given.id
  edit entry = @entries.get_to_edit(id) else fail ResumeError.no_such_session
  if entry.session.is_over() { fail ResumeError.no_such_session }
  member = entry.owner_of(token) else fail ResumeError.no_such_session
  var record = copy entry.tokens[member], progress = copy record.progress.value
  is_kept = given.kept_for.has(member) and given.number >= record.earliest_invitation
  if invitation != entry.session.invitation and not is_kept { fail ResumeError.no_such_session }
  if not progress.rewind_to(member, number) { fail ResumeError.cannot_resume }
  progress.feed.start_again(entry.session.invitation)
  record.earliest_invitation = given.number
  record.connection += 1
  record.progress = Frozen.of(progress)
  entry.tokens[member] = record
  entry.session.come_back(member)
  entry.announce_change(edit tx, id)
  (id, member, record)
}

fn Entry.owner_of(self, token: [u8]) -> MemberId? {
  claim if result is some(owner) {
    @tokens.get(owner) is some(saved) and saved.token.bytes == token
  } else {
    every _, saved in @tokens { saved.token.bytes != token }
  }

  for member, record in @tokens {
    if sha256.constant_time_eq(record.token, token) { return member }
  }

  none
}
