// Replacing a session's invitation. Those that a member may still need to resume with are kept in a
// chain, which is forgotten in the background once the session is gone.
part of sessions

const forget_batch_size = 1000
const invitations_unwanted = tasks.Notify.new()

// A session's invitation, or a replaced one that a member may need to resume with, since they may
// never get the `W` that follows it.
data Invitation {
  id: SessionId,
  number: Int = 0,                // How many the session had before it.
  previous: Text? = none,         // The last of those that's still kept.
  kept_for: List<MemberId> = [],  // Once it's replaced, the members who may need it.
}

// It's that session's invitation now.
spec fn State.invites_to(self, invitation: Str, id: SessionId) -> Bool {
  @invitations.get(invitation)?.id == id
    and @entries.get(id) is some(entry)
    and entry.session.invitation == invitation
}

// It's that session's invitation now, or it was kept for that member, who has used no later one.
spec fn State.lets_resume(self, invitation: Str, id: SessionId, member: MemberId) -> Bool {
  @invites_to(invitation, id)
    or (@invitations.get(invitation) is some(replaced)
      and replaced.id == id
      and replaced.kept_for.has(member)
      and replaced.number >= @entries.at(id).tokens[member].earliest_invitation)
}

// Draws a new invitation for the session, and wakes its members so that they're told.
pub fn Seat.replace_invitation(self) fails Replaced | NoMemory {
  claim (fails NoMemory(_)) == (memory.has_room_for returned false)
  claim if fails NoMemory(_) { shared_state.change never called }

  // It's as hard to guess as the first.
  claim before State.replace_invitation(_, _, _, given) {
    any Random.bytes(_) returned drawn { drawn.size == 16 and codec.hex_decoded(given) == drawn }
  }

  if not memory.has_room_for(:invitation) { fail NoMemory {} }
  fresh = new_secret()
  shared_state.change(Sessions, (state, tx) => {
    claim succeeds == (old state).has_seat(@id, @member, @connection)
    claim if succeeds { state.invites_to(fresh, @id) } else { identical(state, old state) }

    state.fail_if_replaced(self)
    state.replace_invitation(edit tx, @id, fresh)
  })
}

fn State.replace_invitation(edit self, edit tx: Tx, id: SessionId, fresh: Str) {
  require not @invitations.has(fresh)
  claim others_are_unchanged(self, old self, id)

  // It's the only one that lets anyone join now, and nothing else in the session has changed.
  claim every text: Text { @invites_to(text, id) == (text == fresh) }
  claim identical(@entries.at(id).tokens, (old @entries).at(id).tokens)
    and @entries.at(id).session.is_same_but_for_invitation((old @entries).at(id).session)

  // Just the members with a token who were last sent the old one keep it to resume with, and no
  // earlier one is taken from anybody.
  spec before = (old @entries).at(id)
  claim every member, record in before.tokens {
    if record.progress.feed.invitation == before.session.invitation {
      @invitations.get(before.session.invitation) is some(kept)
        and kept.id == id
        and kept.number == (old @invitations).at(before.session.invitation).number
        and kept.kept_for.has(member)
    }
  }

  claim if @invitations.get(before.session.invitation) is some(kept) {
    every member in kept.kept_for {
      before.tokens.get(member) is some(record)
        and record.progress.feed.invitation == before.session.invitation
    }
  }

  claim every text: Text {
    text == fresh
      or text == before.session.invitation
      or identical(@invitations.get(text), (old @invitations).get(text))
  }

  edit entry = @entries.at_to_edit(id)
  replaced = copy entry.session.invitation

  // A `W` is saved as sent with no wait after the look that it came from, so this misses nobody.
  kept_for = entry.tokens.filter_map((member, record) => {
    if record.progress.feed.invitation == replaced { member } else { none }
  })

  entry.session.replace_invitation(fresh)
  entry.announce_change(edit tx, id)
  latest = @take_invitation(id, replaced)
  var next = Invitation { id, number: latest.number + 1, previous: latest.previous }
  if not kept_for.is_empty() {
    @invitations.put(replaced, Invitation { ..latest, kept_for })
    next.previous = replaced
  }

  @invitations.put(fresh, next)
}

fn State.take_invitation(edit self, id: SessionId, invitation: Str) -> Invitation {
  require @invitations.at(invitation).id == id

  record = copy @invitations.at(invitation)
  @invitations.remove(invitation)
  record
}

// Forgets the invitations that were kept for sessions that are gone, until it's canceled.
pub fn forget_invitations() {
  loop {
    _ = invitations_unwanted.wait_until(
      forever,
      () => shared_state.read(Sessions, state => not state.unwanted.is_empty()),
    )
    is_awake = work_and_pause(() => {
      shared_state.change(Sessions, (state, _) => state.forget_batch())
      0s
    })

    if not is_awake { return }
  }
}

fn State.forget_batch(edit self) {
  // A session that's still there loses nothing.
  claim identical(@entries, old @entries) and @keeps_live_invitations(old self)

  for _ in 0..forget_batch_size {
    invitation = @unwanted.pop_front() else return
    id = @invitations.at(invitation).id
    if @entries.has(id) { panic("an unwanted invitation's session is gone") }
    if @take_invitation(id, invitation).previous is some(kept) { @unwanted.push_back(kept) }
  }
}

spec fn State.keeps_live_invitations(self, before: State) -> Bool {
  every text: Text {
    before.invitations.get(text) is not some(was)
      or not before.entries.has(was.id)
      or identical(@invitations.get(text), before.invitations.get(text))
  }
}
