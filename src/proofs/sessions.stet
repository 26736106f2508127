// Proves that one session gives nothing away to another. Nothing calls these functions.
part of sessions

// What a member sees is the same whatever another session holds.
pub fn looking_keeps_secret(
  edit state: State,
  seat: Seat,
  id: SessionId,
  secret: Session,
) -> ProofOnly<Bool> {
  require seat.id != id
  claim result

  before = copy state.entry_of(seat)
  state.entries.put(id, Entry { session: secret })
  proof_only(identical(state.entry_of(seat), before))
}

// So is the answer to a guess at its invitation.
pub fn joining_keeps_secret(
  take state: State,
  edit tx: Tx,
  guess: Str,
  name: Name,
  id: SessionId,
  secret: Session,
) -> Bool fails nothing {
  proved require guess != secret.invitation, not state.invites_to(guess, id)
  claim result

  before = answer_to(state, edit tx, guess, name)
  state.entries.put(id, Entry { session: secret })
  state.invitations.put(secret.invitation, Invitation { id })
  answer_to(state, edit tx, guess, name) == before
}

type Answer = joined(MemberId) | refused(JoinError)

fn answer_to(take state: State, edit tx: Tx, guess: Str, name: Name) -> Answer {
  (_, member) = state.join(edit tx, guess, name) catch e { return :refused(e) }
  :joined(member)
}
