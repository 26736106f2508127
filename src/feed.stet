// What one member has been told. Nothing is queued for a member: whenever their connection can take
// more, they're sent the difference between this and the session, however much they've missed.
import ./keyboard { Turn }
import ./notices { away_body, members_body, turn_body, welcome_body }
import ./reading { paints }
import ./repaint
import ./repaint_bytes
import ./screen { LineId, Screen }
import ./session { Member, MemberId, Pointer, Session, Snapshot }
import ./wire { after_number, bodies_in, first_number, has_number, has_only, is_whole }

// A viewer has one repaint on its way at most, so each is paced by their own connection.
pub type Feed {
  pub readonly invitation: Text,
  members: List<Member> = [],
  away: List<MemberId> = [],
  turn: Turn? = none,
  pointers: List<Pointer> = [],
  confirmed: Snapshot? = none,
  unconfirmed: Snapshot? = none,
  repaint_count: Int = 0,
  confirmed_number: Int = 0,
}
  claim @repaint_count >= 0
  claim every method except [confirm, rewind_to] { @confirmed == old @confirmed }
  claim every method except [catch_up, start_again] {
    @members == old @members and @turn == old @turn
  }
  claim 0 <= @confirmed_number <= @repaint_count

  // A repaint's number is never used again.
  claim every method { @repaint_count >= old @repaint_count }
  claim every method except [confirm, rewind_to] { @confirmed_number == old @confirmed_number }
  claim every method except [catch_up, start_again] { @away == old @away }

pub fn Feed.new(invitation: Str) -> Feed {
  claim result.confirmed is none and result.unconfirmed is none and result.repaint_count == 0
  claim result.members == [] and result.turn is none and result.invitation == invitation

  Feed { invitation }
}

// Returns a `W` if the invitation has been replaced since the member was last sent one.
pub fn Feed.tell_invitation(edit self, member: MemberId, latest: Session) -> List<u8> {
  claim has_only(result, 'W') and @has_invited(old self, bodies_in(result, 'W'), member, latest)
  claim identical(self, Feed { ..old self, invitation: latest.invitation })

  if @invitation == latest.invitation { return [] }
  @invitation = latest.invitation
  notices.welcome(member, @invitation)
}

// The member is sent their number and the latest invitation, unless they were last sent that one.
pub spec fn Feed.has_invited(
  self,
  before: Feed,
  bodies: [List<u8>],
  member: MemberId,
  latest: Session,
) -> Bool {
  @invitation == latest.invitation
    and bodies
      == if before.invitation == @invitation { [] } else { [welcome_body(member, @invitation)] }
}

// Returns the other frames that bring the member up to date. The host gets no repaints, since they
// have the terminal itself.
pub fn Feed.catch_up(edit self, latest: Session, is_host: Bool, has_token: Bool) -> List<u8> {
  claim is_whole(result) and bodies_in(result, 'K') == [] and bodies_in(result, 'W') == []
  claim @invitation == old @invitation
  claim @has_told(old self, bodies_in(result, 'M'), bodies_in(result, 'T'), latest)
  claim @has_told_away(old self, bodies_in(result, 'D'), latest, has_token)
  claim @has_repainted(old self, bodies_in(result, 'R'), latest.snapshot, is_host)
  claim @pointers == latest.pointers_on((@unconfirmed else @confirmed else latest.snapshot).screen)

  var frames = List<u8>()
  if @members != latest.members {
    @members = latest.members
    frames.append(notices.members(@members))
  }

  if has_token and @away != latest.away() {
    @away = latest.away()
    frames.append(notices.away(@away))
  }

  if @turn != latest.keyboard.turn {
    @turn = latest.keyboard.turn
    frames.append(notices.turn(latest.keyboard.turn))
  }

  if not is_host and @unconfirmed is none and not @has_sent(latest.snapshot) {
    frames.append(@start_repaint(latest.snapshot))
  }

  // A viewer who is behind sees each pointer on the row where they have its line.
  shown = @unconfirmed else @confirmed else latest.snapshot
  pointers = latest.pointers_on(shown.screen)
  if @pointers != pointers {
    @pointers = pointers
    frames.append(notices.pointers(pointers))
  }

  frames
}

// The member is sent the latest members and the latest turn, unless that's what they were last
// sent.
pub spec fn Feed.has_told(
  self,
  before: Feed,
  member_bodies: [List<u8>],
  turn_bodies: [List<u8>],
  latest: Session,
) -> Bool {
  turn = latest.keyboard.turn
  @members == latest.members
    and @turn == turn
    and member_bodies
      == (if before.members == latest.members { [] } else { [members_body(latest.members)] })
    and turn_bodies == (if before.turn == turn { [] } else { [turn_body(turn)] })
}

// A member with a token is sent who is away, unless that's what they were last sent. Nobody else
// is.
pub spec fn Feed.has_told_away(
  self,
  before: Feed,
  bodies: [List<u8>],
  latest: Session,
  has_token: Bool,
) -> Bool {
  absent = latest.away()
  if has_token and before.away != absent {
    @away == absent and bodies == [away_body(absent)]
  } else {
    @away == before.away and bodies.size == 0
  }
}

// A viewer who has confirmed all their repaints, and hasn't got the latest screen, is sent one that
// turns the screen they confirmed into it. Nobody else is sent any.
pub spec fn Feed.has_repainted(
  self,
  before: Feed,
  bodies: [List<u8>],
  latest: Snapshot,
  is_host: Bool,
) -> Bool {
  is_due =
    not is_host and before.unconfirmed is none and before.confirmed?.version != latest.version
  if is_due {
    @has_started(before, bodies, latest)
  } else {
    bodies.size == 0
      and @unconfirmed == before.unconfirmed
      and @repaint_count == before.repaint_count
  }
}

spec fn Feed.has_started(self, before: Feed, bodies: [List<u8>], latest: Snapshot) -> Bool {
  @unconfirmed == latest
    and @repaint_count == before.repaint_count + 1
    and bodies is [body]
    and has_number(body)
    and first_number(body) == @repaint_count
    and paints(after_number(body), before.confirmed?.screen, latest.screen)
}

fn Feed.start_repaint(edit self, latest: Snapshot) -> List<u8> {
  claim has_only(result, 'R') and @has_started(old self, bodies_in(result, 'R'), latest)

  difference = match @confirmed {
    some(confirmed) => repaint.between(confirmed.screen, latest.screen)
    none => repaint.between(Screen(latest.screen.width, latest.screen.height()), latest.screen)
  }

  @unconfirmed = latest
  @repaint_count += 1
  proof repaint_bytes.reads_back(difference)
  proof wire.number_reads_back(@repaint_count, repaint_bytes.bytes_for(difference))
  notices.repaint(@repaint_count, difference)
}

// Returns whether the viewer needs no more repaints to reach that snapshot.
pub fn Feed.has_sent(self, snapshot: Snapshot) -> Bool {
  (@unconfirmed?.version else @confirmed?.version) == snapshot.version
}

// Returns false if that isn't the repaint that's waiting to be confirmed.
pub fn Feed.confirm(edit self, number: Int) -> Bool {
  claim result == (old @unconfirmed is not none and number == old @repaint_count)
  claim if result {
    @confirmed == old @unconfirmed and @unconfirmed is none and @confirmed_number == number
  } else {
    identical(self, old self)
  }

  claim @repaint_count == old @repaint_count

  if @unconfirmed is none or number != @repaint_count { return false }
  @confirmed = @unconfirmed.take()
  @confirmed_number = number
  true
}

// Goes back to the screen of a viewer who has applied the repaint with that number. Returns false
// unless it's the last one confirmed, the one that's waiting to be, or 0 for none.
pub fn Feed.rewind_to(edit self, number: Int) -> Bool {
  spec is_confirmed = number == old @confirmed_number
  spec is_waiting = old @unconfirmed is not none and number == old @repaint_count
  claim result == (number == 0 or is_confirmed or is_waiting)
  claim if not result {
    identical(self, old self)
  } else if number == 0 {
    @confirmed is none and @has_confirmed(0)
  } else {
    @confirmed == (if is_confirmed { old @confirmed } else { old @unconfirmed })
      and @has_confirmed(number)
  }

  if number != 0 { return number == @confirmed_number or @confirm(number) }
  @confirmed = none
  @confirmed_number = 0
  true
}

// Starts afresh for a new connection, whose `W` will have that invitation.
pub fn Feed.start_again(edit self, invitation: Str) {
  claim @has_told_nothing() and @invitation == invitation

  @invitation = invitation
  @unconfirmed = none
  @members = []
  @away = []
  @turn = none
  @pointers = []
}

pub spec fn Feed.has_confirmed(self, number: Int) -> Bool { @confirmed_number == number }

// Nothing has been sent on this connection since its `W`.
pub spec fn Feed.has_told_nothing(self) -> Bool {
  @unconfirmed is none and @members == [] and @away == [] and @turn is none and @pointers == []
}

// So the next repaint is the whole screen.
pub spec fn Feed.has_no_screen(self) -> Bool { @confirmed is none and @unconfirmed is none }

// Returns the line on that row of the screen that the viewer last confirmed.
pub fn Feed.line_at(self, row: Size) -> LineId? { (try @confirmed).screen.line_ids.get(row) }
