// The rules of one pairing session.
import ./keyboard { Keyboard, Turn, TypingError }
import ./screen { LineId, Screen }

const max_members = 64
pub const host: MemberId = 0

pub type MemberId = Int where it >= 0

// Partners show each other's names in their terminals, so a name can't hold an escape code.
pub type Name = Text where 1 <= it.size <= 64 and not it.chars.any(c => c.is_unsafe_to_print())

pub data Member { id: MemberId, name: Name }
pub data Pointer { member: MemberId, row: Size }
pub type JoinError = no_such_session | session_full
pub type PassError = not_yours_to_pass | no_such_member

// The screen at one moment. All the viewers that have it share one copy.
pub data Snapshot { version: Int, screen: Frozen<Screen> }

pub type Session {
  pub readonly invitation: Text,
  pub readonly members: List<Member>,
  pub readonly snapshot: Snapshot,
  pub readonly keyboard: Keyboard = Keyboard(host),
  pub readonly pointers: Map<MemberId, LineId> = Map(),
  pub readonly away_since: Map<MemberId, MonotonicTime> = Map(),
  next_id: MemberId,
}
  claim @members.size <= max_members
  claim every member in @members { member.id < @next_id }

  // The keyboard is never stranded with someone who has left.
  claim @keyboard.turn.holder == host or @has(@keyboard.turn.holder)
  claim every method {
    @keyboard.turn == old @keyboard.turn or @keyboard.turn.number > old @keyboard.turn.number
  }

  // No handover, and nobody's coming or going, adds to the keys that wait for the host or drops
  // any.
  claim every method except [type_keys, mark_keys_delivered] {
    @keyboard.pending == old @keyboard.pending
  }

  // A version stands for one screen, so a viewer who has the latest version has the latest screen.
  claim every method {
    @snapshot == old @snapshot or @snapshot.version > old @snapshot.version
  }
  claim every method except [show] { @snapshot == old @snapshot }

  claim every method except [replace_invitation] { @invitation == old @invitation }

  // A typist loses their turn only by a handover or by leaving.
  claim every method except [pass_keyboard, leave] { @keyboard.turn == old @keyboard.turn }

pub fn Session.new(invitation: Str, host_name: Name, first_screen: Screen) -> Session {
  Session {
    invitation,
    members: [Member { id: host, name: host_name }],
    snapshot: Snapshot { version: 0, screen: Frozen.of(first_screen) },
    next_id: host + 1,
  }
}

pub fn Session.has(self, id: MemberId) -> Bool { @members.any(member => member.id == id) }

pub fn Session.is_over(self) -> Bool { not @has(host) }

pub fn Session.join(edit self, name: Name) -> MemberId fails JoinError {
  // A newcomer is never taken for the host or for another member.
  claim if succeeds {
    result != host and not (old self).has(result) and @has(result)
  }

  if @is_over() { fail JoinError.no_such_session }
  if @members.size >= max_members { fail JoinError.session_full }
  id = @next_id
  @next_id += 1
  @members.push(Member { id, name })
  id
}

pub fn Session.replace_invitation(edit self, fresh: Str) {
  claim @invitation == fresh and @is_same_but_for_invitation(old self)

  @invitation = fresh
}

pub spec fn Session.is_same_but_for_invitation(self, other: Session) -> Bool {
  identical(self, Session { ..other, invitation: @invitation })
}

pub fn Session.leave(edit self, id: MemberId) {
  claim not @has(id) and not @away_since.has(id)
  claim every member in old @members { member.id == id or @has(member.id) }
  claim if id != old @keyboard.turn.holder { @keyboard.turn == old @keyboard.turn }

  if @keyboard.turn.holder == id { @keyboard.pass_to(host) }
  @members.retain(member => member.id != id)
  @point(id, none)
  _ = @away_since.swap_remove(id)
}

pub fn Session.go_away(edit self, id: MemberId, now: MonotonicTime) {
  // They keep their place, their pointer and any turn.
  claim identical(self, Session { ..old self, away_since: @away_since }) and @away_since.has(id)

  if not @away_since.has(id) { @away_since[id] = now }
}

pub fn Session.come_back(edit self, id: MemberId) { _ = @away_since.swap_remove(id) }

// Returns the numbers of the members who are away, in ascending order.
pub fn Session.away(self) -> List<MemberId> {
  claim result.is_sorted() and result.size == @away_since.size
  claim every id: MemberId { result.has(id) == @away_since.has(id) }

  @away_since.keys().sorted()
}

pub fn Session.pass_keyboard(edit self, by: MemberId, to: MemberId) fails PassError {
  claim succeeds == ((by == host or by == old @keyboard.turn.holder) and @has(to))
  claim if succeeds { @keyboard.turn.holder == to } else { @keyboard == old @keyboard }
  claim if to == old @keyboard.turn.holder { @keyboard == old @keyboard }

  if by != host and by != @keyboard.turn.holder { fail PassError.not_yours_to_pass }
  if not @has(to) { fail PassError.no_such_member }
  @keyboard.pass_to(to)
}

pub fn Session.type_keys(edit self, typed_in: Turn, keys: [u8]) fails TypingError {
  claim if typed_in != old @keyboard.turn { fails and @keyboard == old @keyboard }

  // The holder's keys are queued whole, behind the earlier ones, or else have to wait for room.
  claim @keyboard.pending == old @keyboard.pending + if succeeds { keys } else { [] }
  claim if typed_in != old @keyboard.turn or @is_over() {
    fails :not_your_turn
  } else if old @keyboard.pending.size + keys.size <= 65_536 {
    succeeds
  } else {
    fails :host_is_behind
  }

  if @is_over() { fail TypingError.not_your_turn }
  @keyboard.type_keys(typed_in, keys)
}

pub fn Session.mark_keys_delivered(edit self, count: Size) {
  claim @keyboard.pending == (old @keyboard.pending)[count..]

  @keyboard.mark_delivered(count)
}

pub fn Session.point(edit self, member: MemberId, target: LineId?) {
  claim @pointers.get(member) == target
  claim every other: MemberId {
    other == member or @pointers.get(other) == (old @pointers).get(other)
  }

  if target is some(line) { @pointers[member] = line } else { _ = @pointers.swap_remove(member) }
}

// Returns each member who is pointing at a line of that screen, and the line's row there.
pub fn Session.pointers_on(self, shown: Screen) -> List<Pointer> {
  // No pointer is shown on another line, and none is left out.
  claim every pointer in result {
    pointer.row < shown.line_ids.size
      and @pointers.get(pointer.member) == shown.line_ids[pointer.row]
  }

  claim every member in @members {
    every row, line in shown.line_ids {
      if @pointers.get(member.id) == line { result.has(Pointer { member: member.id, row }) }
    }
  }

  @members.filter_map(member => {
    Pointer { member: member.id, row: try shown.row_of(try @pointers.get(member.id)) }
  })
}

pub fn Session.show(edit self, drawn: Frozen<Screen>) {
  claim @snapshot.screen == drawn

  if drawn != @snapshot.screen {
    @snapshot = Snapshot { version: @snapshot.version + 1, screen: drawn }
  }
}
