// The rules of one pairing session.
import ./screen { Screen }

const max_members = 64
pub const host: MemberId = 0

pub type MemberId = Int where it >= 0

// Partners show each other's names in their terminals, so a name can't hold an escape code.
pub type Name = Text where 1 <= it.size <= 64 and not it.chars.any(c => c.is_unsafe_to_print())

pub data Member { id: MemberId, name: Name }
pub type JoinError = no_such_session | session_full

// The screen at one moment. All the viewers that have it share one copy.
pub data Snapshot { version: Int, screen: Frozen<Screen> }

pub type Session {
  pub readonly members: List<Member>,
  pub readonly snapshot: Snapshot,
  next_id: MemberId,
}
  claim @members.size <= max_members
  claim every member in @members { member.id < @next_id }

pub fn Session.new(host_name: Name, first_screen: Screen) -> Session {
  Session {
    members: [Member { id: host, name: host_name }],
    snapshot: Snapshot { version: 0, screen: Frozen.of(first_screen) },
    next_id: host + 1,
  }
}

pub fn Session.has(self, id: MemberId) -> Bool { @members.any(member => member.id == id) }

pub fn Session.is_over(self) -> Bool { not @has(host) }

pub fn Session.join(edit self, name: Name) -> MemberId fails JoinError {
  // A newcomer is never taken for the host or for another member.
  claim if succeeds {
    result != host and not (old self).has(result) and @has(result)
  }

  if @is_over() { fail JoinError.no_such_session }
  if @members.size >= max_members { fail JoinError.session_full }
  id = @next_id
  @next_id += 1
  @members.push(Member { id, name })
  id
}

pub fn Session.leave(edit self, id: MemberId) { @members.retain(member => member.id != id) }

pub fn Session.show(edit self, drawn: Frozen<Screen>) {
  claim @snapshot.screen == drawn

  if drawn != @snapshot.screen {
    @snapshot = Snapshot { version: @snapshot.version + 1, screen: drawn }
  }
}
