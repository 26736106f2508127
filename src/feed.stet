// What one member has been told. Nothing is queued for a member: whenever their connection can take
// more, they're sent the difference between this and the session, however much they've missed.
import ./notices
import ./session { Member, Session }

pub type Feed { members: List<Member> = [] }

pub fn Feed.new() -> Feed { Feed {} }

// Returns the frames that bring the member up to date.
pub fn Feed.catch_up(edit self, latest: Session) -> List<u8> {
  var frames = List<u8>()
  if @members != latest.members {
    @members = latest.members
    frames.append(notices.members(@members))
  }

  frames
}
