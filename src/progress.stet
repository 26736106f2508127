// How far a member with a token has got. It's saved in the same step as each change that they make,
// and before they're sent anything, so a new connection can carry on from it without the old one.
import ./feed { Feed }
import ./sent_keys { SentKeys }
import ./session { MemberId }
import ./terminal { Terminal }

pub data Progress {
  count: Int,  // How many `o`, `s`, `k` and `g` frames have been carried out or refused.
  feed: Feed,
  terminal: Frozen<Terminal>?,  // The host's, as those frames left it.
  sent_keys: SentKeys,
}

// Goes back to the number in that member's `r`, which is a count of keys for the host and a repaint
// for a viewer. Returns false if that isn't possible.
pub fn Progress.rewind_to(edit self, member: MemberId, number: Int) -> Bool {
  claim if member == session.host {
    result == @sent_keys.can_rewind_to(number) and identical(self, old self)
  } else {
    Feed.rewind_to(number: number) returned result
  }

  if member == session.host { @sent_keys.can_rewind_to(number) } else { @feed.rewind_to(number) }
}
