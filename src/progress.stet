// How far a member with a token has got. It's saved in the same step as each change that they make,
// and before they're sent anything, so a new connection can carry on from it without the old one.
import ./feed { Feed }
import ./sent_keys { SentKeys }
import ./terminal { Terminal }

pub data Progress {
  count: Int,  // How many `o`, `s`, `k` and `g` frames have been carried out or refused.
  feed: Feed,
  terminal: Frozen<Terminal>?,  // The host's, as those frames left it.
  sent_keys: SentKeys,
}

// Goes back to what a new connection says it has. Returns false if that isn't possible.
pub fn Progress.resume(edit self, number: Int) -> Bool {
  claim if not old @feed.wants_repaints and not @sent_keys.can_rewind_to(number) {
    not result
  } else {
    Feed.resume(number: if old @feed.wants_repaints { number } else { 0 }) returned result
  }

  if @feed.wants_repaints { return @feed.resume(number) }
  @sent_keys.can_rewind_to(number) and @feed.resume(0)
}
