// How far a member with a token has got. It's saved in the same step as each change that they make,
// and before they're sent anything, so a new connection can carry on from it without the old one.
import ./feed { Feed }

pub data Progress {
  count: Int,  // How many `o`, `s`, `k` and `g` frames have been carried out or refused.
  feed: Feed,
}

// Goes back to what a new connection says it has. Returns false if that isn't possible.
pub fn Progress.resume(edit self, number: Int) -> Bool {
  @feed.wants_repaints and @feed.resume(number)
}
