// The latest keys that the host has been sent, for one who resumes without having got them all.

const max_rewind = 1 << 20
const max_recent_size = 64 << 10

// This is copied whenever the host is sent anything, so most of it is in the part that copies
// share.
pub type SentKeys {
  pub readonly total: Int = 0,  // How many bytes have been sent in the whole session.
  older: Frozen<List<u8>> = Frozen.of([]),
  recent: List<u8> = [],
}

pub fn SentKeys.new() -> SentKeys { SentKeys {} }

// The last bytes of the `total`.
pub spec fn SentKeys.kept(self) -> [u8] { @older.value + @recent }

pub fn SentKeys.add(edit self, keys: [u8]) {
  // Only the oldest keys are let go, and only once 1,048,576 bytes have followed them.
  spec all = (old self).kept() + keys
  claim @total == old @total + keys.size
  claim min(all.size, 1_048_576) <= @kept().size <= all.size
  claim @kept() == all[all.size - @kept().size..]

  @total += keys.size
  @recent.extend(keys)
  if @recent.size > max_recent_size {
    @older = Frozen.of(@last(min(@older.size + @recent.size, max_rewind)))
    @recent = []
  }
}

// Counts keys that can't be asked for again, and so nor can any before them.
pub fn SentKeys.skip(edit self, count: Size) {
  claim @total == old @total + count and @kept() == []

  self = SentKeys { total: @total + count }
}

pub fn SentKeys.can_rewind_to(self, received: Int) -> Bool {
  claim result == (0 <= @total - received <= min(@kept().size, 1_048_576))

  @total - min(@older.size + @recent.size, max_rewind) <= received <= @total
}

// Returns the keys that came after the first `received` bytes.
pub fn SentKeys.after(self, received: Int) -> List<u8> {
  require @can_rewind_to(received)
  claim result == @kept()[@kept().size - (@total - received)..]

  @last(@total - received)
}

fn SentKeys.last(self, count: Int) -> List<u8> {
  concat([@older.last_items(max(count - @recent.size, 0)), @recent.last_items(count)])
}
