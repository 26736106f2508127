// Who holds the keyboard, and the keystrokes that the host has yet to be sent.
import ./session { MemberId }

pub const max_pending_size = 64 << 10

// Each handover starts a new turn, and keystrokes name the turn that they were typed in. That's how
// those that were delayed on a slow connection are told from new ones.
pub data Turn { holder: MemberId, number: Int }
pub type TypingError = not_your_turn | host_is_behind

pub type Keyboard { pub readonly turn: Turn, pub readonly pending: List<u8> = [] }
  claim @pending.size <= max_pending_size

  // A turn that has ended never comes back.
  claim every method { @turn == old @turn or @turn.number > old @turn.number }

pub fn Keyboard.new(holder: MemberId) -> Keyboard { Keyboard { turn: Turn { holder, number: 0 } } }

// `typed_in` has the member who sent the keys, and the number that they gave.
pub fn Keyboard.type_keys(edit self, typed_in: Turn, keys: [u8]) fails TypingError {
  claim succeeds == (typed_in == old @turn and old @pending.size + keys.size <= max_pending_size)
  claim @pending == if succeeds { old @pending + keys } else { old @pending }
  claim @turn == old @turn

  if typed_in != @turn { fail TypingError.not_your_turn }
  if @pending.size + keys.size > max_pending_size { fail TypingError.host_is_behind }
  @pending.extend(keys)
}

// Passing it to its holder changes nothing, so that their keystrokes on the way aren't lost.
pub fn Keyboard.pass_to(edit self, holder: MemberId) {
  claim @turn.holder == holder and @pending == old @pending
  claim if holder == old @turn.holder { @turn == old @turn }

  if holder != @turn.holder { @turn = Turn { holder, number: @turn.number + 1 } }
}

pub fn Keyboard.mark_delivered(edit self, count: Size) {
  require count <= @pending.size
  claim @pending == (old @pending)[count..] and @turn == old @turn

  @pending.remove_range(0, count)
}

// Once the keyboard has left a typist, nothing from that turn or an earlier one is ever queued for
// the host, wherever the keyboard has gone since, even back to them. This is only here to be
// proved.
pub fn late_keys_are_dropped(
  take keyboard: Keyboard,
  next: MemberId,
  later: [MemberId],
  number: Int,
  keys: [u8],
) -> Bool {
  require next != keyboard.turn.holder, number <= keyboard.turn.number
  claim result

  typed_in = Turn { holder: keyboard.turn.holder, number }
  pending = keyboard.pending
  keyboard.pass_to(next)
  for holder in later { keyboard.pass_to(holder) }

  keyboard.type_keys(typed_in, keys) catch _ {}
  keyboard.pending == pending
}
