// The frames that members send in generated scenes.
import ../client { frame, give, keys }
import ../outputs { Pieces, Small, output_of }
import ../terminal { Terminal }

type Width = Int where 2 <= it <= 11
type Height = Int where 1 <= it <= 10
type Member = Int where 0 <= it <= 3

pub data TooSmall { width: Small, height: Small } where width < 2 or height < 1

pub type Action =
  | write(Pieces)
  | resize(Width, Height)
  | press(turn: Size, typed: Text)
  | pass(to: Member)
  | resize_past_limits(TooSmall)
  | point(row: Small)
  | stop_pointing
  | reinvite
  | ask_for_token

pub type Drawing = Action where it is :write(_) | :resize(..)

// A `write` is cut into frames of `max_size` bytes, if that's given.
pub fn Action.bytes(self, max_size: Int? = none) -> List<u8> {
  match self {
    :write(pieces) => match max_size {
      some(size) => output_of(pieces).chunks(size).map(part => frame('o', [], part)).join([])
      none => frame('o', [], output_of(pieces))
    }
    :resize(width, height) => frame('s', [width, height])
    :press(turn, typed) => keys(turn, typed)
    :pass(to) => give(to)
    :resize_past_limits(size) => frame('s', [size.width, size.height])
    :point(row) => frame('p', [row])
    :stop_pointing => frame('p')
    :reinvite => frame('i')
    :ask_for_token => frame('a')
  }
}

// Does to the host's own terminal what the action should do to the server's.
pub fn Action.draw_on(self, edit own: Terminal) {
  if self is :write(pieces) { own.write(output_of(pieces)) }
  if self is :resize(width, height) { own.resize(width, height) }
}
