// Reads the frames that clients send.
import cursor { Cursor }
import ./screen { Height, Width }
import ./session { MemberId, Name }
import ./sessions { secret_size }
import ./wire { Frame, after_frame, after_number, first_frame, first_number, has_frame, has_number }

pub const max_body_size = 64 << 10

pub data Keystrokes { turn: Int, keys: List<u8> }

pub type Request =
  | host(width: Width, height: Height, name: Name)
  | join(invitation: Text, name: Name)
  | resume(invitation: List<u8>, token: List<u8>, number: Int)
  | output(List<u8>)
  | resize(width: Width, height: Height)
  | resize_past_limits
  | confirm(repaint: Int)
  | keys(Keystrokes)
  | give_keyboard(MemberId)
  | point(row: Size)
  | stop_pointing
  | replace_invitation
  | ask_for_token
  | quit

// Returns whether it's one of those that the count in an `A` frame covers.
pub fn Request.is_counted(self) -> Bool {
  self is :output(_) | :resize(..) | :resize_past_limits | :keys(_) | :give_keyboard(_)
}

pub data BadFrame {}

// Returns the first request in `input` and the size of its frame, or none if more has to arrive.
pub fn parse(input: [u8]) -> (Request, Size)? fails BadFrame {
  claim if succeeds { (result is not none) == has_frame(input) }
  claim if succeeds and result is some((request, size)) {
    size <= input.size
      and input[size..] == after_frame(input)
      and means(first_frame(input), request)
  }

  // A web page can make a browser send HTTP, TLS or STUN, and none of those gets past its first
  // byte.
  claim if input.size > 0 and input[0] is not 'a'..='z' { fails }

  // No valid frame is refused, whether all of it has arrived or only the start.
  claim every more: List<u8> {
    if has_frame(input + more) and is_valid(first_frame(input + more)) { succeeds }
  }

  prove every more: List<u8> {
    if has_frame(input + more) and is_valid(first_frame(input + more)) { starts_well(input) }
  } by {
    valid_frames_start_well(input, more)
  }

  var frame = cursor.new(input)
  (letter, body) = read_frame(edit frame) catch cursor.Error(e) {
    if e.kind is :truncated { return none }
    fail BadFrame {}
  }

  var fields = cursor.new(body)
  request = read_request(letter, edit fields) catch _ { fail BadFrame {} }
  if not fields.is_at_end() { fail BadFrame {} }
  (request, frame.position())
}

// The request is what PROTOCOL.md says that the frame asks for.
pub spec fn means(frame: Frame, request: Request) -> Bool {
  Frame { letter, body } = frame
  number = first_number(body)
  rest = after_number(body)
  match request {
    :host(width, height, name) => letter == 'h'
      and width == number
      and height == first_number(rest)
      and name.bytes == after_number(rest)
    :join(invitation, name) =>
      letter == 'j' and invitation.size == 32 and invitation.bytes + name.bytes == body
    :resume(invitation, token, given) => letter == 'r'
      and body.size >= 64
      and invitation == body[..32]
      and token == body[32..64]
      and given == first_number(body[64..])
    :output(bytes) => letter == 'o' and bytes == body
    :resize(width, height) => letter == 's' and width == number and height == first_number(rest)
    :resize_past_limits => letter == 's' and not is_screen_size(number, first_number(rest))
    :confirm(repaint) => letter == 'c' and repaint == number
    :keys(strokes) => letter == 'k' and strokes.turn == number and strokes.keys == rest
    :give_keyboard(to) => letter == 'g' and to == number
    :point(row) => letter == 'p' and body.size > 0 and row == number
    :stop_pointing => letter == 'p' and body.size == 0
    :replace_invitation => letter == 'i'
    :ask_for_token => letter == 'a'
    :quit => letter == 'q'
  }
}

// The frame is one that PROTOCOL.md allows, from some client at some time.
pub spec fn is_valid(frame: Frame) -> Bool {
  Frame { letter, body } = frame
  rest = after_number(body)
  has_count = has_number(body) and first_number(body) <= 1 << 56
  has_size = has_number(body) and has_number(rest)
  body.size <= 65_536 and match letter {
    'h' => has_size
      and is_screen_size(first_number(body), first_number(rest))
      and is_name(after_number(rest))
    'j' => body.size >= 32 and body[..32].utf8() is not none and is_name(body[32..])
    'r' => body.size >= 64
      and has_number(body[64..])
      and first_number(body[64..]) <= 1 << 56
      and after_number(body[64..]).size == 0
    'o' => true
    's' => has_size and after_number(rest).size == 0
    'c' | 'g' => has_count and rest.size == 0
    'k' => has_count
    'p' => body.size == 0 or (has_count and rest.size == 0)
    'i' | 'a' | 'q' => body.size == 0
    else => false
  }
}

// Nothing is wrong with as much of the first frame as has arrived.
spec fn starts_well(input: [u8]) -> Bool {
  input.size == 0
    or (input[0] is 'a'..='z'
      and (not has_number(input[1..]) or first_number(input[1..]) <= 65_536)
      and (not has_frame(input) or is_valid(first_frame(input))))
}

proof fn valid_frames_start_well(input: [u8], more: [u8]) {
  claim if has_frame(input + more) and is_valid(first_frame(input + more)) { starts_well(input) }

  if input.size > 0 and has_number(input[1..]) { wire.number_stays(input[1..], more) }
}

spec fn is_name(bytes: [u8]) -> Bool {
  1 <= bytes.size <= 64
    and bytes.utf8() is some(text)
    and not text.chars.any(c => c.is_unsafe_to_print())
}

spec fn is_screen_size(width: Int, height: Int) -> Bool { 2 <= width <= 500 and 1 <= height <= 200 }

fn read_frame(edit frame: Cursor) -> (u8, [u8]) {
  letter = frame.u8()
  if letter is not 'a'..='z' { fail BadFrame {} }
  size = frame.varint()
  if size > max_body_size { fail BadFrame {} }
  (letter, frame.bytes(Int(size)))
}

fn read_request(letter: u8, edit fields: Cursor) -> Request {
  claim if succeeds { means(Frame { letter, body: old fields.rest }, result) }
  claim if is_valid(Frame { letter, body: old fields.rest }) { succeeds and fields.rest.size == 0 }

  match letter {
    'h' => {
      (width, height) = read_dimensions(edit fields) else fail BadFrame {}
      :host(width, height, read_name(edit fields))
    }
    'j' => {
      invitation = fields.bytes(secret_size).utf8() else fail BadFrame {}
      :join(invitation, read_name(edit fields))
    }
    'r' => {
      invitation = fields.bytes(secret_size)
      token = fields.bytes(secret_size)
      :resume(invitation, token, read_number(edit fields))
    }
    'o' => :output(fields.bytes(fields.remaining()))
    's' => {
      (width, height) = read_dimensions(edit fields) else return :resize_past_limits
      :resize(width, height)
    }
    'c' => :confirm(read_number(edit fields))
    'k' => :keys(Keystrokes {
      turn: read_number(edit fields),
      keys: fields.bytes(fields.remaining()),
    })
    'g' => :give_keyboard(read_number(edit fields))
    'p' => if fields.is_at_end() { :stop_pointing } else { :point(read_number(edit fields)) }
    'i' => :replace_invitation
    'a' => :ask_for_token
    'q' => :quit
    else => fail BadFrame {}
  }
}

fn read_number(edit fields: Cursor) -> Size { Size.of(fields.varint()) else fail BadFrame {} }

// Reads both numbers, and returns none if either is outside the limits.
fn read_dimensions(edit fields: Cursor) -> (Width, Height)? {
  width = fields.varint()
  height = fields.varint()
  (try Width.of(width), try Height.of(height))
}

fn read_name(edit fields: Cursor) -> Name {
  text = fields.bytes(fields.remaining()).utf8() else fail BadFrame {}
  Name.of(text) else fail BadFrame {}
}
