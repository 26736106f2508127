// Splits a terminal's output into characters and codes. It's given one byte at a time and keeps
// whatever is unfinished, so it can't tell where the output was split.

const max_parameters = 32
const bell: u8 = 0x07
const cancel: u8 = 0x18
const substitute: u8 = 0x1a
const escape: u8 = 0x1b
const delete: u8 = 0x7f
pub const replacement: Char = '\u{fffd}'

pub type Code =
  | print(Char)
  | control(u8)                                  // such as a line feed
  | escaped(u8)                                  // ESC and this byte
  | charset(u8)                                  // ESC ( and this byte
  | sequence(letter: u8, parameters: List<u16>)  // ESC [ 1 ; 2 H
  | private_mode(letter: u8, modes: List<u16>)   // ESC [ ? 25 h
  | repeat(parameters: List<u16>)                // ESC [ 3 b, straight after a character

type State =
  | ground
  | in_char
  | after_escape
  | in_charset
  | in_unknown_escape
  | in_sequence
  | in_private_sequence
  | in_unknown_sequence
  | in_string  // such as a window's title

pub type Parser {
  state: State = :ground,
  char_bytes: List<u8> = [],
  parameters: List<u16> = [],
  follows_char: Bool = false,  // Nothing has come since a character but the start of one sequence.
}
  // No output, however long a code it leaves unfinished, makes the parser grow.
  claim @char_bytes.size <= 3 and @parameters.size <= max_parameters

pub fn Parser.new() -> Parser { Parser {} }

// Returns whether `byte` interrupts a character, which `read` will then drop.
pub fn Parser.is_cut_off_by(self, byte: u8) -> Bool {
  @state is :in_char and byte is not 0x80..=0xbf
}

// Returns the code that `byte` completes.
pub fn Parser.read(edit self, byte: u8) -> Code? {
  if @is_cut_off_by(byte) {
    @state = :ground
    @follows_char = true  // It counts as the replacement character.
  }

  was_between_codes = @state is :ground
  code = @advance(byte)
  @follows_char = match code {
    some(complete) => complete is :print(_)
    none => @follows_char
      and if byte == escape { was_between_codes } else { @state is :in_sequence }
  }

  code
}

fn Parser.advance(edit self, byte: u8) -> Code? {
  if byte == escape { return @enter(:after_escape) }
  if byte == cancel or byte == substitute { return @enter(:ground) }
  if byte == delete { return none }
  if byte < ' ' and @state is not :in_string { return :control(byte) }

  match @state {
    :ground => @read_plain(byte)
    :in_char => @continue_char(byte)
    :after_escape => @read_escaped(byte)
    :in_charset => @read_charset(byte)
    :in_unknown_escape => if byte >= '0' { @enter(:ground) } else { none }
    :in_sequence | :in_private_sequence => @continue_sequence(byte)
    :in_unknown_sequence => if is_final(byte) { @enter(:ground) } else { none }
    :in_string => if byte == bell { @enter(:ground) } else { none }
  }
}

fn Parser.enter(edit self, state: State) -> Code? {
  @state = state
  @char_bytes.clear()
  @parameters.clear()
  none
}

fn Parser.read_plain(edit self, byte: u8) -> Code? {
  if byte < 0x80 { return :print(Char(byte)) }
  if byte is not 0xc2..=0xf4 { return :print(replacement) }
  @state = :in_char
  @char_bytes = [byte]
  none
}

fn Parser.continue_char(edit self, byte: u8) -> Code? {
  @char_bytes.push(byte)
  size = if @char_bytes[0] < 0xe0 { 2 } else if @char_bytes[0] < 0xf0 { 3 } else { 4 }
  if @char_bytes.size < size { return none }
  (char, _) = @char_bytes.decode_char(0) else (replacement, 0)
  @char_bytes.clear()
  @state = :ground
  :print(char)
}

fn Parser.read_escaped(edit self, byte: u8) -> Code? {
  match byte {
    '[' => @enter(:in_sequence)
    ']' | 'P' | 'X' | '^' | '_' => @enter(:in_string)
    '(' => @enter(:in_charset)
    ' '..='/' => @enter(:in_unknown_escape)
    else => {
      @state = :ground
      :escaped(byte)
    }
  }
}

fn Parser.read_charset(edit self, byte: u8) -> Code? {
  if byte < '0' { return @enter(:in_unknown_escape) }
  @state = :ground
  :charset(byte)
}

fn Parser.continue_sequence(edit self, byte: u8) -> Code? {
  if is_final(byte) {
    parameters = replace(edit @parameters, [])
    is_private = replace(edit @state, :ground) is :in_private_sequence
    if is_private { return :private_mode(byte, parameters) }
    return if byte == 'b' and @follows_char {
      :repeat(parameters)
    } else {
      :sequence(byte, parameters)
    }
  }

  if @parameters.is_empty() {
    if byte == '?' and @state is :in_sequence { return @enter(:in_private_sequence) }
    @parameters.push(0)
  }

  match byte {
    '0'..='9' => {
      // A huge number means "as far as possible", as it does to any terminal.
      edit last = @parameters[@parameters.size - 1]
      last = u16(min(Int(last) * 10 + Int(byte - '0'), 0xffff))
    }
    ';' if @parameters.size < max_parameters => @parameters.push(0)
    else => @state = :in_unknown_sequence
  }

  none
}

fn is_final(byte: u8) -> Bool { byte is '@'..='~' }
