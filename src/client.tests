// A client for the tests. It's written from PROTOCOL.md, and uses none of the server's encoders.
import cursor { Cursor }
import leb128
import server/scenarios { write_bytes }

pub type Notice =
  | welcome(member: Int, invitation: Text)
  | held(count: Int, token: Text)
  | members(List<(Int, Text)>)
  | away(List<Int>)
  | repaint(number: Int, bytes: List<u8>)
  | turn(holder: Int, number: Int)
  | keys(Text)
  | pointers(List<(Int, Int)>)
  | refused(Text)
  | goodbye(Text)

pub fn frame(letter: u8, numbers: [Int] = [], rest: [u8] = []) -> List<u8> {
  var body = List<u8>(), bytes: List<u8> = [letter]
  for number in numbers { leb128.put(edit body, u64(number)) }
  cursor.put_length_prefixed(edit bytes, concat([body, rest]))
  bytes
}

// Sends bytes on the named connection, and returns what arrives within a second.
pub fn send(connection: Str, bytes: [u8]) -> List<Notice> {
  reply = write_bytes(connection, bytes, 1s).bytes()
  var frames = cursor.new(reply), notices = List<Notice>()
  while not frames.is_at_end() {
    letter = frames.u8()
    notices.push(read_notice(letter, frames.length_prefixed()))
  }

  notices
}

pub fn receive(connection: Str) -> List<Notice> { send(connection, []) }

fn read_notice(letter: u8, body: [u8]) -> Notice {
  var fields = cursor.new(body)
  match letter {
    'W' => :welcome(number(edit fields), fields.rest.utf8_lossy())
    'A' => :held(number(edit fields), fields.rest.utf8_lossy())
    'M' => {
      var members = List<(Int, Text)>()
      while not fields.is_at_end() {
        members.push((number(edit fields), fields.length_prefixed().utf8_lossy()))
      }

      :members(members)
    }
    'D' => {
      var absent = List<Int>()
      while not fields.is_at_end() { absent.push(number(edit fields)) }
      :away(absent)
    }
    'R' => :repaint(number(edit fields), fields.rest)
    'T' => :turn(number(edit fields), number(edit fields))
    'K' => :keys(body.utf8_lossy())
    'P' => {
      var pointers = List<(Int, Int)>()
      while not fields.is_at_end() { pointers.push((number(edit fields), number(edit fields))) }
      :pointers(pointers)
    }
    'N' => :refused(body.utf8_lossy())
    'B' => :goodbye(body.utf8_lossy())
    else => panic("unknown letter")
  }
}

fn number(edit fields: Cursor) -> Int { Int(fields.varint()) }
