// A client for the tests. It's written from PROTOCOL.md, and uses none of the server's encoders.
import cursor { Cursor }
import leb128
import net
import tasks
import server/scenarios { write_bytes }

pub type Notice =
  | welcome(member: Int, invitation: Text)
  | receipt(count: Int, token: Text)
  | members(List<(Int, Text)>)
  | away(List<Int>)
  | repaint(number: Int, bytes: List<u8>)
  | turn(holder: Int, number: Int)
  | keys(Text)
  | pointers(List<(Int, Int)>)
  | refused(Text)
  | goodbye(Text)

pub fn frame(letter: u8, numbers: [Int] = [], rest: [u8] = []) -> List<u8> {
  var body = List<u8>(), bytes: List<u8> = [letter]
  for number in numbers { leb128.put(edit body, u64(number)) }
  cursor.put_length_prefixed(edit bytes, concat([body, rest]))
  bytes
}

pub fn keys(turn: Int, typed: Str) -> List<u8> { frame('k', [turn], typed) }

pub fn give(to: Int) -> List<u8> { frame('g', [to]) }

pub fn resumption(invitation: [u8], token: [u8], number: Int) -> List<u8> {
  var body = concat([invitation, token])
  leb128.put(edit body, u64(number))
  frame('r', [], body)
}

// Sends bytes on the named connection, and returns what arrives within a second.
pub fn send(connection: Str, bytes: [u8]) -> List<Notice> {
  notices_in(write_bytes(connection, bytes, 1s).bytes())
}

pub fn receive(connection: Str) -> List<Notice> { send(connection, []) }

// A connection that only reads when it's asked to, where a named one reads at every write.
pub type Socket { connection: net.Conn }

pub fn Socket.new() -> Socket { Socket { connection: net.connect("127.0.0.1", 8090) } }

pub fn Socket.write(self, bytes: [u8]) { expect Net.write(@connection, bytes) is :sent }

pub fn Socket.close_sending_side(self) { Net.shutdown(@connection) }

// Returns what arrives until the server has closed, or has been silent for a second.
pub fn Socket.read(self) -> List<Notice> {
  var bytes = List<u8>()
  while tasks.limit_waits(1s, () => Net.read(@connection, edit bytes, 64 << 10)) is :ok(_) {}
  notices_in(bytes)
}

// Reads at that pace until nothing has arrived for a second.
pub fn Socket.read_slowly(self, bytes_per_second: Int) -> List<Notice> {
  var bytes = List<u8>()
  while tasks.limit_waits(1s, () => Net.read(@connection, edit bytes, bytes_per_second))
      is :ok(size) {
    _ = tasks.sleep(1s * size / bytes_per_second)
  }

  notices_in(bytes)
}

fn notices_in(bytes: [u8]) -> List<Notice> {
  var frames = cursor.new(bytes), notices = List<Notice>()
  while not frames.is_at_end() {
    letter = frames.u8()
    notices.push(read_notice(letter, frames.length_prefixed()))
  }

  notices
}

fn read_notice(letter: u8, body: [u8]) -> Notice {
  var fields = cursor.new(body)
  match letter {
    'W' => :welcome(number(edit fields), fields.rest.utf8_lossy())
    'A' => :receipt(number(edit fields), fields.rest.utf8_lossy())
    'M' => {
      var members = List<(Int, Text)>()
      while not fields.is_at_end() {
        members.push((number(edit fields), fields.length_prefixed().utf8_lossy()))
      }

      :members(members)
    }
    'D' => {
      var absent = List<Int>()
      while not fields.is_at_end() { absent.push(number(edit fields)) }
      :away(absent)
    }
    'R' => :repaint(number(edit fields), fields.rest)
    'T' => :turn(number(edit fields), number(edit fields))
    'K' => :keys(body.utf8_lossy())
    'P' => {
      var pointers = List<(Int, Int)>()
      while not fields.is_at_end() { pointers.push((number(edit fields), number(edit fields))) }
      :pointers(pointers)
    }
    'N' => :refused(body.utf8_lossy())
    'B' => :goodbye(body.utf8_lossy())
    else => panic("unknown letter")
  }
}

fn number(edit fields: Cursor) -> Int { Int(fields.varint()) }
