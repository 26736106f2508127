// The frames that have been made for a connection, and that its socket has yet to take.
import server/listener { Connection }

const max_read_ahead = 256 << 10

pub type Outbox { pub readonly unsent: List<u8> = [] }

pub fn Outbox.new() -> Outbox { Outbox {} }

pub fn Outbox.add(edit self, take frames: List<u8>) {
  claim @unsent == old @unsent + frames

  @unsent.append(frames)
}

// Sends what the socket has room for, without waiting. Returns whether that was anything.
pub fn Outbox.send_some(edit self, connection: Connection) -> Bool fails listener.EndReason {
  // Just what was sent is taken out, so no byte is lost or sent twice.
  claim before Net.write_some(_, bytes) { bytes == old @unsent }
  claim Net.write_some.calls.size <= 1
  claim if last Net.write_some returned :sent(size) {
    @unsent == (old @unsent)[size..]
  } else {
    @unsent == old @unsent
  }

  if @unsent.is_empty() { return false }
  :sent(size) = Net.write_some(connection.socket, @unsent) else fail listener.EndReason.aborted
  if size > 0 { @unsent = copy @unsent[size..] }
  size > 0
}

// Waits until all of it is sent. Input that arrives meanwhile is kept for later.
pub fn Outbox.flush(edit self, edit connection: Connection) fails listener.EndReason {
  claim before Connection.send_while_reading(_, bytes, _) { bytes == old @unsent }
  claim Connection.send_while_reading.calls.size == Int(old @unsent.size > 0)
  claim @unsent == []

  if @unsent.is_empty() { return }
  connection.send_while_reading(replace(edit @unsent, []), max_read_ahead)
}
