// Writes the frames that the server sends.
import cursor
import ./keyboard { Turn }
import ./repaint { Repaint }
import ./repaint_bytes { bytes_for, number_bytes, put_numbers, put_repaint }
import ./session { Member, MemberId, Pointer }
import ./wire { Frame, bodies_in, frames_in, has_only, is_whole }

pub type Goodbye =
  | left
  | replaced
  | host_left
  | bad_frame
  | no_such_session
  | cannot_resume
  | session_full
  | server_full
  | timed_out
  | shutting_down

pub type Refusal =
  | not_your_turn
  | not_yours_to_pass
  | no_such_member
  | no_such_row
  | bad_size
  | server_full

// The answer to one request.
pub type Reply = refused(Refusal) | receipt(count: Int, token: Text)

pub fn welcome(member: MemberId, invitation: Str) -> List<u8> {
  claim has_only(result, 'W') and bodies_in(result, 'W') == [welcome_body(member, invitation)]

  var body = List<u8>()
  put_numbers(edit body, [member])
  body.extend(invitation)
  frame('W', body)
}

pub fn members(present: [Member]) -> List<u8> {
  claim has_only(result, 'M') and bodies_in(result, 'M') == [members_body(present)]

  var body = List<u8>()
  for member in present {
    put_numbers(edit body, [member.id])
    cursor.put_length_prefixed(edit body, member.name)
  }

  frame('M', body)
}

pub fn away(absent: [MemberId]) -> List<u8> {
  claim has_only(result, 'D') and bodies_in(result, 'D') == [away_body(absent)]

  var body = List<u8>()
  for member in absent { put_numbers(edit body, [member]) }
  frame('D', body)
}

pub fn repaint(number: Int, difference: Repaint) -> List<u8> {
  claim has_only(result, 'R')
    and bodies_in(result, 'R') == [number_bytes(number) + bytes_for(difference)]

  var body = List<u8>()
  put_numbers(edit body, [number])
  put_repaint(edit body, difference)
  frame('R', body)
}

pub fn turn(current: Turn) -> List<u8> {
  claim has_only(result, 'T') and bodies_in(result, 'T') == [turn_body(current)]

  var body = List<u8>()
  put_numbers(edit body, [current.holder, current.number])
  frame('T', body)
}

pub fn keys(typed: [u8]) -> List<u8> { frame('K', typed) }

pub fn pointers(shown: [Pointer]) -> List<u8> {
  var body = List<u8>()
  for pointer in shown { put_numbers(edit body, [pointer.member, pointer.row]) }
  frame('P', body)
}

pub fn reply(answer: Reply) -> List<u8> {
  match answer {
    :refused(reason) => frame('N', reason.name)
    :receipt(count, token) => {
      var body = List<u8>()
      put_numbers(edit body, [count])
      body.extend(token)
      frame('A', body)
    }
  }
}

pub fn goodbye(reason: Goodbye) -> List<u8> { frame('B', reason.name) }

// These are the bodies as PROTOCOL.md gives them.
pub spec fn welcome_body(member: MemberId, invitation: Str) -> [u8] {
  number_bytes(member) + invitation.bytes
}

pub spec fn members_body(present: [Member]) -> [u8] {
  present.flat_map(
    member => number_bytes(member.id) + number_bytes(member.name.size) + member.name.bytes
  )
}

pub spec fn away_body(absent: [MemberId]) -> [u8] {
  absent.flat_map(member => number_bytes(member))
}

pub spec fn turn_body(current: Turn) -> [u8] {
  number_bytes(current.holder) + number_bytes(current.number)
}

fn frame(letter: u8, body: [u8]) -> List<u8> {
  claim is_whole(result) and frames_in(result) == [Frame { letter, body }]
  claim has_only(result, letter) and bodies_in(result, letter) == [body]

  var bytes: List<u8> = [letter]
  cursor.put_length_prefixed(edit bytes, body)
  bytes
}
