// How PROTOCOL.md says to read numbers and frames. Only claims use this, to say what bytes mean,
// and it shares nothing with the code that they're about.
import leb128

pub spec data Frame { letter: u8, body: List<u8> }

pub spec fn has_number(bytes: [u8]) -> Bool { leb128.end(bytes, 0) > 0 }

pub spec fn first_number(bytes: [u8]) -> Int { Int(leb128.first(bytes)) }

pub spec fn after_number(bytes: [u8]) -> [u8] { bytes[leb128.end(bytes, 0)..] }

pub spec fn has_frame(bytes: [u8]) -> Bool {
  bytes.size > 0
    and has_number(bytes[1..])
    and first_number(bytes[1..]) <= after_number(bytes[1..]).size
}

pub spec fn first_frame(bytes: [u8]) -> Frame {
  require has_frame(bytes)

  Frame { letter: bytes[0], body: after_number(bytes[1..])[..first_number(bytes[1..])] }
}

pub spec fn after_frame(bytes: [u8]) -> [u8] {
  require has_frame(bytes)
  claim result.size < bytes.size

  after_number(bytes[1..])[first_number(bytes[1..])..]
}

// Returns the frames that have wholly arrived.
pub spec fn frames_in(bytes: [u8]) -> List<Frame> {
  decreases bytes.size

  if has_frame(bytes) { [first_frame(bytes)] + frames_in(after_frame(bytes)) } else { [] }
}

// The bytes end where a frame does.
pub spec fn is_whole(bytes: [u8]) -> Bool {
  decreases bytes.size

  bytes.size == 0 or (has_frame(bytes) and is_whole(after_frame(bytes)))
}

// Returns the bodies of the frames that have that letter.
pub spec fn bodies_in(bytes: [u8], letter: u8) -> List<List<u8>> {
  opaque

  frames_in(bytes).filter(frame => frame.letter == letter).map(frame => frame.body)
}

pub proof fn number_reads_back(number: Int, rest: [u8]) {
  require 0 <= number < 1 << 64

  spec bytes = leb128.encoding(number) + rest
  claim has_number(bytes) and first_number(bytes) == number and after_number(bytes) == rest
}

// What arrives later doesn't change a frame that's already whole.
pub proof fn frame_stays(bytes: [u8], more: [u8]) {
  require has_frame(bytes)
  claim has_frame(bytes + more) and first_frame(bytes + more) == first_frame(bytes)
  claim after_frame(bytes + more) == after_frame(bytes) + more

  number_stays(bytes[1..], more)
}

pub proof fn number_stays(bytes: [u8], more: [u8]) {
  require has_number(bytes)
  claim has_number(bytes + more) and first_number(bytes + more) == first_number(bytes)
  claim after_number(bytes + more) == after_number(bytes) + more

  end_stays(bytes, more, 0)
  value_stays(bytes, more, leb128.end(bytes, 0))
}

pub proof fn frame_stands_alone(bytes: [u8]) {
  require has_frame(bytes)

  spec alone = bytes[..bytes.size - after_frame(bytes).size]
  claim is_whole(alone) and frames_in(alone) == [first_frame(bytes)]

  end_of_prefix(bytes[1..], alone.size - 1, 0)
  value_stays(alone[1..], after_frame(bytes), leb128.end(bytes[1..], 0))
}

proof fn end_of_prefix(bytes: [u8], size: Int, at: Int) {
  require 0 < leb128.end(bytes, at) <= size <= bytes.size
  decreases 10 - at
  claim at < leb128.end(bytes, at) and leb128.end(bytes[..size], at) == leb128.end(bytes, at)

  if bytes[at] >= 128 { end_of_prefix(bytes, size, at + 1) }
}

proof fn end_stays(bytes: [u8], more: [u8], at: Int) {
  require leb128.end(bytes, at) > 0
  decreases 10 - at
  claim leb128.end(bytes + more, at) == leb128.end(bytes, at)

  if bytes[at] >= 128 { end_stays(bytes, more, at + 1) }
}

proof fn value_stays(bytes: [u8], more: [u8], size: Int) {
  require 0 <= size <= bytes.size
  claim leb128.value(bytes + more, size) == leb128.value(bytes, size)

  if size > 0 { value_stays(bytes, more, size - 1) }
}

pub proof fn frames_join(first: [u8], second: [u8]) {
  require is_whole(first)
  decreases first.size
  claim frames_in(first + second) == frames_in(first) + frames_in(second)
  claim is_whole(first + second) == is_whole(second)

  if first.size > 0 {
    frame_stays(first, second)
    frames_join(after_frame(first), second)
  }
}

pub proof fn bodies_join(first: [u8], second: [u8], letter: u8) {
  require is_whole(first), is_whole(second)

  about bodies_in(first + second, letter)
  claim bodies_in(first + second, letter) == bodies_in(first, letter) + bodies_in(second, letter)

  frames_join(first, second)
}

pub proof fn whole_join(first: [u8], second: [u8]) {
  require is_whole(first), is_whole(second)

  about is_whole(first + second)
  claim is_whole(first + second)

  frames_join(first, second)
}

// The bytes are whole frames, and all have that letter.
pub spec fn has_only(bytes: [u8], letter: u8) -> Bool {
  is_whole(bytes) and every other: u8 { other == letter or bodies_in(bytes, other) == [] }
}
