// Proves that it doesn't matter how the host's output is cut into frames.
part of intake

// Wherever the host cuts its output into two frames, they do what one would.
pub proof fn framing_is_ignored(
  start: Terminal,
  earlier: [Frame],
  first: [u8],
  second: [u8],
  later: [Frame],
) {
  spec cut = earlier + [Frame { letter: 'o', body: first }, Frame { letter: 'o', body: second }]
  spec whole = earlier + [Frame { letter: 'o', body: first + second }]
  claim after_frames(start, cut + later) == after_frames(start, whole + later)

  if later.size > 0 {
    framing_is_ignored(start, earlier, first, second, later[..later.size - 1])
  } else {
    // Two frames are two writes to the terminal.
    terminal.split_is_ignored(after_frames(start, earlier), first, second)
  }
}
