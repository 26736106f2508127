// Each step sends `size` cubed bytes, which is up to 216,000.
data Step { size: u8 } where size <= 60
type Steps = List<Step> where it.size <= 24

test "the server goes back 1,048,576 bytes, but not into keys that it skipped" (
  skipped: u16,
  steps: Steps,
  back: u32,
) {
  var sent = SentKeys(), kept = List<u8>()
  sent.add("before")
  sent.skip(skipped)
  for step in steps {
    keys = List.filled_by(Int(step.size).pow(3), i => u8((kept.size + i) % 251))
    sent.add(keys)
    kept.extend(keys)
  }

  total = 6 + Int(skipped) + kept.size
  furthest = min(kept.size, 1_048_576)
  expect sent.total == total
  expect not sent.can_rewind_to(total + 1) and not sent.can_rewind_to(total - furthest - 1)
  for count in [0, Int(back) % (furthest + 1), furthest] {
    expect sent.after(total - count) == kept.last_items(count)
  }
}
