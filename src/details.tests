import ./sections { Settings }
import ./testing/builders { ann, summary_of }

// These take `bytes` of the quota, and differ from those with another `letter`.
fn weighing(bytes: Int, letter: Str) -> Digested {
  var settings: Settings = Map()
  (full, rest) = ((bytes - 256 - 65) / 4_000, (bytes - 256 - 65) % 4_000)
  for i in 0..full { settings[i.zero_pad(4)] = letter.repeat(4_000 - 64 - 4) }
  settings[letter] = letter.repeat(rest)
  Digested(settings)
}

test "a share is exactly 16,000,000 bytes, and counts repeated details once" {
  (a, b, awaited) = (weighing(5_000_000, "a"), weighing(10_000_000, "b"), weighing(900, "c"))
  is_over = each(false, true)
  last = weighing(if is_over { 1_000_001 } else { 1_000_000 }, "d")
  summary = summary_of([a, b, a, awaited, last, last])

  // It makes no difference who sent them.
  var state = State {}
  save(edit state, ann(), summary, a)
  save(edit state, ann(), summary_of([b]), b)
  if is_over {
    expect save(edit state, ann(), summary, last) fails error.Error { status: 409, .. }
  } else {
    save(edit state, ann(), summary, last)
    expect state.details.sum_by(it => it.weight, "ann") == 16_000_000
  }
}

test "a machine that's over its share can repeat an upload, but can't add one" {
  (a, b, small) = (weighing(9_000_000, "a"), weighing(9_000_000, "b"), weighing(900, "c"))
  var state = State {}
  for it in [a, b] { save(edit state, ann(), summary_of([it]), it) }
  summary = summary_of([a, b, small])
  save(edit state, ann(), summary, a)
  expect state.details.size() == 2
  expect save(edit state, ann(), summary, small) fails error.Error { status: 409, .. }
}
