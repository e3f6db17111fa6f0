test "the air holds only so much, and clears in a few seconds" (kind: Kind) {
  var air = Air()
  air.release(kind, vec2(0, 0), 500)
  expect air.motes.size == most_motes
  for _ in 0..25 { air.pass_time(0.2) }
  expect air.motes.is_empty()
}

test "fractions of a mote add up" {
  var air = Air()
  for _ in 0..1000 { air.release(:steam, vec2(0, 0), 0.1) }
  expect 70 < air.motes.size < 130
}
