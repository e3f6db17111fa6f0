test "the air holds only so much, and clears in a few seconds" (kind: Kind) {
  var air = Air()
  air.release(kind, vec2(0, 0), 500)
  expect air.motes.size == most_motes
  for _ in 0..25 { air.pass_time(0.2) }
  expect air.motes.is_empty()
}

test "motes appear where they're released, and as many as were asked for" (kind: Kind, count: u8) {
  var air = Air()
  air.release(kind, vec2(3, 4), F32(count))
  expect air.motes.size == count
  expect air.motes.all(mote => mote.kind == kind and mote.at == vec2(3, 4))
}

test "fractions of a mote add up" {
  var air = Air()
  for _ in 0..1000 { air.release(:steam, vec2(0, 0), 0.1) }
  expect 70 < air.motes.size < 130
}
