test "the air holds only so much, and clears in a few seconds" (kind: Kind) {
  var air = Air()
  air.release(kind, vec2(0, 0), 500)
  expect air.motes.size == most_motes
  for _ in 0..25 { air.pass_time(0.2) }
  expect air.motes.is_empty()
}

test "motes appear where they're released, and as many as were asked for" (kind: Kind, count: u8) {
  var air = Air()
  air.release(kind, vec2(3, 4), F32(count))
  expect air.motes.size == count
  expect air.motes.all(mote => mote.kind == kind and mote.at == vec2(3, 4))
}

test "fractions of a mote add up" {
  var air = Air()
  for _ in 0..1000 { air.release(:steam, vec2(0, 0), 0.1) }
  expect 70 < air.motes.size < 130
}

test "a fern flares and smokes for about two seconds, at any frame rate" {
  rate = each(5, 30, 120)
  var air = Air()
  air.light_fern(vec2(3, 4))
  for frame in 1..=4 * rate {
    air.pass_time(1 / F32(rate))
    (flames, smoke) =
      (air.motes.any(it => it.kind == :fern_flame), air.motes.any(it => it.kind == :fern_smoke))
    if 0.3 < F32(frame) / F32(rate) < 1.8 { expect flames and smoke }
    if F32(frame) / F32(rate) > 2.7 { expect not flames }
  }

  expect air.motes.is_empty()
}
