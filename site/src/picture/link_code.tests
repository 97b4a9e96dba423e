test "a code reads back, without the locks" (specimen: Specimen) {
  expect decode(encode(specimen)) == Specimen { ..specimen, fern: specimen.fern.unlocked() }
}

test "a code is refused wherever it's cut" (specimen: Specimen) {
  code = encode(specimen)
  for size in 0..code.size { expect decode(code.first_bytes(size)) is none }
}

test "an older code, which has no size, reads back too" (specimen: Specimen) {
  frames = specimen.fern.frames().map(it => "_{it.a}.{it.b}.{it.c}.{it.d}.{it.e}.{it.f}")
  expect decode("{specimen.mineral.name}{frames.join("")}")
    == Specimen { ..specimen, fern: specimen.fern.unlocked() }
}

test "a code that's damaged or breaks a rule is refused" {
  (frame, has_size) = ("_5000.0.0.5000.0.0", each(true, false))
  expect decode(code_of("iron{frame}{frame}", has_size)) is not none
  expect decode(code_of("gold{frame}{frame}", has_size)) is none
  expect decode(code_of("iron{frame.repeat(each(0, 1, 9))}", has_size)) is none
  damaged = each("", "1.2.3.4.5", "1.2.3.4.5.x", "8000.3000.3000.8000.0.0")
  expect decode(code_of("iron{frame}_{damaged}", has_size)) is none
}

fn code_of(body: Str, has_size: Bool) -> Text {
  if has_size { "{body.size}_{body}" } else { body }
}
