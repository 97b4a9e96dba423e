test "a code reads back, without the locks" (specimen: Specimen) {
  expect decode(encode(specimen)) == Specimen { ..specimen, fern: specimen.fern.unlocked() }
}

test "a code is refused wherever it's cut" (specimen: Specimen) {
  code = encode(specimen)
  for size in 0..code.size { expect decode(code.first_bytes(size)) is none }
}

test "a code that's damaged or breaks a rule is refused" {
  frame = "_5000.0.0.5000.0.0"
  expect decode("iron{frame}{frame}") is not none
  expect decode("gold{frame}{frame}") is none
  expect decode("iron{frame.repeat(each(0, 1, 9))}") is none
  expect decode("iron{frame}_{each("", "1.2.3.4.5", "1.2.3.4.5.x", "8000.3000.3000.8000.0.0")}")
    is none
}
