test "every character that composes with an earlier one can attach" {
  for code in 0..0x20000 {
    c = Char.of(u32(code)) else continue
    parts = decomposed([c])
    expect parts[1..].all(can_attach) and can_attach(c) == can_attach(parts[0])
  }
}
