// Unicode's White_Space property.
fn is_white_space(code: Int) -> Bool {
  code is 9..=13 | 32 | 0x85 | 0xa0 | 0x1680 | 0x2000..=0x200a
    or code is 0x2028 | 0x2029 | 0x202f | 0x205f | 0x3000
}

test "a name may have any character inside it, and any but white space at an end" {
  for code in 0..=0x1_00ff {
    char = Char.of(u32(code)) else continue
    expect Name.of("a{char}b") is not none
    expect (Name.of("{char}a") is none) == is_white_space(code)
    expect (Name.of("a{char}") is none) == is_white_space(code)
  }
}
