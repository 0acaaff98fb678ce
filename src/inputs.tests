// These are the ranges in Unicode's own lists.
table is_refused(code: Int) -> Bool {
  // Control characters
  0..=0x1f or 0x7f..=0x9f => true
  // The rest of White_Space, but for the plain space
  0xa0 or 0x1680 or 0x2000..=0x200a or 0x2028 or 0x2029 or 0x202f or 0x205f or 0x3000 => true
  // Default_Ignorable_Code_Point
  0xad or 0x34f or 0x61c or 0x115f or 0x1160 or 0x17b4 or 0x17b5 or 0x180b..=0x180f => true
  0x200b..=0x200f or 0x202a..=0x202e or 0x2060..=0x206f or 0x3164 => true
  0xfe00..=0xfe0f or 0xfeff or 0xffa0 or 0xfff0..=0xfff8 => true
  0x1bca0..=0x1bca3 or 0x1d173..=0x1d17a or 0xe0000..=0xe0fff => true
  else                    => false
}

test "a name may hold any character but those that the rule lists" {
  for code in 0..=0x10ffff {
    c = Char.of(u32(code)) else continue
    expect (Name.read("a{c}b") is none) == is_refused(code)
  }
}

fn is_same(typed: Str, saved: Str) -> Bool {
  name = Name.read(typed) else panic("the test's names are allowed")
  name.is_among([saved])
}

test "names are compared by Unicode's full case folding" {
  expect is_same("STRA\u{1e9e}E", "strasse")
  expect is_same("Paci\u{fb01}c", "PACIFIC")
  expect is_same("οδος", "ΟΔΟΣ")

  // The iota below folds to a letter, so the accents have to be put in order first.
  expect is_same("\u{1fb4}", "\u{391}\u{345}\u{301}")
  expect not is_same("\u{131}", "I")
  expect not is_same("\u{410}lpina", "Alpina")
}
