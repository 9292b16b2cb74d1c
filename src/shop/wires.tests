// `to_name` panics if what it returns isn't a Name.
test "any character makes a name, alone or beside a letter, unless a label can't have it" {
  for code in 0..=0x10ffff {
    char = Char.of(u32(code)) else continue
    for text in ["{char}", "{char}a{char}"] {
      label = Label.of(text) else continue
      name = to_name(label)
      expect to_name(name) == name
    }
  }
}
