test "a name reads the same whatever its case, spacing or encoding" {
  disguised = each("ZOË LI", " Zoë\u{a0} Li ", "Zoe\u{308} Li", "Ｚｏë Ｌｉ", "Zo\u{200d}ë Li")
  expect reading(disguised) == reading("Zoë Li")
}

test "names that anyone can tell apart read differently" {
  expect reading(each("Zoe Li", "Zoë Lin", "Zoë Li 2", "Li Zoë", "李")) != reading("Zoë Li")
}

test "real names are plain" {
  expect is_plain(each("Seán O’Brien-Smith, Jr.", "山田 太郎", "דנה", "علی\u{200c}رضا", "प्रिया"))
}

test "no character that can't be seen makes a new name of an old one" {
  for code in 0..0xe1000 {
    char = Char.of(code) else continue
    if unicode.is_printable(char) and not unicode.is_default_ignorable(char) { continue }
    expect not is_plain("an{char}n") or reading("an{char}n") == reading("ann")
  }
}
