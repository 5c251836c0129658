test "a name reads the same whatever its case, spacing or encoding" {
  disguised = each("ZOË LI", " Zoë\u{a0} Li ", "Zoe\u{308} Li", "Ｚｏë Ｌｉ", "Zo\u{200d}ë Li")
  expect reading(disguised) == reading("Zoë Li")
}

test "names that anyone can tell apart read differently" {
  expect reading(each("Zoe Li", "Zoë Lin", "Zoë Li 2", "Li Zoë", "李")) != reading("Zoë Li")
}

test "real names are plain" {
  expect is_plain(each("Seán O’Brien-Smith, Jr.", "山田 太郎", "דנה", "علی\u{200c}رضا", "प्रिया"))
}

test "no character that can't be seen makes a new name of an old one" {
  for code in 0..0xe1000 {
    char = Char.of(code) else continue
    if unicode.is_printable(char) and not unicode.is_default_ignorable(char) { continue }
    expect not is_plain("an{char}n") or reading("an{char}n") == reading("ann")
  }
}

// Unicode calls these printable, but their glyphs are empty: the Braille blank, the placeholder for
// an object, two blank hieroglyphs, the Khitan filler and the null notehead.
test "a character that's drawn as nothing is refused, and doesn't set a saved name apart" {
  blank = each("\u{2800}", "\u{fffc}", "\u{13441}", "\u{13442}", "\u{16fe4}", "\u{1d159}")
  disguised = each("{blank}Ann", "An{blank}n", "Ann{blank}")
  expect not is_plain(disguised) and reading(disguised) == reading("Ann")
}

// Every character that leaves a name the same when it stands for this one.
fn stand_ins(mark: Str) -> List<Int> {
  var found = List<Int>()
  for code in 0..0x20000 {
    char = Char.of(code) else continue
    if reading("Jo{char}Ann") == reading("Jo{mark}Ann") { found.push(code) }
  }

  found
}

test "all of Unicode's dashes read as a hyphen, as does its hyphen bullet, and nothing else" {
  var dashes: List<Int> = [0x2043]
  ranges = unicode.property_ranges("Dash") else never
  for range in ranges.chunks(2) {
    for code in range[0]..=range[1] { dashes.push(code) }
  }

  expect stand_ins("-") == dashes.sorted()
}

test "straight and curly apostrophes read the same, and nothing else does" {
  expect stand_ins("'") == [0x27, 0x2bc, 0x2018, 0x2019, 0x201b, 0xff07]
}

test "a missing space, hyphen or apostrophe still makes a different name" {
  different = ["Jo Ann", "JoAnn", "Jo-Ann", "Jo - Ann", "Jo'Ann", "JoAnn-", "'JoAnn"]
  expect Set.of(different.map(name => reading(name))).size == different.size
}
