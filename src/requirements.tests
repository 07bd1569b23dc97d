import ./texts { Scrap, in_each_encoding, in_utf16, plain_names_in, plain_near_miss_in, text_of }

// Tries the text in chunks of several sizes.
fn findings_in(text: [u8]) -> Findings {
  var finder = Finder.new()
  for chunk in text.chunks(each(1, 2, 7, 1000)) { finder.add(chunk) }
  finder.finish()
}

fn names_in(text: [u8]) -> Text { findings_in(text).names.join(" ") }

fn near_miss_in(text: [u8]) -> Int? { findings_in(text).near_miss_line }

test "requirements may be on any line, and each counts once" {
  expect names_in("# Isolde\nrequires: a b\n\nShe rules.\nrequires: b Éowyn") == "a b Éowyn"
}

test "case, indents, CR LF and a byte-order mark don't hide a requirement" {
  expect names_in("\u{feff}Requires: a\r\n \t REQUIRES:b\t c \r\n") == "a b c"
}

test "any of Unicode's spaces can indent a requirement, and stand between its names" {
  chars = List.filled_by(0x3001, code => Char.of(u32(code)) else panic("it's below the surrogates"))
  space = each(chars.filter(c => c.is_space() and c != '\r' and c != '\n'))
  expect names_in("{space}{space}requires:{space}a{space}b{space}") == "a b"
}

test "prose lists no requirements" {
  expect names_in("The rite requires: salt\nrequires\nrequires salt\nrequires:\n\n") == ""
}

test "a requirement is found after any bytes" (before: [u8]) {
  expect names_in(concat([before, "\nrequires: zz"])).words().has("zz")
}

test "the names are those that a plain reading finds" (scraps: [Scrap]) {
  text = text_of(scraps)
  expect names_in(text) == plain_names_in(text)
}

test "a file has the same names in UTF-16, in either byte order" (scraps: [Scrap]) {
  text = text_of(scraps)
  expect names_in(in_utf16(text, each(false, true))) == plain_names_in(text)
}

test "a binary map that happens to begin as UTF-16 does keeps its requirements" (noise: [u8]) {
  expect names_in(concat([in_utf16("", each(false, true)), noise, "\nrequires: zz"]))
    .words()
    .has("zz")
}

test "a line that ends in CR alone doesn't hide a requirement" {
  expect names_in("# Isolde\rrequires: a\rShe rules.\r") == "a"
}

test "the first near miss is the one that a plain reading finds" (scraps: [Scrap]) {
  text = text_of(scraps)
  expect near_miss_in(in_each_encoding(text)) == plain_near_miss_in(text)
}

test "each kind of text before the word, and after it, is judged as a plain reading does" {
  (before, after) = (each(Scrap.all).text, each(Scrap.all).text)
  text = "{before}requires{after}{each(":", ": map")}"
  expect near_miss_in(in_each_encoding(text)) == plain_near_miss_in(text)
}

test "a near miss may have anything but a letter before its word, and anything after its colon" {
  expect near_miss_in(
    each(
      "• ٣🗺 REQUIRES\u{a0}—:",
      "\u{0}requires: map",
      "-\u{3164}requires: map",
      "- requires: 1 cup of salt",
      "requires: \u{3000}",
    )
  ) == 1
}

test "a letter before the word, or a letter or a digit before the colon, makes a line prose" {
  expect near_miss_in(
    each(
      "上 requires: map",
      "- prerequires: map",
      "- requires requires: map",
      "requiresÉ: map",
      "requires 2: map",
      "requires ٣: map",
      "requires\n: map",
      "requires: map\n  war",
    )
  ) is none
}

test "LF, CR LF and CR alone each end one line, and nothing else does" {
  expect near_miss_in(in_each_encoding("a\n\r\n\r\r\nb\u{2028}\u{85}\u{c}\rc\n\n\rrequires:")) == 9
}

test "bytes that aren't text don't hide a near miss" (noise: [u8]) {
  // These are a bullet, and a no-break space, in Windows-1252.
  line = concat([[0x95], " requires", [0xa0], ": map"])
  expect near_miss_in(line) == 1
  expect near_miss_in(concat([in_utf16("", each(false, true)), noise, "\n", line])) is not none
}

test "UTF-32, and UTF-16 with no mark, are prose" {
  (text, is_big_endian) = (each("requires: map\n", "- requires: map\n"), each(false, true))
  utf32 = "\u{feff}{text}".char_list()
    .flat_map(c => if is_big_endian { u32(Int(c)).be_bytes() } else { u32(Int(c)).le_bytes() })
  file = if each(false, true) { utf32 } else { copy in_utf16(text, is_big_endian)[2..] }
  expect findings_in(file) == Findings { names: [], near_miss_line: none }
}

// A finder that went back over what it has read would run out of time here.
test "a long run of anything takes no longer for coming in many chunks" {
  (start, repeated) = (each("", "Title", "requires:", "-", "- requires"), each(Scrap.all))
  text = "{start}{repeated.text.repeat(2_000_000 / repeated.text.size)}\nrequires: zz"
  var finder = Finder.new()
  for chunk in text.bytes.chunks(50) { finder.add(chunk) }
  expect finder.finish().names.has("zz")
}
