import ./texts { Scrap, in_utf16, plain_names_in, text_of }

// Tries the text in chunks of several sizes.
fn names_in(text: [u8]) -> Text {
  var finder = Finder.new()
  for chunk in text.chunks(each(1, 2, 7, 1000)) { finder.add(chunk) }
  finder.finish().join(" ")
}

test "requirements may be on any line, and each counts once" {
  expect names_in("# Isolde\nrequires: a b\n\nShe rules.\nrequires: b Éowyn") == "a b Éowyn"
}

test "case, indents, CR LF and a byte-order mark don't hide a requirement" {
  expect names_in("\u{feff}Requires: a\r\n \t REQUIRES:b\t c \r\n") == "a b c"
}

test "any of Unicode's spaces can indent a requirement, and stand between its names" {
  chars = List.filled_by(0x3001, code => Char.of(u32(code)) else panic("it's below the surrogates"))
  space = each(chars.filter(c => c.is_space() and c != '\r' and c != '\n'))
  expect names_in("{space}{space}requires:{space}a{space}b{space}") == "a b"
}

test "prose lists no requirements" {
  expect names_in("The rite requires: salt\nrequires\nrequires salt\nrequires:\n\n") == ""
}

test "a requirement is found after any bytes" (before: [u8]) {
  expect names_in(concat([before, "\nrequires: zz"])).words().has("zz")
}

test "the names are those that a plain reading finds" (scraps: [Scrap]) {
  text = text_of(scraps)
  expect names_in(text) == plain_names_in(text)
}

test "a file has the same names in UTF-16, in either byte order" (scraps: [Scrap]) {
  text = text_of(scraps)
  expect names_in(in_utf16(text, each(false, true))) == plain_names_in(text)
}

test "a binary map that happens to begin as UTF-16 does keeps its requirements" (noise: [u8]) {
  expect names_in(concat([in_utf16("", each(false, true)), noise, "\nrequires: zz"]))
    .words()
    .has("zz")
}

test "a line that ends in CR alone doesn't hide a requirement" {
  expect names_in("# Isolde\rrequires: a\rShe rules.\r") == "a"
}

// A finder that went back over what it has read would run out of time here.
test "a long run of anything takes no longer for coming in many chunks" {
  (start, repeated) = (each("", "Title", "requires:"), each(Scrap.all))
  text = "{start}{repeated.text.repeat(2_000_000 / repeated.text.size)}\nrequires: zz"
  var finder = Finder.new()
  for chunk in text.bytes.chunks(50) { finder.add(chunk) }
  expect finder.finish().has("zz")
}
