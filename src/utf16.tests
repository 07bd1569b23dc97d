import ./texts { in_utf16 }

// Chunks of one byte cut every character at every place, and those of three cut them unevenly.
test "every character is decoded, wherever a chunk ends" {
  var text = ""
  for code in 0..=0x10ffff {
    if Char.of(u32(code)) is some(c) { text.push_char(c) }
  }

  var decoder = Decoder.new(), decoded = ""
  for chunk in in_utf16(text, each(false, true)).chunks(each(1, 3)) {
    decoded.add(decoder.decode(chunk))
  }

  expect decoded == "\u{feff}{text}"
}
