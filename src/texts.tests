// Texts for the tests of `requires:` lines.
pub fn in_utf16(text: Str, is_big_endian: Bool) -> List<u8> {
  var units = List<u16>()
  units.extend_utf16("\u{feff}{text}")
  units.flat_map(unit => if is_big_endian { unit.be_bytes() } else { unit.le_bytes() })
}

// Tries the text in UTF-8, and in both byte orders of UTF-16.
pub fn in_each_encoding(text: Str) -> List<u8> {
  if each(false, true) { in_utf16(text, each(false, true)) } else { copy text.bytes }
}
