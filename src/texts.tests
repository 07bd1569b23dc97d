// Texts for the tests of `requires:` lines, and slow, plain ways to read them.
import unicode

// Generated files are made of these, so that they often come close to having a requirement.
pub table Scrap | text: Str {
  keyword       | "requires:"
  capitalized   | "Requires:"
  stem          | "requires"
  name          | "a"
  long_name     | "people/Éowyn"
  rare_name     | "上𐌰"  // In UTF-16, this has an LF's byte and a surrogate pair.
  space         | " "
  tab           | "\t"
  line_feed     | "\n"
  both_ends     | "\r\n"
  bare_return   | "\r"
  mark          | "\u{feff}"
  no_break      | "\u{a0}"
  wide_space    | "\u{3000}"
  zero_width    | "\u{200b}"
  filler        | "\u{3164}"  // Unicode calls this a letter, but it shows as nothing.
  capitals      | "REQUIRES"
  colon         | ":"
  dash          | "-"
  bullet        | "•"
  picture       | "🗺"
  digit         | "1"
  other_digit   | "٣"
  accented      | "É"
}

pub fn text_of(scraps: [Scrap]) -> Text { scraps.map(scrap => scrap.text).join("") }

// A slow, plain way to find the names, with the whole file in hand.
pub fn plain_names_in(text: Str) -> Text {
  var names = List<Text>()
  for line in text.replace("\r", "\n").split('\n') {
    (head, rest) = line.cut(':')
    (_, word) =
      unicode.split_prefix_where(head, c => c.is_space() or unicode.is_default_ignorable(c))
    if word.lower_ascii() != "requires" { continue }
    for name in unicode.words(rest else "") { names.push_unique(name) }
  }

  names.join(" ")
}

// A slow, plain way to find the number of the first line that's a near miss.
pub fn plain_near_miss_in(text: Str) -> Int? {
  lines = text.replace("\r\n", "\n").replace("\r", "\n")
  (try lines.split('\n').list().find_where(line => is_near_miss(line))) + 1
}

fn is_near_miss(line: Str) -> Bool {
  if not plain_names_in(line).is_empty() { return false }

  (_, from_letter) = unicode.split_prefix_where(line, c => not is_visible_letter(c))
  lowered = from_letter.lower_ascii()
  (between, after_colon) = (lowered.strip_prefix("requires") else return false).cut(':')
  after_colon is not none
    and not between.char_list().any(c => is_visible_letter(c) or unicode.is_digit(c))
}

fn is_visible_letter(c: Char) -> Bool {
  unicode.is_letter(c) and not unicode.is_default_ignorable(c)
}

pub fn in_utf16(text: Str, is_big_endian: Bool) -> List<u8> {
  var units = List<u16>()
  units.extend_utf16("\u{feff}{text}")
  units.flat_map(unit => if is_big_endian { unit.be_bytes() } else { unit.le_bytes() })
}

// Tries the text in UTF-8, and in both byte orders of UTF-16.
pub fn in_each_encoding(text: Str) -> List<u8> {
  if each(false, true) { in_utf16(text, each(false, true)) } else { copy text.bytes }
}
