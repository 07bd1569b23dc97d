// Tries the text in chunks of several sizes.
fn names_in(text: [u8]) -> Text {
  var finder = Finder.new()
  for chunk in text.chunks(each(1, 2, 7, 1000)) { finder.add(chunk) }
  finder.finish().join(" ")
}

test "requirements may be on any line, and each counts once" {
  expect names_in("# Isolde\nrequires: a b\n\nShe rules.\nrequires: b Éowyn") == "a b Éowyn"
}

test "case, indents, CR LF and a byte-order mark don't hide a requirement" {
  expect names_in("\u{feff}Requires: a\r\n \t REQUIRES:b\t c \r\n") == "a b c"
}

test "prose lists no requirements" {
  expect names_in("The rite requires: salt\nrequires\nrequires salt\nrequires:\n\n") == ""
}

test "a requirement is found after any bytes" (before: [u8]) {
  expect names_in(concat([before, "\nrequires: zz"])).words().has("zz")
}
