test "a name that a LogLine wouldn't cut is written just as it would write it" (name: Text) {
  usual: LogLine = "{name.first_bytes(max_uncut_size)}"
  expect in_full(name.first_bytes(max_uncut_size)) == usual
}

test "each character is escaped just as a LogLine would escape it" {
  for code in 0..=0x10_ffff {
    c = Char.of(u32(code)) else continue
    name = "a{c}"
    usual: LogLine = "{name}"
    expect in_full(name) == usual
  }
}

test "a long name can't end its quotes or start a line" {
  start = "a".repeat(1020)
  expect Str(in_full("{start}\"\\\n")) == "\"{start}\\x22\\x5c\\x0a\""
}

test "a required word that's too long to be a name is cut" {
  expect Str(loose_end("a", "b".repeat(1 << 20))).size < 1100
}
