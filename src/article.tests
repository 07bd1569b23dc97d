fn scan(contents: [u8], chunk_size: Int) -> Article {
  var scanner = Scanner.new()
  for chunk in contents.chunks(chunk_size) { scanner.add(chunk) }
  scanner.finish("a")
}

test "a revision and a fingerprint have their published values" {
  expect scan("abc", 2).revision == 0xba78_16bf_8f01_cfea
  expect scan("abc", 2).fingerprints == [0xba78_16bf_8f01_cfea]
}

test "each block has its fingerprint, however the file is read" {
  size = each(0, 1, block_size - 1, block_size, block_size + 1, 2 * block_size + 7)
  contents = List.filled_by(size, i => u8(i % 251))
  article = scan(contents, each(1000, block_size, 3 * block_size))
  expect article.size == size
  expect article.fingerprints == contents.chunks(block_size).map(block => fingerprint(block))
}

test "a name is one printable word" {
  expect is_name(each("a", "maps/coast.svg", "people/Éowyn", "a".repeat(max_name_size)))
  expect not is_name(each("", "a b", "a\n", "a\u{a0}b", "a".repeat(max_name_size + 1)))
}
