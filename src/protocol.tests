const names: List<Text> = ["a", "go", "maps/coast.svg", "people/Éowyn", "a".repeat(max_name_size)]

fn article_with(name: Str, revision: Revision, size: Size) -> Article {
  Article { name, revision, size, fingerprints: [], requires: [], near_miss_line: none }
}

test "what an announcement says can be sent back in a request" (revision: Revision, size: Size) {
  name = each(names)
  announcement = article_line(article_with(name, revision, size))
  ["article", sent_name, sent_revision, sent_size] =
    announcement.words().list() else panic("it isn't an announcement")

  part_line = "part {sent_name} {sent_revision} {sent_size}"
  expect part_line.size <= max_line_size
  expect parse_command(part_line) == :part(name, revision, size)
  expect parse_command("have {sent_name} {sent_revision}") == :have(name, revision)
  expect parse_command("want {sent_name}") == :want(name)
  expect parse_command("drop {sent_name}") == :drop(name)
}

test "a revision and a checksum keep their leading zeros, and a size can pass 4 GB" {
  article = article_with("a", 0xab, 5_000_000_003)
  expect article_line(article) == "article a 00000000000000ab 5000000003\n"
  expect piece(article, 5_000_000_000, "c") == "piece a 5000000000 1 06b9df6f\nc\n"
  expect parse_command("part a 00000000000000ab 5000000000") == :part("a", 0xab, 5_000_000_000)
}

test "a piece's checksum has its published value" {
  expect piece(article_with("a", 0, 9), 0, "123456789") == "piece a 0 9 cbf43926\n123456789\n"
}

test "a line that's nearly a command isn't taken for one" {
  expect parse_command(
    each(
      "Go",
      "Refresh",
      "refresh /",
      "wants a",
      "Drop a",
      "drop \u{1b}",
      "have a 0123456789abcde",
      "have a 0123456789abcdef01",
      "have a 0123456789abcdef 3",
      "part a 0123456789abcdef",
      "part a 0123456789abcdef +3",
      "part a 0123456789abcdef 3 3",
      "want {"a".repeat(max_name_size + 1)}",
      "drop {"a".repeat(max_name_size + 1)}",
    )
  ) is none
  expect parse_command(concat(["want a", [0xff]])) is none
}
