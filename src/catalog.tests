fn catalog_of(names: [Text]) -> Catalog {
  Catalog.new(names.map(name => Article {
    name,
    revision: 0,
    size: 0,
    fingerprints: [],
    requires: [],
    near_miss_line: none,
  }))
}

// The names of a folder's articles, or none if there's no such topic.
fn Catalog.list(self, name: Str) -> List<Text>? {
  topic = try @find_topic(name)
  expect @name_of(topic) == name
  :folder(folder) = topic else panic("{name} isn't a folder")
  @by_name[folder.start..folder.end].map(id => @articles[id].name)
}

test "a folder has the articles whose names begin with it, at any depth, in byte order" {
  catalog = catalog_of(["p/q/d", "p0", "p/é", "p/a", "p-old/e", "p/Z", "p/q.txt", "é/p/a"])
  expect catalog.list("p/") == ["p/Z", "p/a", "p/q.txt", "p/q/d", "p/é"]
  expect catalog.list("p/q/") == ["p/q/d"]
  expect catalog.list("é/") == ["é/p/a"]
  expect catalog.list("/")?.size == 8
  expect catalog.list(each("P/", "q/", "/p/", "//", "p//", "p/a/", "./", "p/../")) is none
}

test "a name with no slash at its end is an article's" {
  catalog = catalog_of(["p/a", "q"])
  expect catalog.find_topic("p/a") == :article(0) and catalog.name_of(:article(0)) == "p/a"
  expect catalog.find_topic("p") is none
}

test "an empty encyclopedia is refused" { expect catalog_of([]) fails NoArticles {} }

test "each folder is counted once" {
  catalog = catalog_of(["p/q/d", "z", "p/a", "p/q/e", "p-old/q/r/e", "p/r"])
  expect topics.count_folders(catalog.by_name, catalog.articles) == 6
}

// These sort on both sides of the slash.
table Letter | text: Str {
  dash       | "-"
  slash      | "/"
  zero       | "0"
  accented   | "é"
}

fn spell(letters: [Letter]) -> Text { letters.map(letter => letter.text).join("") }

test "any folder has just the names that a plain search finds" (words: [[Letter; 4]]) {
  names = Set.of(words.map(letters => "a{spell(letters)}z")).keys()
  if names.is_empty() { return }

  catalog = catalog_of(names)
  expect catalog.list("/") == names.sorted()
  for letters in words {
    for size in 0..letters.size {
      folder = "a{spell(letters[..size])}/"
      expect (catalog.list(folder) else [])
        == names.filter(name => name.starts_with(folder)).sorted()
    }
  }
}
