import file_details
import system { FakeDisk }
import ./article { max_name_size }

with Fs, Disk, FileInfo, FileControl = FakeDisk.new()

fn put(path: Str, contents: [u8]) { Fs.files[path] = copy contents }

// Returns the articles' names, or the reason that the folder is refused.
fn outcome() -> Text {
  articles = scan("lore") catch e { return "{e}" }
  articles.map(article => article.name).join(" ")
}

test "every file is found, however deep, and only a leading dot hides one" {
  for name in ["a.svg", "b.d/c/d", "b.d/.e/f", "b.d/c/.g", ".h"] { put("lore/{name}", "x") }
  expect outcome() == "a.svg b.d/c/d"
}

test "a symbolic link is refused, wherever it leads" {
  put("lore/maps/coast", "x")
  put("secret", "x")
  at: Path = each("lore/link", "lore/maps/link")
  file_details.make_symlink(each("/here/lore/maps/coast", "/here/secret", ".", "nowhere"), at)
  expect outcome().ends_with(`link" isn't a plain file`)
}

test "a named pipe is refused" {
  put("lore/a", "x")
  file_details.make_pipe("lore/pipe", 0o600)
  expect outcome() == `"pipe" isn't a plain file`
}

test "a hidden link, such as an editor's lock, is passed over" {
  put("lore/a", "x")
  file_details.make_symlink("nowhere", "lore/.#a")
  expect outcome() == "a"
}

test "a file or a folder that can't be read isn't left out in silence" {
  put("lore/a", "x")
  put("lore/maps/coast", "x")
  Fs.denied = [each("lore/a", "lore/maps")]
  expect scan("lore") fails _
}

test "the limit on a name counts its folders" {
  folders = "{"d".repeat(199)}/".repeat(5)
  name = folders + "a".repeat(max_name_size - folders.size)
  put("lore/{name}", "x")
  expect outcome() == name

  put("lore/{name}a", "x")
  expect outcome().ends_with("can't be an article's name")
}

test "an empty article's file is gone once something else has its name" {
  put("lore/e", "")
  article = scan("lore")[0]
  check_size("lore", article)

  io.remove("lore/e")
  if each(true, false) {
    file_details.make_pipe("lore/e", 0o600)
  } else {
    io.make_folders("lore/e")
  }

  expect check_size("lore", article) fails _
}

test "a requirement is found far into a large file" {
  put("lore/atlas", "{"x".repeat(each(4090, 65_530, 3_000_000))}\nrequires: legend")
  expect scan("lore")[0].requires == ["legend"]
}

test "a large map that begins with a stretch of one blank byte is read promptly" {
  put("lore/sea.pgm", "P5 8192 4096 255\n{" ".repeat(32 << 20)}\nrequires: legend")
  expect scan("lore")[0].requires == ["legend"]
}
