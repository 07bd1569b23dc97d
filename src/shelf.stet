// Reads the encyclopedia's folder. The articles' bytes stay on disk until a caller needs them.
import io
import tasks
import unix { FileInfo }
import ./article { Article, Scanner, block_fingerprint, block_size, fingerprint, is_name }
import ./reports

// A download waits about five seconds for the process to be able to open a file.
const open_retry_delay = 5ms
const max_open_retries = 1000

// Describes every file in the folder and below it, apart from hidden ones such as .git.
pub fn scan(folder: Path) -> List<Article> {
  var articles = List<Article>()
  for entry in io.walk(folder, enter: below => not is_hidden(below)) {
    if is_hidden(entry.name) or entry.stat.kind is :folder { continue }
    if entry.stat.kind is not :file { fail reports.special_file(entry.name) }
    if not is_name(entry.name) { fail reports.bad_name(entry.name) }

    articles.push(scan_file(entry.path, entry.name))
  }

  articles
}

fn scan_file(path: Path, name: Str) -> Article {
  claim never uses files except [files.read]
  claim every contents: List<u8> {
    if succeeds and io.holds(path.display(), contents) {
      result.name == name and result.describes(contents)
    }
  }

  var input = io.reader(path), scanner = Scanner.new()
  while input.fill(1) > 0 {
    invariant every contents: List<u8> {
      if io.holds(path.display(), contents) {
        input.position() <= contents.size and scanner.contents == contents[..input.position()]
      }
    }

    scanner.add(input.buffered())
    input.skip(input.buffered().size)
  }

  scanner.finish(name)
}

fn is_hidden(path: Str) -> Bool { path.starts_with(".") or path.contains("/.") }

// Fails unless the article's file is still there, with the size that `scan` saw. One that has grown
// may have been half copied then, and the rest may have requirements.
pub fn check_size(folder: Path, article: Article) fails io.Error {
  claim succeeds == any io.stat(file) returned some(found) {
    folder.inside(article.name) == file and found.kind is :file and found.size == article.size
  }

  path = path_of(folder, article)
  stat = when_a_file_is_free(() => io.stat(path)) else fail io.error(path, :missing)
  if stat.kind is not :file or stat.size != article.size { fail io.error(path, :changed) }
}

// Returns the bytes `from..to` of an article, which have to lie in one block. Fails with :changed
// if that block or the file's size is no longer what `scan` saw, since the file would then be
// another revision.
pub fn read_piece(folder: Path, article: Article, from: Size, to: Size) -> List<u8> fails io.Error {
  proved require article.is_piece(from, to)
  claim never uses files except [files.read]

  // **The right bytes.** They're the file's, which still has its size, from a block that still has
  // its fingerprint.
  claim every contents: List<u8> {
    if succeeds
        and folder.inside(article.name) is some(file)
        and io.holds(file.display(), contents) {
      spec block = from / block_size
      contents.size == article.size
        and block_fingerprint(contents, article.size, block) == article.fingerprints[block]
        and result == contents[from..to]
    }
  }

  // **No other revision.** Nothing comes from a block that SHA-256 tells from the revision's own.
  claim every contents: List<u8> {
    every original: List<u8> {
      if succeeds
          and article.describes(original)
          and folder.inside(article.name) is some(file)
          and io.holds(file.display(), contents) {
        block_fingerprint(contents, article.size, from / block_size)
          == block_fingerprint(original, article.size, from / block_size)
      }
    }
  }

  path = path_of(folder, article)
  input = when_a_file_is_free(() => io.open(path))
  if input.size() != article.size { fail io.error(path, :changed) }

  index = from / block_size
  start = index * block_size
  block = input.read_exact(start, min(block_size, article.size - start))
    else fail io.error(path, :changed)
  if fingerprint(block) != article.fingerprints[index] { fail io.error(path, :changed) }

  copy block[from - start..to - start]
}

// Makes a call that needs to open a file, as even `io.stat` does. In a rush of callers, the
// connections that the listener is turning away can hold every file that the process may open, for
// a moment at a time. The delay stays short, since newcomers soon take any that are freed.
inline fn when_a_file_is_free<T>(call: fn() -> T fails io.Error) -> T fails io.Error {
  for _ in 0..max_open_retries {
    return call() catch e {
      if e.reason is not :too_many or tasks.sleep(open_retry_delay) is not :woke { fail e }
      continue
    }
  }

  call()
}

// Whether this task's latest read failed because the server lacked something, such as an open file,
// memory or time. That says nothing about the file.
pub fn is_shortage(failure: io.Error) -> Bool {
  match failure.reason {
    :canceled => true
    :other => FileInfo.take_cause(:other)?.name() is some("ENOMEM" | "ENOBUFS")
    else => failure.reason.is_transient()
  }
}

fn path_of(folder: Path, article: Article) -> Path {
  folder.inside(article.name) else panic("the name came from this folder")
}
