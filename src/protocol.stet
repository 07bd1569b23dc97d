// The lines that a caller and the server send each other. README.md describes them.
import codec
import crc
import ./article { Article, Revision, is_name, max_name_size }

// ## What a caller sends

pub const max_line_size = max_name_size + 100

pub type Command =
  | want(name: Str)
  | have(name: Str, Revision)
  | part(name: Str, Revision, size: Size)
  | drop(name: Str)
  | refresh
  | go

pub fn parse_command(line: [u8]) -> Command? {
  claim if result is some(command) { spells(line.word_list(), command) }

  match (try line.utf8()).words().list() {
    ["want", name] if is_name(name) => :want(name)
    ["have", name, revision] if is_name(name) => :have(name, try parse_revision(revision))
    ["part", name, revision, size] if is_name(name) =>
      :part(name, try parse_revision(revision), try Size.of(try size.parse_digits(10)))
    ["drop", name] if is_name(name) => :drop(name)
    ["refresh"] => :refresh
    ["go"] => :go
    else => none
  }
}

// Whether these words are the command, as README.md's table gives it.
pub spec fn spells(words: [[u8]], command: Command) -> Bool {
  match command {
    :want(name) => words.size == 2 and words[0] == "want" and words[1] == name
    :have(name, revision) => words.size == 3
      and words[0] == "have"
      and words[1] == name
      and spells_revision(words[2], revision)
    :part(name, revision, size) => words.size == 4
      and words[0] == "part"
      and words[1] == name
      and spells_revision(words[2], revision)
      and value_of_digits(words[3], 10) == size
    :drop(name) => words.size == 2 and words[0] == "drop" and words[1] == name
    :refresh => words.size == 1 and words[0] == "refresh"
    :go => words.size == 1 and words[0] == "go"
  }
}

pub spec fn spells_revision(word: [u8], revision: Revision) -> Bool {
  word.size == 16 and codec.hex_decoded(word)?.be64(0) == revision
}

// What a line means. One that's too long is never read.
pub spec fn command_of(line: [u8]) -> Command? {
  opaque
  if line.size <= max_line_size { parse_command(line) } else { none }
}

fn parse_revision(word: Str) -> Revision? {
  if word.size == 16 { (try codec.from_hex(word)).be64(0) } else { none }
}

// ## What the server sends

pub fn unknown_line(name: Str) -> Text { "unknown {name}\n" }

pub fn article_line(article: Article) -> Text {
  "article {article.name} {article.revision.hex(16)} {article.size}\n"
}

pub fn piece(article: Article, offset: Size, bytes: [u8]) -> List<u8> {
  checksum = crc.crc32(0, bytes)
  concat(["piece {article.name} {offset} {bytes.size} {checksum.hex(8)}\n", bytes, "\n"])
}

pub fn ready_line(count: Size) -> Text { "ready {count}\n" }

pub fn finished_line(name: Str) -> Text { "finished {name}\n" }

pub fn gone_line(name: Str) -> Text { "gone {name}\n" }

pub fn dropped_line(name: Str) -> Text { "dropped {name}\n" }

pub fn retire_line(count: Size) -> Text { "retire {count}\n" }

pub fn end_line() -> Text { "end\n" }

// Why a reply stops short of `end`. The caller is told, and the connection is closed.
pub type Refusal =
  | busy
  | stopping
  | timeout
  | unreadable(name: Text)
  | bad_line
  | oversized(name: Text)
  | too_many_unknown
  | too_many_gone
  | no_refresh

pub fn error_line(refusal: Refusal) -> Text {
  match refusal {
    :busy => "error busy\n"
    :stopping => "error stopping\n"
    :timeout => "error timeout\n"
    :unreadable(name) => "error unreadable {name}\n"
    :bad_line => "error bad-line\n"
    :oversized(name) => "error oversized {name}\n"
    :too_many_unknown => "error too-many-unknown\n"
    :too_many_gone => "error too-many-gone\n"
    :no_refresh => "error no-refresh\n"
  }
}
