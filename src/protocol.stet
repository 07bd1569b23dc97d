// The lines that a caller and the server send each other. README.md describes them.
import codec
import crc
import ./article { Article, Revision, is_name, max_name_size }

pub const max_line_size = max_name_size + 100

pub type Command =
  | want(name: Str)
  | have(name: Str, Revision)
  | part(name: Str, Revision, size: Size)
  | drop(name: Str)
  | refresh
  | go

// The caller is sent `error` and this reason, and the connection is closed.
pub data Refusal { reason: Text }

pub fn parse_command(line: [u8]) -> Command? {
  claim if result is some(command) { spells(line.word_list(), command) }

  match (try line.utf8()).words().list() {
    ["want", name] if is_name(name) => :want(name)
    ["have", name, revision] if is_name(name) => :have(name, try parse_revision(revision))
    ["part", name, revision, size] if is_name(name) =>
      :part(name, try parse_revision(revision), try Size.of(try size.parse_digits(10)))
    ["drop", name] if is_name(name) => :drop(name)
    ["refresh"] => :refresh
    ["go"] => :go
    else => none
  }
}

// Whether these words are the command, as README.md's table gives it.
pub spec fn spells(words: [[u8]], command: Command) -> Bool {
  match command {
    :want(name) => words.size == 2 and words[0] == "want" and words[1] == name
    :have(name, revision) => words.size == 3
      and words[0] == "have"
      and words[1] == name
      and spells_revision(words[2], revision)
    :part(name, revision, size) => words.size == 4
      and words[0] == "part"
      and words[1] == name
      and spells_revision(words[2], revision)
      and value_of_digits(words[3], 10) == size
    :drop(name) => words.size == 2 and words[0] == "drop" and words[1] == name
    :refresh => words.size == 1 and words[0] == "refresh"
    :go => words.size == 1 and words[0] == "go"
  }
}

pub spec fn spells_revision(word: [u8], revision: Revision) -> Bool {
  word.size == 16 and codec.hex_decoded(word)?.be64(0) == revision
}

// What a line means. One that's too long is never read.
pub spec fn command_of(line: [u8]) -> Command? {
  opaque
  if line.size <= max_line_size { parse_command(line) } else { none }
}

fn parse_revision(word: Str) -> Revision? {
  if word.size == 16 { (try codec.from_hex(word)).be64(0) } else { none }
}

pub fn article_line(article: Article) -> Text {
  "article {article.name} {article.revision.hex(16)} {article.size}\n"
}

pub fn piece(article: Article, offset: Size, bytes: [u8]) -> List<u8> {
  checksum = crc.crc32(0, bytes)
  concat(["piece {article.name} {offset} {bytes.size} {checksum.hex(8)}\n", bytes, "\n"])
}
