// What the server knows about one file of the encyclopedia. A map or a timeline is an article too.
import sha256 { Sha256 }
import ./requirements

pub const max_name_size = 1024

// A file is checked in blocks of this size, and no piece that's sent crosses from one to the next.
pub const block_size = 64 << 10

// The first eight bytes of a SHA-256 digest. A CRC wouldn't do, since a format that has CRCs of its
// own can keep it the same through any edit.
pub type Fingerprint = u64

// The fingerprint of a whole file.
pub type Revision = Fingerprint

pub data Article {
  name: Text,
  revision: Revision,
  size: Size,
  fingerprints: List<Fingerprint>,  // one for each block, so that a later edit is noticed
  requires: List<Text>,  // the articles that have to be present before it's shown
  near_miss_line: Int?,  // the first line that's nearly a `requires:` line, counted from 1
}

// Whether `from..to` is some of the article's bytes, all in one block.
pub spec fn Article.is_piece(self, from: Int, to: Int) -> Bool {
  0 <= from < to <= @size and from / block_size == (to - 1) / block_size
}

// The fingerprint of a block of a file that has `size` bytes, or had when it was scanned.
pub spec fn block_fingerprint(contents: [u8], size: Int, index: Int) -> Fingerprint? {
  start = index * block_size
  end = min(size, start + block_size)
  if 0 <= start < end <= contents.size {
    sha256.sha256_of(contents[start..end]).be64(0)
  } else {
    none
  }
}

// A name has to be one word of a line of the protocol.
pub fn is_name(text: Str) -> Bool {
  1 <= text.size <= max_name_size
    and text.char_list().all(c => not c.is_space() and not c.is_unsafe_to_print())
}

pub fn fingerprint(bytes: [u8]) -> Fingerprint { start_of(sha256.sha256(bytes)) }

fn start_of(digest: [u8; 32]) -> Fingerprint { digest.be64(0) else panic("a digest has 32 bytes") }

// Whether the article has the size, revision and fingerprints of a file with these contents.
pub spec fn Article.describes(self, contents: [u8]) -> Bool {
  @size == contents.size
    and sha256.sha256_of(contents).be64(0) == @revision
    and @fingerprints.size == (contents.size + block_size - 1) / block_size
    and are_first_blocks(@fingerprints, contents)
}

// Whether these are the fingerprints of the file's first blocks.
pub spec fn are_first_blocks(fingerprints: [Fingerprint], contents: [u8]) -> Bool {
  every index, print in fingerprints { block_fingerprint(contents, contents.size, index) == print }
}

// Describes a file as its bytes are read, so that a large one needn't fit in memory.
pub type Scanner {
  hash: Sha256 = Sha256.new(),
  size: Size = 0,
  fingerprints: List<Fingerprint> = [],  // of the full blocks
  block_hash: Sha256 = Sha256.new(),     // of the bytes after those
  finder: requirements.Finder = requirements.Finder.new(),
  pub readonly contents: ProofOnly<List<u8>> = proof_only([]),  // all that it has been given
}
  claim @size == @contents.size and @hash.has_input(@contents)
  claim @fingerprints.size == @size / block_size and are_first_blocks(@fingerprints, @contents)
  claim @block_hash.has_input(@contents[@size / block_size * block_size..])

pub fn Scanner.new() -> Scanner {
  claim result.contents.size == 0

  Scanner {}
}

pub fn Scanner.add(edit self, chunk: [u8]) {
  claim @contents == old @contents + chunk

  @hash.add(chunk)
  @finder.add(chunk)

  var rest = chunk
  while not rest.is_empty() {
    invariant @contents + rest == old @contents + chunk and @size == @contents.size
    invariant @fingerprints.size == @size / block_size
      and are_first_blocks(@fingerprints, @contents)

    spec earlier = @contents[@size / block_size * block_size..]
    spec earlier_hash = @block_hash
    part = rest.first_items(block_size - @size % block_size)
    @block_hash.add(part)
    proof @block_hash.add_appends_input(earlier_hash, earlier, part)
    @contents = proof_only(@contents + part)
    @size += part.size
    rest = rest[part.size..]
    if @size % block_size == 0 {
      @fingerprints.push(start_of(@block_hash.digest()))
      @block_hash = Sha256.new()
    }
  }
}

pub fn Scanner.finish(take self, name: Str) -> Article {
  claim result.name == name and result.describes(old @contents)

  revision = start_of(@hash.digest())
  var fingerprints = take @fingerprints
  if @size % block_size != 0 { fingerprints.push(start_of(@block_hash.digest())) }
  requirements.Findings { names: requires, near_miss_line } = @finder.finish()
  Article { name, revision, size: @size, fingerprints, requires, near_miss_line }
}
