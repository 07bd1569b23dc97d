// What the server knows about one file of the encyclopedia. A map or a timeline is an article too.
import crc
import sha256 { Sha256 }
import ./requirements

pub const max_name_size = 1024

// A file is checked in blocks of this size, and no piece that's sent crosses from one to the next.
pub const block_size = 64 << 10

// The first eight bytes of the file's SHA-256 digest.
pub type Revision = u64

pub data Article {
  name: Text,
  revision: Revision,
  size: Size,
  checksums: List<u32>,  // one for each block, so that a later change to the file is noticed
  requires: List<Text>,  // the names of the articles that have to be present before it's shown
}

// Whether `from..to` is some of the article's bytes, all in one block.
pub spec fn Article.is_piece(self, from: Int, to: Int) -> Bool {
  0 <= from < to <= @size and from / block_size == (to - 1) / block_size
}

// The CRC-32 of a block of a file that has `size` bytes, or had when it was scanned.
pub spec fn block_checksum(contents: [u8], size: Int, index: Int) -> u32? {
  start = index * block_size
  end = min(size, start + block_size)
  if 0 <= start < end <= contents.size { crc.crc32_of(0, contents[start..end]) } else { none }
}

// The first eight bytes of that block's SHA-256 digest, which tell blocks apart as surely as a
// revision tells files apart.
pub spec fn block_fingerprint(contents: [u8], size: Int, index: Int) -> u64? {
  start = index * block_size
  end = min(size, start + block_size)
  if 0 <= start < end <= contents.size {
    sha256.sha256_of(contents[start..end]).be64(0)
  } else {
    none
  }
}

// A name has to be one word of a line of the protocol.
pub fn is_name(text: Str) -> Bool {
  1 <= text.size <= max_name_size
    and text.char_list().all(c => not c.is_space() and not c.is_unsafe_to_print())
}

pub fn checksum(bytes: [u8]) -> u32 { crc.crc32(0, bytes) }

// Whether the article has the size, revision and checksums of a file with these contents.
pub spec fn Article.describes(self, contents: [u8]) -> Bool {
  @size == contents.size
    and sha256.sha256_of(contents).be64(0) == @revision
    and are_checksums_of(@checksums, contents)
}

pub spec fn are_checksums_of(checksums: [u32], contents: [u8]) -> Bool {
  checksums.size == (contents.size + block_size - 1) / block_size
    and every index, sum in checksums { block_checksum(contents, contents.size, index) == sum }
}

// Describes a file as its bytes are read, so that a large one needn't fit in memory.
pub type Scanner {
  hash: Sha256 = Sha256.new(),
  size: Size = 0,
  checksums: List<u32> = [],
  finder: requirements.Finder = requirements.Finder.new(),
  pub readonly contents: ProofOnly<List<u8>> = proof_only([]),  // all that it has been given
}
  claim @size == @contents.size and @hash.has_input(@contents)
  claim are_checksums_of(@checksums, @contents)

pub fn Scanner.new() -> Scanner {
  claim result.contents.size == 0

  Scanner {}
}

pub fn Scanner.add(edit self, chunk: [u8]) {
  claim @contents == old @contents + chunk

  spec before = @hash
  @hash.add(chunk)
  proof @hash.add_appends_input(before, @contents, chunk)
  @finder.add(chunk)

  var rest = chunk
  while not rest.is_empty() {
    invariant @contents + rest == old @contents + chunk and @size == @contents.size
    invariant are_checksums_of(@checksums, @contents)

    spec earlier = @contents[@size / block_size * block_size..]
    if @size % block_size == 0 { @checksums.push(0) }
    part = rest.first_items(block_size - @size % block_size)
    edit sum = @checksums[@size / block_size]
    sum = crc.crc32(sum, part)
    proof crc.crc32_of_concatenation(0, earlier, part)
    @contents = proof_only(@contents + part)
    @size += part.size
    rest = rest[part.size..]
  }
}

pub fn Scanner.finish(take self, name: Str) -> Article {
  claim result.name == name and result.describes(old @contents)

  revision = @hash.digest().be64(0) else panic("a digest has 32 bytes")
  Article { name, revision, size: @size, checksums: take @checksums, requires: @finder.finish() }
}
