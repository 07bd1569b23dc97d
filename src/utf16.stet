// Decodes a file that begins with UTF-16's byte-order mark, as some Windows programs write them.
type Encoding = unknown | little_endian | big_endian | other

pub type Decoder {
  encoding: Encoding = :unknown,
  pending: List<u8> = [],  // the start of a character that the next chunk will complete
}

pub fn Decoder.new() -> Decoder { Decoder {} }

// Returns the text that the file's next bytes complete. It's empty if the file isn't in UTF-16.
pub fn Decoder.decode(edit self, chunk: [u8]) -> Text {
  if @encoding is :unknown {
    start = concat([@pending, chunk.first_items(2)])
    @encoding = match start.be16(0) {
      none => :unknown
      some(0xfffe) => :little_endian
      some(0xfeff) => :big_endian
      some(_) => :other
    }
  }

  if @encoding is :other { return "" }

  @pending.extend(chunk)
  var units = @pending.chunks(2)
    .filter_map(pair => if @encoding is :big_endian { pair.be16(0) } else { pair.le16(0) })
  if units.last() is some(unit) and is_first_of_pair(unit) { units.pop() }
  @pending.remove_range(0, 2 * units.size)
  Text.from_utf16(units)
}

fn is_first_of_pair(unit: u16) -> Bool { 0xd800 <= unit <= 0xdbff }
