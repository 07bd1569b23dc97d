// Finds what an article requires. Any of its lines can begin with `requires:`, in either case, and
// go on with names. That way a title can come first, and an SVG map can have such a line inside a
// comment.
import unicode
import ./utf16

const keyword = "requires:"

// A text editor shows a CR by itself as the end of a line too.
const line_ends = ascii_set("\r\n")

// A file that begins as UTF-16 does is read both ways, since it may be a binary map.
pub type Finder {
  as_utf8: TextFinder = TextFinder {},
  as_utf16: TextFinder = TextFinder {},
  decoder: utf16.Decoder = utf16.Decoder.new(),
}

pub fn Finder.new() -> Finder { Finder {} }

// Reads the next bytes of the file, which may begin and end partway through a line.
pub fn Finder.add(edit self, chunk: [u8]) {
  @as_utf8.add(chunk)
  @as_utf16.add(@decoder.decode(chunk))
}

// Returns each name once, in the order that the file has them.
pub fn Finder.finish(take self) -> List<Text> {
  @as_utf8.end_line()
  @as_utf16.end_line()
  @as_utf8.names.union(@as_utf16.names).keys()
}

// Finds the names in UTF-8, and passes over any bytes that aren't text.
type TextFinder {
  names: Set<Text> = Set(),

  // The current line so far, or none once it's known to be prose. Its indent is dropped as it
  // comes, since in a binary map that can go on for megabytes.
  line: List<u8>? = some([]),
}

fn TextFinder.add(edit self, chunk: [u8]) {
  var rest = chunk
  loop {
    (part, after) = rest.cut_in(line_ends)

    // Most lines are plainly prose, and needn't be copied.
    if @line is some(line) and line.is_empty() and is_prose(without_indent(part)) { @line = none }
    if edit @line is some(line) {
      line.extend(part)
      line.remove_range(0, line.size - without_indent(line).size)
      if is_prose(line) { @line = none }
    }

    rest = after else return
    @end_line()
  }
}

fn TextFinder.end_line(edit self) {
  line = replace(edit @line, some([])) else return
  names = (listed_names(line) else return).utf8_lossy()
  for name in unicode.words(names) { @names.add(name) }
}

// An indent is whatever shows as nothing: any kind of space, or a mark such as a byte-order mark.
fn without_indent(line: [u8]) -> [u8] {
  var rest = line.trim_start()
  while rest.decode_char(0) is some((c, size))
      and (c.is_space() or unicode.is_default_ignorable(c)) {
    rest = rest[size..]
  }

  rest
}

// Returns what follows the keyword, if the line begins with it.
fn listed_names(line: [u8]) -> [u8]? {
  if line.first_items(keyword.size).equals_no_case_ascii(keyword) {
    line[keyword.size..]
  } else {
    none
  }
}

// Whether enough of a line has been read, after its indent, to tell that it lists no requirements.
fn is_prose(line: [u8]) -> Bool { line.size >= keyword.size and listed_names(line) is none }
