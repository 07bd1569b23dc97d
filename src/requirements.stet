// Finds what an article requires. Any of its lines can begin with `requires:`, in either case, and
// go on with names. That way a title can come first, and an SVG map can have such a line inside a
// comment. It also finds near misses, such as `- requires: map`, which README.md defines.
import unicode
import ./utf16

const word = "requires"
const keyword = "{word}:"

// A text editor shows a CR by itself as the end of a line too.
const line_ends = ascii_set("\r\n")

// The ASCII that can come before a near miss's word, and between that word and its colon.
const ascii_before_word = ascii_set_where(c => not c.is_letter())
const ascii_after_word = ascii_set_where(c => not c.is_letter() and not c.is_digit() and c != ':')

pub data Findings {
  names: List<Text>,     // each once, in the order that the file has them
  near_miss_line: Int?,  // the first, counted from 1
}

// A file that begins as UTF-16 does is read both ways, since it may be a binary map.
pub type Finder {
  as_utf8: TextFinder = TextFinder {},
  as_utf16: TextFinder = TextFinder {},
  decoder: utf16.Decoder = utf16.Decoder.new(),
}

pub fn Finder.new() -> Finder { Finder {} }

// Reads the next bytes of the file, which may begin and end partway through a line.
pub fn Finder.add(edit self, chunk: [u8]) {
  @as_utf8.add(chunk)
  @as_utf16.add(@decoder.decode(chunk))
}

pub fn Finder.finish(take self) -> Findings {
  @as_utf8.end_line()
  @as_utf16.end_line()
  Findings {
    names: @as_utf8.names.union(@as_utf16.names).keys(),
    near_miss_line: @as_utf16.near_miss_line else @as_utf8.near_miss_line,
  }
}

// What a line has turned out to be so far.
type Stage =
  | indent
  | before_word  // It's not a `requires:` line, and has had no letter.
  | after_word   // Its first letters were `requires`, and a colon would make it a near miss.
  | names        // It's a `requires:` line.
  | near_miss
  | prose

// Finds the names in UTF-8, and passes over any bytes that aren't text.
type TextFinder {
  names: Set<Text> = Set(),
  near_miss_line: Int? = none,
  line_number: Int = 1,
  is_after_cr: Bool = false,  // An LF that comes next is part of the same line end.
  stage: Stage = :indent,

  // The line's names, or its last few bytes if they can't be judged yet. The rest is dropped as it
  // comes, since in a binary map a line can go on for megabytes.
  pending: List<u8> = [],
}

fn TextFinder.add(edit self, chunk: [u8]) {
  var rest = chunk
  while not rest.is_empty() {
    (part, after) = rest.cut_in(line_ends)
    is_end_of_cr_lf = @is_after_cr and rest[0] == '\n'
    @is_after_cr = rest.get(part.size) == '\r'

    // Most lines end with no colon, and then what they begin with doesn't matter.
    if after is none or @stage is :names or part.has(':') { @add_to_line(part) }

    rest = after else return
    if not is_end_of_cr_lf { @end_line() }
  }
}

fn TextFinder.add_to_line(edit self, part: [u8]) {
  // As a rule, the part can be judged without being copied.
  if @pending.is_empty() {
    @pending.extend(advance(edit @stage, part))
  } else {
    @pending.extend(part)
    @pending.remove_range(0, @pending.size - advance(edit @stage, @pending).size)
  }
}

fn TextFinder.end_line(edit self) {
  if @stage is :names {
    text = @pending.utf8_lossy()
    names = unicode.words(text)
    if names.is_empty() { @stage = :near_miss }
    for name in names { @names.add(name) }
  }

  if @stage is :near_miss and @near_miss_line is none { @near_miss_line = @line_number }
  @line_number += 1
  @stage = :indent
  @pending.clear()
}

// Takes a line through as many stages as its next bytes allow, and returns those that are left.
fn advance(edit stage: Stage, bytes: [u8]) -> [u8] {
  from bytes

  var rest = bytes
  if stage is :indent {
    rest = without_indent(rest)
    if rest.size < keyword.size { return rest }
    if rest.starts_with_no_case_ascii(keyword) {
      stage = :names
      return rest[keyword.size..]
    }

    stage = :before_word
  }

  if stage is :before_word {
    rest = from_first(rest, ascii_before_word, is_letter)
    if rest.size < word.size { return rest }
    stage = if rest.starts_with_no_case_ascii(word) { :after_word } else { :prose }
    rest = rest[word.size..]
  }

  if stage is :after_word {
    rest = from_first(rest, ascii_after_word, c => c == ':' or is_letter(c) or unicode.is_digit(c))
    (c, _) = rest.decode_char(0) else return rest
    stage = if c == ':' { :near_miss } else { :prose }
  }

  if stage is :names { rest } else { [] }
}

// An indent is whatever shows as nothing: any kind of space, or a mark such as a byte-order mark.
fn without_indent(line: [u8]) -> [u8] {
  var rest = line.trim_start()
  while rest.decode_char(0) is some((c, size))
      and (c.is_space() or unicode.is_default_ignorable(c)) {
    rest = rest[size..]
  }

  rest
}

// Unicode calls a few invisible marks letters, but an editor can't see those.
fn is_letter(c: Char) -> Bool { unicode.is_letter(c) and not unicode.is_default_ignorable(c) }

// Drops what comes before the first wanted character, or before one that's cut off at the end. No
// character in `passed` is wanted, so a run of those is skipped at once.
fn from_first(bytes: [u8], passed: AsciiSet, is_wanted: fn(Char) -> Bool) -> [u8] {
  from bytes

  whole = bytes.trim_partial_char()
  var at = 0
  while at < whole.size {
    match whole.decode_char(at) {
      some((c, _)) if is_wanted(c) => break
      some((_, 1)) => at = whole.skip(at + 1, passed)
      some((_, size)) => at += size
      none => at += 1
    }
  }

  bytes[at..]
}
