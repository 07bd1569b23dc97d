// All that the server logs about the encyclopedia's files, for whoever runs it.
import error
import io
import system
import ./article { max_name_size }
import ./catalog { Faults }

// A LogLine cuts any text at this many bytes, and a name may be longer.
const max_uncut_size = 1000

const near_miss_advice = """
  To list background, write "requires: NAME NAME" on a line of its own, with nothing but an indent
  before it, and all of its names on that line. If the line is prose, reword it.
  """

// ## Why the server won't start

// Each of these errors ends the program, which logs it.
pub fn no_articles(folder: Path) -> error.Error {
  error.other("{in_full(folder.display())} has no articles")
}

pub fn special_file(name: Str) -> error.Error { error.other("{in_full(name)} isn't a plain file") }

pub fn bad_name(name: Str) -> error.Error {
  error.other("{in_full(name)} can't be an article's name")
}

pub fn failed_scan(failure: io.Error) -> error.Error { error.other(file_failure(failure)) }

pub fn faulty_encyclopedia(faults: Faults) -> error.Error {
  if faults.near_misses.is_empty() {
    error.other("the encyclopedia has loose ends")
  } else {
    error.other("the encyclopedia has near misses")
  }
}

pub fn log_faults(faults: Faults) {
  for (name, missing) in faults.loose_ends { Log.line(loose_end(name, missing)) }
  for (name, line_number) in faults.near_misses { Log.line(near_miss(name, line_number)) }
  if not faults.near_misses.is_empty() {
    for line in near_miss_advice.lines() { Log.line(system.unquoted_line(line)) }
  }
}

// A required word may be megabytes long, so one that's too long to be a name is still cut.
fn loose_end(name: Str, missing: Str) -> LogLine {
  if max_uncut_size < missing.size <= max_name_size {
    "{in_full(name)} requires {in_full(missing)}, which doesn't exist"
  } else {
    "{in_full(name)} requires {missing}, which doesn't exist"
  }
}

// Unlike the other reports, this one doesn't escape a quote or a backslash in the name.
fn near_miss(name: Str, line_number: Int) -> LogLine {
  system.unquoted_line("\"{name}\" line {line_number} is nearly a requires: line")
}

// ## While it runs

pub fn log_failed_read(failure: io.Error) {
  Log.line("can't send an article: {file_failure(failure)}")
}

// ## Names and paths

fn file_failure(failure: io.Error) -> LogLine { "{in_full(failure.path)}: {failure.reason}" }

// Quotes and escapes a name or a path as a LogLine would, but doesn't cut it. `unquoted_line`
// escapes all but three of the same characters.
fn in_full(name: Str) -> LogLine {
  escaped = name.replace(`\`, `\x5c`).replace(`"`, `\x22`).replace("\t", `\x09`)
  system.unquoted_line("\"{escaped}\"")
}
