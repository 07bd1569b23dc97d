// Puts names in the log in full. A LogLine cuts any text at 1,000 bytes, and a name may be longer.
import io
import system
import ./article { max_name_size }

const max_uncut_size = 1000

// Quotes and escapes a name or a path as a LogLine would. `unquoted_line` escapes all but three of
// the same characters.
pub fn in_full(name: Str) -> LogLine {
  escaped = name.replace(`\`, `\x5c`).replace(`"`, `\x22`).replace("\t", `\x09`)
  system.unquoted_line("\"{escaped}\"")
}

// A required word may be megabytes long, so one that's too long to be a name is still cut.
pub fn loose_end(name: Str, missing: Str) -> LogLine {
  if max_uncut_size < missing.size <= max_name_size {
    "{in_full(name)} requires {in_full(missing)}, which doesn't exist"
  } else {
    "{in_full(name)} requires {missing}, which doesn't exist"
  }
}

pub fn file_failure(failure: io.Error) -> LogLine { "{in_full(failure.path)}: {failure.reason}" }
