// Starting the server, and what it logs when it won't start. The tests of what it then sends to
// callers are in scenes/.
import file_details
import io
import server/scenarios { checkpoint, remove_file, run_command }
import ./scenes/support/harness { arguments, with_server }
import ./texts { Scrap, in_each_encoding, plain_near_miss_in, text_of }

with scenarios

// Returns what the server logs as it refuses to start.
fn refusal_to_start(files: [(Str, [u8])]) -> Text {
  refusal_after(files, () => {})
}

// The same, once `prepare` has made anything on the disk that isn't a plain file.
fn refusal_after(files: [(Str, [u8])], prepare: fn()) -> Text {
  var log = ""
  scenarios.run(main, autostart: false, files: files, () => {
    prepare()
    result = run_command(arguments.join(" "))
    expect result.exit_code == 1 and not result.stdout.contains("listening")
    log = result.stderr
  })

  log
}

// ## Options

test "a missing or bad option is named, and the exit code is 2" {
  (options, at_fault) =
    each(("--listen 127.0.0.1:8090", "--lore"), ("--listen nope --lore lore", "--listen"))
  scenarios.run(main, autostart: false, files: [("lore/map", "abc")], () => {
    result = run_command(options)
    expect result.exit_code == 2 and not result.stdout.contains("listening")
    expect result.stderr.contains(at_fault)
  })
}

test "the server exits with 1 if another program is listening on its port" {
  scenarios.run(main, autostart: false, files: [("lore/map", "abc")], () => {
    :ok(_other) = Net.listen("127.0.0.1", scenarios.port) else panic("the port isn't free")
    result = run_command(arguments.join(" "))
    expect result.exit_code == 1 and not result.stdout.contains("listening")
  })
}

// ## What a folder needs

test "the server names every loose end, and doesn't start" {
  log = refusal_to_start([("lore/a", "requires: b ghost"), ("lore/b", "requires: a myth")])
  expect log.contains(`"a" requires ghost, which doesn't exist`)
  expect log.contains(`"b" requires myth, which doesn't exist`)
}

test "a loose end is reported with both of its names in full" {
  name = List.filled(5, "a".repeat(204)).join("/")
  missing = name.replace("a", "b")
  expect refusal_to_start([("lore/{name}", "requires: {missing}")])
    .contains("\"{name}\" requires \"{missing}\", which doesn't exist")
}

test "the server refuses a folder that it couldn't serve in full" {
  expect refusal_to_start([("lore/two words", "x")]).contains("can't be an article's name")
  expect refusal_to_start([]).contains("no such file or folder")
}

test "the server doesn't start on a folder that has no articles" {
  report = `"lore" has no articles`
  expect refusal_after([], () => io.make_folders("lore")).contains(report)
  expect refusal_after([("lore/.keep", "")], () => io.make_folders("lore/maps")).contains(report)
  expect refusal_to_start([("lore/.git/config", "x")]).contains(report)
}

test "one article is enough to start with, even an empty one" {
  with_server([("lore/e", "")], server => {
    expect server.ask("want /, have map OLD, refresh")
      == "e[], ready 1, finished /, gone map, retire 1, end"
  })
}

// ## Lines that are nearly `requires:` lines

fn near_miss_report(name: Str, line_number: Int) -> Text {
  "\"{name}\" line {line_number} is nearly a requires: line\n"
}

test "a requirement that shares its line with a comment's mark keeps the server from starting" {
  svg = in_each_encoding("<svg>\n<!-- requires: map -->\n</svg>\n")
  log = refusal_to_start([("lore/a", svg), ("lore/map", "abc")])
  expect log.contains(near_miss_report("a", 2))
  expect log.contains(`write "requires: NAME NAME" on a line of its own`)
}

test "a requirement in markup, or whose names are below it, keeps the server from starting" {
  page = each(
    "- requires: map",
    "**Requires:** map",
    "**Requires**: map",
    "requires : map",
    "1. requires: map",
    "requires:\n  - map\n",
  )
  expect refusal_to_start([("lore/a", page), ("lore/map", "abc")])
    .contains(near_miss_report("a", 1))
}

test "one run reports the first near miss of each file, and the loose ends" {
  log = refusal_to_start([
    ("lore/a", "Title\r\n\r// requires: map\n// requires: war\n"),
    ("lore/b", "requires: map\nrequires:"),
    ("lore/c", "requires: nowhere"),
    ("lore/map", "abc"),
  ])
  expect log.contains(near_miss_report("a", 3)) and log.contains(near_miss_report("b", 2))
  expect log.contains(`"c" requires nowhere, which doesn't exist`)
  expect log.count("is nearly") == 2 and log.count("doesn't exist") == 1
}

test "a quote in a name is escaped in the report of a loose end, but not in that of a near miss" {
  page = "requires: ghost map,\n- requires: map"
  expect refusal_to_start([("lore/map", "abc"), (`lore/a"b`, page)]).lines() == [
    `"a\x22b" requires ghost, which doesn't exist`,
    `"a\x22b" requires "map,", which doesn't exist`,
    `"a"b" line 2 is nearly a requires: line`,
    `To list background, write "requires: NAME NAME" on a line of its own, with nothing but an indent`,
    `before it, and all of its names on that line. If the line is prose, reword it.`,
    `error: the encyclopedia has near misses`,
  ]
}

test "a near miss is reported under the file's whole name, however long" {
  name = "{"d".repeat(199)}/".repeat(5).pad_end(1024, 'a')
  expect refusal_to_start([("lore/{name}", "requires:")]).contains(near_miss_report(name, 1))
}

test "prose, and a near miss in a hidden file, don't keep the server from starting" {
  prose = "The rite requires: salt\nRequires patience: much\nrequires salt\nÉ requires: map\n"
  with_server(
    [("lore/a", prose), ("lore/.draft", "- requires: map"), ("lore/map", "abc")],
    server => {
      expect server.ask("want a") == "a[0], ready 1, finished a, end"
    },
  )
}

test "the near miss that stops the start is the one that a plain reading finds" (scraps: [Scrap]) {
  text = text_of(scraps)
  file = in_each_encoding(text)
  if plain_near_miss_in(text) is some(line_number) {
    expect refusal_to_start([("lore/a", file)]).contains(near_miss_report("a", line_number))
  } else {
    // The text may or may not have a loose end, so another file is sure to.
    log = refusal_to_start([("lore/a", file), ("lore/b", "requires: nowhere")])
    expect not log.contains("is nearly")
  }
}

// ## Names in the log

// Each thing that the server may have to say about one file.
type Complaint =
  | has_loose_end
  | is_missing
  | has_near_miss
  | has_bad_name
  | is_pipe
  | is_denied
  | is_removed_later

// Returns what the server logs when the complaint is about the file with this name.
fn log_of(complaint: Complaint, name: Str) -> Text {
  folder: Path = "lore"
  file = folder.inside(name) else panic("a bad name")
  path = "lore/{name}"
  match complaint {
    :has_loose_end => refusal_to_start([(path, "requires: ghost")])
    :is_missing => refusal_to_start([("lore/a", "requires: {name}")])
    :has_near_miss => refusal_to_start([(path, "requires:")])
    :has_bad_name => refusal_to_start([(path, "")])
    :is_pipe => refusal_after([(path, "")], () => {
      io.remove(file)
      file_details.make_pipe(file, 0o600)
    })
    :is_denied => refusal_after([(path, "")], () => file_details.chmod(file, 0))
    :is_removed_later => {
      var log = ""
      with_server([(path, "")], server => {
        since = checkpoint()
        remove_file(path)
        expect server.ask("want {name}") == "{name}[], error unreadable {name}"
        log = since.log_lines().filter(line => line.contains("can't send")).join("\n")
      })

      log
    }
  }
}

test "whatever the server logs about a file, it gives the whole name" {
  complaint = each(Complaint.all)
  folders = "{each("d".repeat(198), "é".repeat(99))}/".repeat(4)
  last_letter = if complaint is :has_bad_name { " " } else { "z" }
  name = folders + "a".repeat(each(900, 1000, 1001, 1024) - folders.size - 1) + last_letter
  expect log_of(complaint, name).contains("{name}\"")
}
