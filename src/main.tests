// These tests run the real main on a simulated network, disk and clock.
import file_details
import io
import tasks
import server/scenarios {
  checkpoint, close, remove_file, run_command, send_sigterm, start, wait, write_bytes,
  write_bytes_until, write_file,
}
import ./scenes/support/caller { Caller, revision_of }
import ./plain { Id, are_in_a_circle, article_count, background }
import ./texts { Scrap, in_each_encoding, in_utf16, plain_near_miss_in, text_of }

with scenarios

const arguments: List<Text> = ["--listen", "127.0.0.1:8090", "--lore", "lore"]

fn with_server(files: [(Str, [u8])], scenario: fn()) {
  scenarios.run(main, settings: arguments.map(word => word[..]), files: files, scenario)
}

// Sends a request on a new connection, and returns all that arrives before the server closes it.
fn ask_for_bytes(request: [u8], connection: Str = "caller") -> List<u8> {
  reply = write_bytes_until(connection, request, 5s, _ => false)
  expect reply.is_closed()
  close(connection)
  copy reply.bytes()
}

fn ask(request: [u8], connection: Str = "caller") -> Text {
  ask_for_bytes(request, connection).utf8_lossy()
}

// Returns what the server logs as it refuses to start.
fn refusal_to_start(files: [(Str, [u8])]) -> Text {
  refusal_after(files, () => {})
}

// The same, once `prepare` has made anything on the disk that isn't a plain file.
fn refusal_after(files: [(Str, [u8])], prepare: fn()) -> Text {
  var log = ""
  scenarios.run(main, autostart: false, files: files, () => {
    prepare()
    result = run_command(arguments.join(" "))
    expect result.exit_code == 1 and not result.stdout.contains("listening")
    log = result.stderr
  })

  log
}

// Shortens a reply to its markers, and the name and offset of each piece.
fn outline(reply: Str) -> Text {
  reply.lines()
    .filter_map(line => match line.words().list() {
      ["article", name, ..] => "{name}:"
      ["piece", _, offset, ..] => "@{offset}"
      ["ready" | "finished" | "unknown" | "gone" | "dropped" | "retire" | "end" | "error", ..] =>
        "{line};"
      else => none
    })
    .join(" ")
}

// Outlines the reply to a request that has these lines.
fn download(lines: [Text]) -> Text { outline(ask("{lines.join("\n")}\ngo\n")) }

test "the server names every loose end, and doesn't start" {
  log = refusal_to_start([("lore/a", "requires: b ghost"), ("lore/b", "requires: a myth")])
  expect log.contains(`"a" requires ghost, which doesn't exist`)
  expect log.contains(`"b" requires myth, which doesn't exist`)
}

test "a loose end is reported with both of its names in full" {
  name = List.filled(5, "a".repeat(204)).join("/")
  missing = name.replace("a", "b")
  expect refusal_to_start([("lore/{name}", "requires: {missing}")])
    .contains("\"{name}\" requires \"{missing}\", which doesn't exist")
}

test "the server refuses a folder that it couldn't serve in full" {
  expect refusal_to_start([("lore/two words", "x")]).contains("can't be an article's name")
  expect refusal_to_start([]).contains("no such file or folder")
}

test "the server doesn't start on a folder that has no articles" {
  report = `"lore" has no articles`
  expect refusal_after([], () => io.make_folders("lore")).contains(report)
  expect refusal_after([("lore/.keep", "")], () => io.make_folders("lore/maps")).contains(report)
  expect refusal_to_start([("lore/.git/config", "x")]).contains(report)
}

test "one article is enough to start with, even an empty one" {
  with_server([("lore/e", "")], () => {
    expect reply_to("want /, have map {stale}, refresh")
      == "article e e3b0c44298fc1c14 0\nready 1\nfinished /\ngone map\nretire 1\nend\n"
  })
}

// Sends these lines and `go`, and returns the whole reply.
fn reply_to(lines: Str) -> Text { ask("{lines.replace(", ", "\n")}\ngo\n") }

const stale = "0000000000000000"

// ## Lines that are nearly `requires:` lines

fn near_miss_report(name: Str, line_number: Int) -> Text {
  "\"{name}\" line {line_number} is nearly a requires: line\n"
}

test "a requirement that shares its line with a comment's mark keeps the server from starting" {
  svg = in_each_encoding("<svg>\n<!-- requires: map -->\n</svg>\n")
  log = refusal_to_start([("lore/a", svg), ("lore/map", "abc")])
  expect log.contains(near_miss_report("a", 2))
  expect log.contains(`write "requires: NAME NAME" on a line of its own`)
}

test "a requirement in markup, or whose names are below it, keeps the server from starting" {
  page = each(
    "- requires: map",
    "**Requires:** map",
    "**Requires**: map",
    "requires : map",
    "1. requires: map",
    "requires:\n  - map\n",
  )
  expect refusal_to_start([("lore/a", page), ("lore/map", "abc")])
    .contains(near_miss_report("a", 1))
}

test "one run reports the first near miss of each file, and the loose ends" {
  log = refusal_to_start([
    ("lore/a", "Title\r\n\r// requires: map\n// requires: war\n"),
    ("lore/b", "requires: map\nrequires:"),
    ("lore/c", "requires: nowhere"),
    ("lore/map", "abc"),
  ])
  expect log.contains(near_miss_report("a", 3)) and log.contains(near_miss_report("b", 2))
  expect log.contains(`"c" requires nowhere, which doesn't exist`)
  expect log.count("is nearly") == 2 and log.count("doesn't exist") == 1
}

test "a near miss is reported under the file's whole name, however long" {
  name = "{"d".repeat(199)}/".repeat(5).pad_end(1024, 'a')
  expect refusal_to_start([("lore/{name}", "requires:")]).contains(near_miss_report(name, 1))
}

test "prose, and a near miss in a hidden file, don't keep the server from starting" {
  prose = "The rite requires: salt\nRequires patience: much\nrequires salt\nÉ requires: map\n"
  with_server([("lore/a", prose), ("lore/.draft", "- requires: map"), ("lore/map", "abc")], () => {
    expect download(["want a"]) == "a: @0 ready 1; finished a; end;"
  })
}

test "the near miss that stops the start is the one that a plain reading finds" (scraps: [Scrap]) {
  text = text_of(scraps)
  file = in_each_encoding(text)
  if plain_near_miss_in(text) is some(line_number) {
    expect refusal_to_start([("lore/a", file)]).contains(near_miss_report("a", line_number))
  } else {
    // The text may or may not have a loose end, so another file is sure to.
    log = refusal_to_start([("lore/a", file), ("lore/b", "requires: nowhere")])
    expect not log.contains("is nearly")
  }
}

// ## Names in the log

// Each thing that the server may have to say about one file.
type Complaint =
  | has_loose_end
  | is_missing
  | has_near_miss
  | has_bad_name
  | is_pipe
  | is_denied
  | is_removed_later

// Returns what the server logs when the complaint is about the file with this name.
fn log_of(complaint: Complaint, name: Str) -> Text {
  folder: Path = "lore"
  file = folder.inside(name) else panic("a bad name")
  path = "lore/{name}"
  match complaint {
    :has_loose_end => refusal_to_start([(path, "requires: ghost")])
    :is_missing => refusal_to_start([("lore/a", "requires: {name}")])
    :has_near_miss => refusal_to_start([(path, "requires:")])
    :has_bad_name => refusal_to_start([(path, "")])
    :is_pipe => refusal_after([(path, "")], () => {
      io.remove(file)
      file_details.make_pipe(file, 0o600)
    })
    :is_denied => refusal_after([(path, "")], () => file_details.chmod(file, 0))
    :is_removed_later => {
      var log = ""
      with_server([(path, "")], () => {
        since = checkpoint()
        remove_file(path)
        expect ask("want {name}\ngo\n").ends_with("error unreadable {name}\n")
        log = since.log_lines().filter(line => line.contains("can't send")).join("\n")
      })

      log
    }
  }
}

test "whatever the server logs about a file, it gives the whole name" {
  complaint = each(Complaint.all)
  folders = "{each("d".repeat(198), "é".repeat(99))}/".repeat(4)
  last_letter = if complaint is :has_bad_name { " " } else { "z" }
  name = folders + "a".repeat(each(900, 1000, 1001, 1024) - folders.size - 1) + last_letter
  expect log_of(complaint, name).contains("{name}\"")
}

// ## Bytes that are damaged in the caller's hands

const timeline: [u8] = embed "../sample/timelines/third-age"
const war: [u8] = embed "../sample/events/salt-war"
const queen: [u8] = embed "../sample/people/isolde"

test "a damaged byte in README.md's example of resuming is found, and mended by asking again" {
  sample: List<(Str, [u8])> = [
    ("lore/timelines/third-age", timeline),
    ("lore/events/salt-war", war),
    ("lore/people/isolde", queen),
  ]
  with_server(sample, () => {
    var caller = Caller.new()
    caller.keep_shown("timelines/third-age", timeline)
    caller.keep_start("events/salt-war", war, 116)
    caller.keep_start("people/isolde", queen, 60)
    caller.damage("people/isolde", 30)

    first = ask(caller.request(["people/isolde"]))
    expect outline(first).starts_with("events/salt-war: people/isolde: @60 ready 2;")
    caller.receive(first, (_, _) => {})
    expect caller.shown.keys() == ["timelines/third-age"]

    request = caller.request(["people/isolde"])
    expect request == """
      want people/isolde
      have timelines/third-age 06a5778e15f31313
      part events/salt-war 8055da0a07dccf34 116
      go

      """
    second = ask(request)
    expect second.lines().filter(line => line.starts_with("piece ")).join("; ")
      == "piece people/isolde 0 135 7da487a2"
    caller.receive(second, (_, _) => {})
    expect caller.shows("people/isolde", queen) and caller.shows("events/salt-war", war)
  })
}

// ## Generated encyclopedias, whose articles are named by their numbers

fn contents_of(links: [(Id, Id)], article: Int) -> Text {
  required = links.filter(link => link.0 == article).map(link => "{link.1}")
  first_line = if required.is_empty() { "Untitled" } else { "requires: {required.join(" ")}" }
  "{first_line}\nThe tale of {article}."
}

fn publish(links: [(Id, Id)]) {
  send_sigterm()
  for article in 0..article_count { write_file("lore/{article}", contents_of(links, article)) }
  start(arguments)
}

fn is_current(caller: Caller, links: [(Id, Id)], article: Int) -> Bool {
  caller.shows("{article}", contents_of(links, article))
}

fn is_finished(caller: Caller, links: [(Id, Id)], topic: Int) -> Bool {
  background(links, topic).all(article => is_current(caller, links, article))
}

// Whichever revision is visible, so is everything that it names.
fn check_background(caller: Caller) {
  for _, held in caller.shown {
    (first_line, _) = held.bytes.utf8_lossy().cut('\n')
    for name in first_line.words().list()[1..] { expect caller.shown.has(name) }
  }
}

// Checks the rules of NOTES.md after a message.
fn check_rules(caller: Caller, words: [Str], links: [(Id, Id)], topics: [Id]) {
  check_background(caller)
  match words {
    ["article" | "piece", name, ..] => {
      topic = topics.first_where(topic => not is_finished(caller, links, topic))
        else panic("every topic is finished")
      expect background(links, topic).has(try name.to_int())
    }
    ["finished", name] => expect is_finished(caller, links, try name.to_int())
    ["end"] => expect topics.all(topic => is_finished(caller, links, topic))
    else => {}
  }
}

// Makes a request, and gives the caller only the first `size` bytes of the reply.
fn download_until(edit caller: Caller, links: [(Id, Id)], topics: [Id], size: Size) {
  reply = ask(caller.request(topics.map(topic => "{topic}")))
  expect reply.ends_with("end\n")

  var announced = List<Int>()
  caller.receive(reply.bytes.first_items(size), (now, words) => {
    check_rules(now, words, links, topics)
    if words is ["article", name, ..] { announced.push(name.to_int() else panic("a bad name")) }
    if words is ["ready", _] {
      // Just one circle became ready, along with any of its members that were missing.
      expect announced.all(other => are_in_a_circle(links, announced[0], other))
      expect is_finished(now, links, announced[0])
      announced.clear()
    }
  })
}

type Cut = Int where 0 <= it <= 700

type Event = connect(topics: List<Id>, cut: Cut) | add_link(Id, Id) | remove_links(Id)

test "the rules hold through interruptions and edits" (
  first: [(Id, Id)],
  events: [Event],
  last: [Id],
) {
  with_server([("lore/0", "")], () => {
    var links = copy first, caller = Caller.new()
    publish(links)
    for event in events {
      match event {
        :connect(topics, cut) => download_until(edit caller, links, topics, cut)
        :add_link(from, to) => {
          links.push((from, to))
          publish(links)
        }
        :remove_links(from) => {
          links.retain(link => link.0 != from)
          publish(links)
        }
      }
    }

    download_until(edit caller, links, last, 1 << 20)
    expect last.all(topic => is_finished(caller, links, topic))
  })
}

type Holding = nothing | first_half | all_bytes | shown

type Fate = same | longer | shorter | removed

// What a caller holds of an article, and what happens to its file after the start.
data History { holding: Holding, fate: Fate }

// Returns whether that changed anything, since an empty file can't be made shorter.
fn Fate.befall(self, path: Str, contents: Str) -> Bool {
  match self {
    :same => return false
    :longer => write_file(path, "{contents}\n")
    :shorter if contents.is_empty() => return false
    :shorter => write_file(path, contents[..contents.size - 1])
    :removed => remove_file(path)
  }

  true
}

test "a download stops at the first article it lacks whose file is gone or has another size" (
  links: [(Id, Id)],
  histories: [History; article_count],
  topics: [Id],
) {
  // Every other article is empty, if it requires nothing.
  contents = List.filled_by(article_count, article => {
    is_empty = article % 2 == 0 and not links.any(link => link.0 == article)
    if is_empty { "" } else { contents_of(links, article) }
  })

  var lines = topics.map(topic => "want {topic}")
  for article, text in contents {
    held = "{article} {revision_of(text)}"
    match histories[article].holding {
      :nothing => {}
      :first_half => lines.push("part {held} {text.size / 2}")
      :all_bytes => lines.push("part {held} {text.size}")
      :shown => lines.push("have {held}")
    }
  }

  lines.push("want 0")
  paths = List.filled_by(article_count, article => "lore/{article}")
  with_server(List.filled_by(article_count, i => (paths[i][..], contents[i].bytes)), () => {
    // It's the reply from before the changes, up to where that announces a changed article.
    var expected = download(lines)
    for article, history in histories {
      if history.fate.befall(paths[article], contents[article])
          and expected.cut_text("{article}:") is (earlier, some(_)) {
        expected = "{earlier}{article}: error unreadable {article};"
      }
    }

    expect download(lines) == expected
  })
}

// How much of an article a caller has kept, and which of those bytes is damaged.
data Kept { size: u8, damaged_at: u8? }

test "whichever kept bytes are damaged, a caller only shows whole articles, and gets them all" (
  links: [(Id, Id)],
  kept: [Kept; article_count],
  topics: [Id],
  cuts: [Cut],
) {
  var caller = Caller.new()
  for article, held in kept {
    contents = contents_of(links, article)
    size = Int(held.size) % contents.size + 1
    caller.keep_start("{article}", contents, size)
    if held.damaged_at is some(at) { caller.damage("{article}", Int(at) % size) }
  }

  with_server([("lore/0", "")], () => {
    publish(links)

    // Each damaged article may cost one more request.
    for size in cuts.map(cut => Int(cut)) + List.filled(article_count + 1, 1 << 20) {
      reply = ask(caller.request(topics.map(topic => "{topic}")))
      caller.receive(reply.first_bytes(size), (now, words) => {
        check_rules(now, words, links, topics)
        expect now.shown.all((name, _) => name.to_int() is some(id) and is_current(now, links, id))
      })
    }

    expect topics.all(topic => is_finished(caller, links, topic))
  })
}

test "a download can be cut at any byte, and finished by the next" {
  links: List<(Id, Id)> = [(0, 1), (1, 0), (1, 2), (3, 2)]
  with_server([("lore/0", "")], () => {
    publish(links)
    for cut in 0..=ask("want 0\nwant 3\ngo\n").size {
      var caller = Caller.new()
      download_until(edit caller, links, [0, 3], cut)
      download_until(edit caller, links, [0, 3], 1 << 20)
      expect caller.shown.size == 4
    }
  })
}
