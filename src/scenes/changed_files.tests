// Files that are edited or removed while the server runs, or were still being copied at its start.
import crc
import server/scenarios { remove_file, write_file }
import ../plain { article_count }
import ./support/edition { Edition, Link, Name }
import ./support/harness { large_atlas, read_to_end, restart, stall, with_articles, with_server }

with scenarios

const half_copied: List<(Str, [u8])> = [("lore/a", "Isolde was\n"), ("lore/map", "abc")]
const fully_copied = "Isolde was\na queen.\nrequires: map\n"

// Some binary formats end a file or a record in this way. Any two of them have the same CRC-32.
fn with_own_checksum(record: Str) -> List<u8> { concat([record, crc.crc32(0, record).le_bytes()]) }

// ## Edits

test "a file that changes after the start isn't sent under its old revision" {
  with_server([("lore/a", "abc")], server => {
    if each("abd", "ab", none) is some(contents) {
      write_file("lore/a", contents)
    } else {
      remove_file("lore/a")
    }

    expect server.ask("want a") == "a[], error unreadable a"
  })
}

test "an edit to any block stops the download there, and nothing that needs it is ready" {
  (at, offsets) = each(
    (0, ""),
    (65_535, ""),
    (65_536, "0"),
    (131_071, "0"),
    (131_072, "0 65536"),
    (139_999, "0 65536"),
  )
  var atlas = copy "x".repeat(140_000).bytes
  with_server([("lore/atlas", copy atlas), ("lore/harbor", "requires: atlas")], server => {
    atlas[at] = 'y'
    write_file("lore/atlas", atlas)
    expect server.ask("want harbor") == "atlas[{offsets}], error unreadable atlas"
  })
}

test "an edit is noticed by a download that resumes partway through its block" {
  atlas = "x".repeat(140_000)
  with_server([("lore/atlas", atlas)], server => {
    write_file("lore/atlas", "{atlas[..80_000]}y{atlas[80_001..]}")
    expect server.ask("want atlas, part atlas NOW 70000") == "atlas[], error unreadable atlas"
  })
}

test "an edit is noticed in a map that ends with its own CRC-32" {
  with_server([("lore/map", with_own_checksum("the harbor is east"))], server => {
    write_file("lore/map", with_own_checksum("the harbor is west"))
    expect server.ask("want map") == "map[], error unreadable map"
  })
}

// ## Files that were still being copied

test "an article that has grown since the start isn't ready until a restart" {
  with_server(half_copied, server => {
    write_file("lore/a", fully_copied)
    expect server.ask("want map, want a")
      == "map[0], ready 1, finished map, a[], error unreadable a"
    expect restart().ask("want a") == "map[0], ready 1, a[0], ready 1, finished a, end"
  })
}

test "an article that has grown is checked if it's held in full, but not if it's shown" {
  with_server(half_copied, server => {
    write_file("lore/a", fully_copied)
    expect server.ask("want a, part a NOW 11") == "a[], error unreadable a"
    expect server.ask("want a, have a NOW") == "finished a, end"
  })
}

test "an empty article is only ready while its file is there, and empty" {
  with_server([("lore/e", ""), ("lore/map", "abc")], server => {
    expect server.ask("want e") == "e[], ready 1, finished e, end"
    if each(true, false) { write_file("lore/e", "x") } else { remove_file("lore/e") }
    expect server.ask("want e") == "e[], error unreadable e"
  })
}

test "an article that grows partway through its download isn't ready" {
  with_server([("lore/atlas", large_atlas())], _ => {
    slow = stall("want atlas\ngo\n")
    write_file("lore/atlas", "{large_atlas()}y")
    expect read_to_end(slow).ends_with("x\nerror unreadable atlas\n")
  })
}

// ## Any files, whatever is held of them

type Holding = nothing | first_half | all_bytes | shown

type Fate = same | longer | shorter | removed

// What a caller holds of an article, and what happens to its file after the start.
data History { holding: Holding, fate: Fate }

// Returns whether that changed anything, since an empty file can't be made shorter.
fn Fate.befall(self, path: Str, contents: [u8]) -> Bool {
  match self {
    :same => return false
    :longer => write_file(path, concat([contents, "\n"]))
    :shorter if contents.is_empty() => return false
    :shorter => write_file(path, contents[..contents.size - 1])
    :removed => remove_file(path)
  }

  true
}

test "a download stops at the first article it lacks whose file is gone or has another size" (
  links: [Link],
  histories: [History; article_count],
  topics: [Name],
) {
  // Every other article is empty, if it requires nothing.
  current = Edition.new(links)
  articles = Name.all.map(name => {
    is_empty = Int(name) % 2 == 0 and not links.any(link => link.article == name)
    contents = current.contents(name.text) else panic("nothing was removed")
    ("{name.text}", if is_empty { List<u8>() } else { contents.into_bytes() })
  })

  var lines = topics.map(topic => "want {topic.text}")
  for id, (name, contents) in articles {
    match histories[id].holding {
      :nothing => {}
      :first_half => lines.push("part {name} NOW {contents.size / 2}")
      :all_bytes => lines.push("part {name} NOW {contents.size}")
      :shown => lines.push("have {name} NOW")
    }
  }

  lines.push("want {articles[0].0}")
  with_articles(articles, server => {
    // It's the reply from before the changes, up to where that announces a changed article.
    var expected = server.ask(lines.join(", "))
    for id, (name, contents) in articles {
      if histories[id].fate.befall("lore/{name}", contents)
          and expected.cut_text("{name}[") is (earlier, some(_)) {
        expected = "{earlier}{name}[], error unreadable {name}"
      }
    }

    expect server.ask(lines.join(", ")) == expected
  })
}
