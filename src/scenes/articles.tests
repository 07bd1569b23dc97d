// Asking for articles by name, and saying what's held of them.
import server/scenarios
import ./support/caller { Caller }
import ../texts { in_utf16 }
import ./support/harness { exchange, numbered_lines, with_articles, with_server, world }

with scenarios

test "an article is sent with its revision and a checksum" {
  with_server([("lore/maps/coast", "abc")], _ => {
    expect exchange("want maps/coast\r\ngo\r\n") == """
      article maps/coast ba7816bf8f01cfea 3
      piece maps/coast 0 3 352441c2
      abc
      ready 1
      finished maps/coast
      end

      """
  })
}

test "any spaces and tabs may divide a line's words, and a revision may be in capitals" {
  with_server([("lore/map", "abc"), ("lore/z", "requires: map\nz")], server => {
    reply = exchange("  want\tz \nhave map BA7816BF8F01CFEA\ngo\n")
    expect reply.starts_with("article z 79550890c766eaca 15\n")
    expect server.outline(reply) == "z[0], ready 1, finished z, end"
  })
}

// ## Background

test "background is ready first, a circle is ready together, and topics keep their order" {
  with_server(world, server => {
    expect server.ask("want queen, want harbor, want queen")
      == "map[0], ready 1, queen[0], war[0], ready 2, finished queen, "
        + "harbor[0], ready 1, finished harbor, end"
    expect exchange("go\n") == "end\n"
  })
}

test "an index that requires a thousand articles on one line comes after them all" {
  names = List.filled_by(1000, i => "people/{i}")
  var articles: List<(Text, List<u8>)> = [("index", "requires: {names.join(" ")}".into_bytes())]
  for name in names { articles.push((name, [])) }
  with_articles(articles, server => {
    people = names.map(name => "{name}[], ready 1").join(", ")
    expect server.ask("want index") == "{people}, index[0], ready 1, finished index, end"
  })
}

test "an article whose requirement is indented with no-break spaces comes after its background" {
  harbor = "Harbor\n\u{a0}\u{a0}requires: map"
  with_server([("lore/harbor", harbor), ("lore/map", "abc")], server => {
    expect server.ask("want harbor") == "map[0], ready 1, harbor[0], ready 1, finished harbor, end"
  })
}

test "an article that Notepad saved as UTF-16 comes after its background" {
  harbor = concat([[0xff, 0xfe], "Harbor\r\nrequires: map".bytes.flat_map(byte => [byte, 0])])
  with_server([("lore/harbor", harbor), ("lore/map", "abc")], server => {
    expect server.ask("want harbor") == "map[0], ready 1, harbor[0], ready 1, finished harbor, end"
  })
}

// The file is read in many chunks, and some of them end between the two halves of the name.
test "a name that takes a surrogate pair is whole throughout a large UTF-16 article" {
  article = in_utf16("requires:{" 🗺".repeat(200_000)}", each(false, true))
  with_server([("lore/a", article), ("lore/🗺", "x"), ("lore/map", "abc")], server => {
    offsets = List.filled_by(article.size.ceil_div(65_536), i => "{i * 65_536}").join(" ")
    expect server.ask("want a") == "🗺[0], ready 1, a[{offsets}], ready 1, finished a, end"
  })
}

// README.md gives both of these as limits.
test "a requirement after a tag isn't seen, and an editor's leftover is published" {
  svg = "<svg><!-- requires: map --></svg>"
  with_server([("lore/a", svg), ("lore/a~", "a draft"), ("lore/map", "abc")], server => {
    expect server.ask("want a") == "a[0], ready 1, finished a, end"
    expect server.ask("want /") == "a[0], ready 1, a~[0], ready 1, map[0], ready 1, finished /, end"
  })
}

// ## What the caller holds

test "what's held at the right revision isn't sent again" {
  with_server(world, server => {
    expect server.ask("want harbor, have map NOW") == "harbor[0], ready 1, finished harbor, end"
    expect server.ask("want harbor, have map NOW, have harbor NOW") == "finished harbor, end"
    expect server.ask("want queen, have map NOW, have queen NOW")
      == "war[0], ready 1, finished queen, end"
  })
}

test "the background of a held article is brought up to date" {
  with_server(world, server => {
    older = each("have map 0123456789abcdef", "part map 0123456789abcdef 99")
    expect server.ask("want harbor, have harbor NOW, {older}, have gone 0123456789abcdef")
      == "map[0], ready 1, finished harbor, end"
  })
}

test "a reconnection goes on from the last byte, and repeats a marker that was missed" {
  with_server(world, server => {
    held = "have map NOW, have harbor NOW, part queen NOW 17, part war NOW 4"
    expect server.ask("want harbor, want queen, {held}")
      == "finished harbor, queen[], war[4], ready 2, finished queen, end"
  })
}

test "of several lines about one article, the one that holds the most counts" {
  with_server(world, server => {
    expect server.ask("want map, part map NOW 2, part map NOW 1, have map 0123456789abcdef")
      == "map[2], ready 1, finished map, end"
    expect server.ask("want map, have map NOW, part map NOW 1") == "finished map, end"
    expect server.ask("want map, part map NOW 4") == "error oversized map"
  })
}

test "a large article resumes partway through a block, and an empty one has no pieces" {
  with_server([("lore/atlas", "x".repeat(150_000)), ("lore/blank", "")], server => {
    expect server.ask("want atlas, want blank, part atlas NOW 60000")
      == "atlas[60000 65536 131072], ready 1, finished atlas, blank[], ready 1, finished blank, end"
  })
}

test "a download that resumes at any place gets the rest of the same bytes" {
  // It isn't text, and a stretch that's taken from the wrong place has the wrong bytes.
  atlas = List.filled_by(140_000, i => u8(i % 251))
  with_server([("lore/atlas", atlas)], _ => {
    for size in [0, 1, 60_000, 65_535, 65_536, 65_537, 131_072, 139_999, 140_000] {
      var caller = Caller.new()
      caller.keep_start("atlas", atlas, size)
      caller.receive(exchange(caller.request(["atlas"])), (_, _) => {})
      expect caller.shows("atlas", atlas)
    }
  })
}

// ## Names that no article has, and bad lines

test "an unknown topic is reported, and the others are still sent" {
  with_server(world, server => {
    expect server.ask("want atlantis, want map, want atlantis")
      == "unknown atlantis, map[0], ready 1, finished map, end"
    expect server.ask(numbered_lines(1000, i => "want {i}")).ends_with("unknown 999, end")
    expect server.ask(numbered_lines(1001, i => "want {i % 1000}")).ends_with("unknown 999, end")
    expect server.ask(numbered_lines(1001, i => "want {i}")) == "error too-many-unknown"
  })
}

test "names that differ only in case or in how an accent is written are different articles" {
  with_server([("lore/Ré", "requires: ré"), ("lore/ré", "abc")], server => {
    expect server.ask("want Ré, want RÉ, want Re\u{301}")
      == "unknown RÉ, unknown Re\u{301}, ré[0], ready 1, Ré[0], ready 1, finished Ré, end"
  })
}

test "hidden files, and those outside the folder, aren't served" {
  unserved: List<(Str, [u8])> = [
    ("lore/.git/config", "x"),
    ("lore/maps/.draft", "x"),
    ("secret", "x"),
  ]
  with_server(unserved + [("lore/a", "abc")], server => {
    name = each(".git/config", "maps/.draft", "../secret", "maps")
    expect server.ask("want {name}") == "unknown {name}, end"
  })
}

test "a bad line closes the connection" {
  with_server([("lore/a", "abc")], server => {
    line = each(
      "",
      "hello",
      "want",
      "want a b",
      "want \u{1b}",
      "go now",
      "have a",
      "have a 12",
      "have a 0123456789abcdeg",
      "part a 0123456789abcdef -1",
      "part a 0123456789abcdef 9223372036854775807",
      "x".repeat(5000),
    )
    expect server.ask("{line}, want a") == "error bad-line"
  })
}
