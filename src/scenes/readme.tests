// README.md's examples, with the replies that it shows. damage.tests has the one of resuming.
import server/scenarios
import ./support/harness { exchange, with_sample }

with scenarios

// As in README.md, `…` stands for the bytes of a piece, which here is always a whole article.
fn check_example(request: Str, shown: Str) {
  with_sample(server => {
    var expected = List<u8>()
    for line in shown.lines().filter(line => line != "…") {
      expected.extend("{line}\n")
      if line.words().list() is ["piece", name, ..] {
        expected.extend(concat([server.contents_of(name), "\n"]))
      }
    }

    expect exchange("{request}\n") == expected
  })
}

test "README.md's example of a first download brings the reply that it shows" {
  request = """
    want people/isolde
    go
    """
  reply = """
    article timelines/third-age 06a5778e15f31313 125
    piece timelines/third-age 0 125 6e51cd09
    …
    ready 1
    article events/salt-war 8055da0a07dccf34 116
    piece events/salt-war 0 116 c320ed29
    …
    article people/isolde 736c1b4dd8d8fc02 135
    piece people/isolde 0 135 7da487a2
    …
    ready 2
    finished people/isolde
    end
    """
  check_example(request, reply)
}

test "README.md's example of a routine update brings the reply that it shows" {
  request = """
    want /
    refresh
    have events/duel 5d41402abc4b2a76
    have events/salt-war 8055da0a07dccf34
    have maps/ashen-coast.svg bb5a50bc90e982d5
    have people/isolde 0f6b3c2e91d7a854
    have timelines/third-age 06a5778e15f31313
    go
    """
  reply = """
    article people/isolde 736c1b4dd8d8fc02 135
    piece people/isolde 0 135 7da487a2
    …
    ready 1
    article places/dry-harbor db2b6e6a2a475c02 130
    piece places/dry-harbor 0 130 e1a6afa8
    …
    ready 1
    finished /
    gone events/duel
    retire 1
    end
    """
  check_example(request, reply)
}

test "README.md's example of a drop brings the reply that it shows" {
  request = """
    refresh
    drop places/
    drop maps/
    drop timelines/
    have events/salt-war 8055da0a07dccf34
    have maps/ashen-coast.svg bb5a50bc90e982d5
    have people/isolde 736c1b4dd8d8fc02
    have places/dry-harbor db2b6e6a2a475c02
    have timelines/third-age 06a5778e15f31313
    go
    """
  reply = """
    dropped maps/ashen-coast.svg
    dropped places/dry-harbor
    retire 2
    end
    """
  check_example(request, reply)
}
