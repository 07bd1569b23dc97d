// Where a request ends, several callers at once, slow ones, and shutting down.
import net
import tasks
import server/scenarios { checkpoint, wait, write_bytes_until }
import ./support/caller { Caller }
import ./support/harness {
  exchange, large_atlas, read_through_shutdown, read_to_end, restart, stall, with_server, world,
}

with scenarios

const map_and_z: List<(Str, [u8])> = [("lore/map", "abc"), ("lore/z", "requires: map\nz")]

// Sends these bytes, closes just the sending side, and returns all that comes back.
fn exchange_half_closed(request: Str) -> List<u8> {
  socket = net.connect("127.0.0.1", scenarios.port)
  socket.add(request)
  Net.shutdown(socket)
  read_to_end(socket)
}

// Sends each request from a task of its own, in many different orders.
fn exchange_at_once(requests: [Text]) -> List<List<u8>> {
  simulate(only: [], () => tasks.map_index(requests.size, i => exchange(requests[i], "caller-{i}")))
}

// ## Where a request ends

test "a connection carries one request, and whatever follows its go is ignored" {
  with_server(map_and_z, server => {
    reply = exchange("want map\ngo\nwant z\ngo\n")
    expect reply.starts_with("article map ba7816bf8f01cfea 3\n")
    expect server.outline(reply) == "map[0], ready 1, finished map, end"
  })
}

test "a caller that closes its sending side after go gets its whole reply" {
  with_server(map_and_z, server => {
    reply = exchange_half_closed("want map\ngo\n")
    expect server.outline(reply) == "map[0], ready 1, finished map, end"
  })
}

test "a caller that closes its sending side before the end of its go line gets nothing" {
  with_server(map_and_z, _ => {
    expect exchange_half_closed(each("want map", "want map\n", "want map\ngo")).is_empty()
  })
}

// ## Several callers

test "callers who download at once each get their own reply" {
  with_server([("lore/atlas", "x".repeat(200_000))], server => {
    requests = List.filled_by(3, i => server.request("want atlas, part atlas NOW {i * 70_000}"))
    alone = requests.map(request => exchange(request))
    expect exchange_at_once(requests) == alone
  })
}

// These three are short, so that they're tried in many more orders.
test "callers who refresh at once are each told only what they hold that's gone" {
  with_server(world, server => {
    requests = ["a", "b"].map(name => server.request("have {name} OLD, refresh"))
    expect exchange_at_once(requests).map(reply => server.outline(reply))
      == ["gone a, retire 1, end", "gone b, retire 1, end"]
  })
}

test "callers who drop at once each lose only what they asked to" {
  with_server(world, server => {
    held = "have map NOW, have harbor NOW"
    requests = ["harbor", "map"].map(name => server.request("drop {name}, {held}, refresh"))
    expect exchange_at_once(requests).map(reply => server.outline(reply))
      == ["dropped harbor, retire 1, end", "end"]
  })
}

test "callers who ask at once don't share their topics or holdings" {
  with_server(world, server => {
    requests = ["want queen", "want harbor, have map NOW"].map(lines => server.request(lines))
    alone = requests.map(request => exchange(request))
    expect exchange_at_once(requests) == alone
  })
}

// ## Slow callers, and shutting down

test "a caller who stops reading doesn't hold up another" {
  with_server([("lore/atlas", large_atlas()), ("lore/map", "abc")], server => {
    _slow = stall("want atlas\ngo\n")
    expect server.ask("want map") == "map[0], ready 1, finished map, end"
  })
}

test "a request that's never completed gets nothing but a timeout" {
  with_server(world, _ => {
    expect write_bytes_until("slow", "want map\n", 2m, _ => false).bytes() == "error timeout\n"
  })
}

test "a caller who reads nothing for a minute is cut off, without being told that it's done" {
  with_server([("lore/atlas", large_atlas())], _ => {
    (pause, is_served) = each((50s, true), (70s, false))
    slow = stall("want atlas\ngo\n")
    wait(pause)

    // This isn't `read_to_end`, since the connection may be reset.
    var reply = List<u8>()
    while (slow.next() catch _ { none }) is some(chunk) { reply.extend(chunk) }
    expect reply.contains("ready") == is_served and reply.contains("end\n") == is_served
  })
}

test "a shutdown ends a download between messages, and it resumes after the restart" {
  atlas = large_atlas()
  with_server([("lore/atlas", atlas)], _ => {
    slow = stall("want atlas\ngo\n")
    since = checkpoint()
    reply = read_through_shutdown(slow)
    expect since.exit_codes() == [0]
    expect reply.ends_with("x\nerror stopping\n")

    var caller = Caller.new()
    caller.receive(reply[..reply.size - "error stopping\n".size], (_, _) => {})
    expect not caller.shows("atlas", atlas)

    _ = restart()
    caller.receive(exchange(caller.request(["atlas"])), (_, _) => {})
    expect caller.shows("atlas", atlas)
  })
}
