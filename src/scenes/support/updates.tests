// Publishes editions, and updates a caller from them. The rules of NOTES.md are checked after every
// message, against the plain model in edition.tests.
import server/scenarios { remove_file, send_sigterm, start, write_file }
import ./caller { Caller }
import ./edition { Edition, Link, Name }
import ./harness { arguments, exchange, with_server }

// ## Publishing

// Serves an edition that has these links, and gives the scene that and a caller who holds nothing.
pub fn with_edition(links: [Link], scene: fn(edit Edition, edit Caller)) {
  with_server([("lore/map", "")], _ => {
    var current = Edition.new(links), caller = Caller.new()
    publish(current)
    scene(edit current, edit caller)
  })
}

pub fn publish(current: Edition) {
  send_sigterm()
  for name in edition.names {
    match current.contents(name) {
      some(contents) => write_file("lore/{name}", contents)
      none => remove_file("lore/{name}")
    }
  }

  start(arguments)
}

// Publishes an edition that has these changes.
pub fn revise(edit current: Edition, added: [Link] = [], removed: [Name] = []) {
  for link in added { current.add(link) }
  for name in removed { current.remove(name) }
  publish(current)
}

// ## Updating

// What a caller asks for, besides saying what it holds.
pub data Plan { topics: List<Text> = [], is_refresh: Bool = false, drops: List<Text> = [] }

pub const everything = Plan { topics: ["/"] }

// Asks for just these articles.
pub fn Plan.of(articles: [Name]) -> Plan { Plan { topics: articles.map(name => "{name.text}") } }

pub fn Plan.request(self, caller: Caller) -> Text {
  refresh_line = if @is_refresh { "refresh\n" } else { "" }
  "{refresh_line}{@drops.map(name => "drop {name}\n").join("")}{caller.request(@topics)}"
}

// How many bytes of a reply arrive before the connection is lost.
pub type Cut = Int where 0 <= it <= 800

// Makes a request, and gives the caller its reply, up to any cut.
pub fn update(edit caller: Caller, current: Edition, plan: Plan, cut: Size? = none) {
  topics = Set.of(plan.topics).keys()
  known = topics.filter(topic => not current.articles_of(topic).is_empty())
  unknown_lines = topics.filter(topic => not known.has(topic)).map(topic => "unknown {topic}\n")
  var goals = known.flat_map(topic => current.articles_of(topic))
  var markers = known.map(topic => "finished {topic}")
  if plan.is_refresh {
    dropped = current.dropped(caller, topics, plan.drops)
    goals.extend(
      caller.shown.keys().filter(name => current.has(name) and not dropped.has(name)).sorted()
    )
    markers.extend(retiring_lines(caller, current, dropped))
  }

  reply = exchange(plan.request(caller))
  expect markers_in(reply) == markers + ["end"] and reply.ends_with("end\n")

  rest = reply.strip_prefix(unknown_lines.join("")) else panic("an unknown topic wasn't reported")
  var announced = List<Text>()
  caller.receive(rest.first_items(cut else rest.size), (now, words) => {
    check_background(now)
    check_order(now, words, current, goals)
    match words {
      ["article", name, ..] => announced.push(name)
      ["ready", _] => check_group(now, current, replace(edit announced, []))
      ["end"] if plan.is_refresh => expect now.shown.all((name, _) => current.is_ready(now, name))
      else => {}
    }
  })
}

// The lines that should close a refresh.
fn retiring_lines(caller: Caller, current: Edition, dropped: [Text]) -> List<Text> {
  held = Set.of(caller.shown.keys() + caller.staged.keys()).keys()
  gone = held.filter(name => not current.has(name)).sorted()
  lines = gone.map(name => "gone {name}") + dropped.map(name => "dropped {name}")
  if lines.is_empty() { [] } else { lines + ["retire {lines.size}"] }
}

fn markers_in(reply: [u8]) -> List<Text> {
  lines = reply.split('\n').map(line => line.utf8_lossy())
  lines.filter(line => line.cut(' ').0 is "finished" | "gone" | "dropped" | "retire" | "end")
}

// ## The rules

// Whichever revision is visible, so is everything that it names.
pub fn check_background(caller: Caller) {
  for _, held in caller.shown {
    (first_line, _) = held.bytes.utf8_lossy().cut('\n')
    for name in first_line.words().list()[1..] { expect caller.shown.has(name) }
  }
}

// What's sent is for the first goal that isn't ready, and nothing is called done too soon.
fn check_order(caller: Caller, words: [Str], current: Edition, goals: [Text]) {
  next_goal = goals.first_where(goal => not current.is_ready(caller, goal))
  match words {
    ["article" | "piece", name, ..] =>
      expect next_goal is some(goal) and current.background_of(goal).has(name)
    ["finished", topic] =>
      expect current.articles_of(topic).all(name => current.is_ready(caller, name))
    ["gone" | "dropped" | "retire" | "end", ..] => expect next_goal is none
    else => {}
  }
}

// A `ready` covers just one circle, which is then up to date, as is all of its background.
fn check_group(caller: Caller, current: Edition, group: [Text]) {
  expect not group.is_empty() and current.is_one_circle(group)
  expect group.all(name => current.is_ready(caller, name))
}
