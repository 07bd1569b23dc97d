// A small encyclopedia with folders, whose articles come and go, and slow, plain ways to ask what a
// caller should have of it.
import ./caller { Caller }
import ../../plain { Id, are_in_a_circle, background }

// Their order isn't that of their texts, and some sort on either side of a folder's slash.
pub table Name | text: Str {
  p_q_d        | "p/q/d"
  z            | "z"
  p_b          | "p/b"
  p_old_e      | "p-old/e"
  map          | "map"
  p_q_txt      | "p/q.txt"
  p_a          | "p/a"
}

pub const names: List<Text> = Name.all.map(name => "{name.text}")

pub data Link { article: Name, requires: Name }

// What a `want` or a `drop` line may name.
pub table Wanted | text: Str {
  everything     | "/"
  outer_folder   | "p/"
  inner_folder   | "p/q/"
  other_folder   | "p-old/"
  no_folder      | "x/"
  no_article     | "p"
  inner_article  | "p/a"
  outer_article  | "z"
}

pub fn texts_of(wanted: [Wanted]) -> List<Text> { wanted.map(name => "{name.text}") }

// An article's id is its place in `names`.
pub type Edition { links: List<(Id, Id)> = [], removed: Set<Int> = Set() }

pub fn Edition.new(links: [Link]) -> Edition {
  var edition = Edition {}
  for link in links { edition.add(link) }
  edition
}

// Either article is brought back if it had been removed.
pub fn Edition.add(edit self, link: Link) {
  (from, to) = (Int(link.article), Int(link.requires))
  @links.push((from, to))
  @removed.retain(id => id != from and id != to)
}

// Rewrites an article so that it requires nothing.
pub fn Edition.unlink(edit self, name: Name) { @links.retain(link => link.0 != Int(name)) }

// The articles that required it are rewritten, so that there are no loose ends. The last article
// stays, since the server won't start without one.
pub fn Edition.remove(edit self, name: Name) {
  if @articles_of("/") == [name.text] { return }

  id = Int(name)
  @links.retain(link => link.0 != id and link.1 != id)
  @removed.add(id)
}

// Some articles end with their first line, so that two of them can have the same revision.
pub fn Edition.contents(self, name: Str) -> Text? {
  id = try names.find(name)
  if @removed.has(id) { return none }

  required = @links.filter(link => link.0 == id).map(link => names[link.1])
  first_line = if required.is_empty() { "Untitled" } else { "requires: {required.join(" ")}" }
  if id % 3 == 0 { first_line } else { "{first_line}\nThe tale of {name}." }
}

pub fn Edition.has(self, name: Str) -> Bool { @contents(name) is not none }

// The articles that a `want` or a `drop` line names, in byte order.
pub fn Edition.articles_of(self, topic: Str) -> List<Text> {
  names
    .filter(name => @has(name))
    .filter(
      name => topic == "/" or name == topic or (topic.ends_with("/") and name.starts_with(topic))
    )
    .sorted()
}

// The article itself, and all that it requires.
pub fn Edition.background_of(self, name: Str) -> List<Text> {
  background(@links, id_of(name)).map(id => names[id])
}

// Whether this is one article, or several that are all on one circle of references.
pub fn Edition.is_one_circle(self, group: [Text]) -> Bool {
  group.all(name => are_in_a_circle(@links, id_of(group[0]), id_of(name)))
}

fn id_of(name: Str) -> Int { names.find(name) else panic("a bad name") }

// The articles that a refresh takes out of the caller's copy, in byte order.
pub fn Edition.dropped(self, caller: Caller, topics: [Text], drops: [Text]) -> List<Text> {
  covered = drops.flat_map(name => @articles_of(name))
  kept = topics.flat_map(topic => @articles_of(topic))
    + @articles_of("/").filter(name => caller.shown.has(name) and not covered.has(name))
  @articles_of("/")
    .filter(name => covered.has(name) and (caller.shown.has(name) or caller.staged.has(name)))
    .filter(name => not kept.any(other => @background_of(other).has(name)))
}

// Whether the caller shows the current revision of an article, and of all its background.
pub fn Edition.is_ready(self, caller: Caller, name: Str) -> Bool {
  @background_of(name).all(other => @contents(other) is some(text) and caller.shows(other, text))
}
