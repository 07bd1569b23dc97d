// What a caller wants and holds, gathered from the lines of its request.
import ./catalog { Catalog }
import ./download { Download, is_spare }
import ./groups { ArticleId, background_carries_over }
import ./holdings { Holdings }
import ./missing { Gone, Missing, can_retire, is_in_byte_order, with_name }
import ./protocol { Refusal, command_of, max_line_size, parse_command }
import ./topics { Topic, is_in_folder, mark_articles }

// Missing names have limits of their own. The rest of a request is bounded by the size of the
// catalog, however many lines it has.
const max_unknown_topics = 1000

pub type Request {
  pub readonly catalog: read Catalog,
  pub readonly topics: Set<Topic> = Set(),  // most wanted first
  pub readonly unknown: Set<Text> = Set(),  // topics that stand for no article
  pub readonly held: Holdings,
  pub readonly listed: Set<ArticleId> = Set(),  // those in a `have` line, at any revision
  pub readonly begun: Set<ArticleId> = Set(),   // those in a `part` line, at any revision
  pub readonly drops: Set<Topic> = Set(),       // just those that stand for some article
  pub readonly missing: Missing = Missing.new(),
  pub readonly is_refresh: Bool = false,
  pub readonly has_drop: Bool = false,
  pub readonly lines: ProofOnly<List<List<u8>>> = proof_only([]),  // those that it has accepted
}
  claim @topics.keys() == topics_in(@lines, @catalog)
  claim every topic in @topics { topic.is_within(@catalog.by_name, @catalog.articles.size) }
  claim are_holdings_in(@held, @lines, @catalog)
  claim @is_refresh == asks_for_refresh(@lines) and @has_drop == asks_to_drop(@lines)
  claim every id: ArticleId { @listed.has(id) == is_listed(id, @lines, @catalog) }
  claim every id: ArticleId { @begun.has(id) == is_begun(id, @lines, @catalog) }
  claim every topic: Topic { @drops.has(topic) == is_in_a_drop(topic, @lines, @catalog) }
  claim @missing.stands_for(missing_in(@lines, @catalog))
  claim every name: Text {
    @unknown.has(name)
      == (@catalog.find_topic(name) is none
        and any line in @lines { command_of(line) == :want(name) })
  }

// The topics that the `want` lines name, each in the place of its first line.
pub spec fn topics_in(lines: [List<u8>], catalog: Catalog) -> [Topic] {
  claim every line in lines {
    if command_of(line) is some(:want(name)) and catalog.find_topic(name) is some(topic) {
      result.has(topic)
    }
  }

  line = lines.last() else return []
  earlier = topics_in(lines[..lines.size - 1], catalog)
  some(:want(name)) = command_of(line) else return earlier
  topic = catalog.find_topic(name) else return earlier
  if earlier.has(topic) { earlier } else { earlier + [topic] }
}

pub spec fn asks_for_refresh(lines: [List<u8>]) -> Bool {
  any line in lines { command_of(line) == :refresh }
}

pub spec fn asks_to_drop(lines: [List<u8>]) -> Bool {
  any line in lines { command_of(line) is some(:drop(_)) }
}

// Whether the caller says that it shows an article, at any revision.
pub spec fn is_listed(id: Int, lines: [List<u8>], catalog: Catalog) -> Bool {
  any line in lines {
    command_of(line) is some(:have(name, _)) and catalog.find(name) is some(found) and found == id
  }
}

pub spec fn is_begun(id: Int, lines: [List<u8>], catalog: Catalog) -> Bool {
  any line in lines {
    command_of(line) is some(:part(name, _, _))
      and catalog.find(name) is some(found)
      and found == id
  }
}

pub spec fn is_in_a_drop(topic: Topic, lines: [List<u8>], catalog: Catalog) -> Bool {
  any line in lines {
    command_of(line) is some(:drop(name)) and catalog.find_topic(name) == topic
  }
}

// Whether a `drop` line names an article, or a folder that it's in.
pub spec fn is_let_go(id: Int, lines: [List<u8>], catalog: Catalog) -> Bool {
  any line in lines {
    command_of(line) is some(:drop(name))
      and catalog.find_topic(name) is some(topic)
      and any other in topic.articles(catalog.by_name) { other == id }
  }
}

// Whether the caller wants an article, or shows it and hasn't asked to drop it.
pub spec fn is_kept(id: Int, lines: [List<u8>], catalog: Catalog) -> Bool {
  (any topic in topics_in(lines, catalog) {
    any other in topic.articles(catalog.by_name) { other == id }
  }) or (is_listed(id, lines, catalog) and not is_let_go(id, lines, catalog))
}

pub spec fn is_dropped(id: Int, lines: [List<u8>], catalog: Catalog) -> Bool {
  (is_listed(id, lines, catalog) or is_begun(id, lines, catalog))
    and is_let_go(id, lines, catalog)
    and not any other in catalog.by_name {
      is_kept(other, lines, catalog) and catalog.groups.rests_on(other, id)
    }
}

// The articles to take out, in the byte order of their names.
pub spec fn dropped_in(lines: [List<u8>], catalog: Catalog) -> [ArticleId] {
  catalog.by_name.filter(id => is_dropped(id, lines, catalog))
}

// The articles to bring up to date after the topics, in the byte order of their names.
pub spec fn refreshed_in(lines: [List<u8>], catalog: Catalog) -> [ArticleId] {
  if asks_for_refresh(lines) {
    catalog.by_name.filter(
      id => is_listed(id, lines, catalog) and not is_dropped(id, lines, catalog)
    )
  } else {
    []
  }
}

// The names in `have` and `part` lines that no article has, once each.
pub spec fn missing_in(lines: [List<u8>], catalog: Catalog) -> [Text] {
  claim every name in result {
    every article in catalog.articles { article.name != name }
  }

  claim every line in lines {
    if command_of(line) is some(:have(name, _) | :part(name, _, _)) {
      result.has(name) or catalog.find(name) is not none
    }
  }

  line = lines.last() else return []
  earlier = missing_in(lines[..lines.size - 1], catalog)
  some(:have(name, _) | :part(name, _, _)) = command_of(line) else return earlier
  if catalog.find(name) is none { with_name(earlier, name) } else { earlier }
}

// Whether this is what the lines ask to have retired.
pub spec fn is_gone_in(gone: Gone, lines: [List<u8>], catalog: Catalog) -> Bool {
  if not asks_for_refresh(lines) { return gone is :names(names) and names.size == 0 }

  missing = missing_in(lines, catalog)
  match gone {
    :names(names) =>
      can_retire(missing) and is_permutation(names, missing) and is_in_byte_order(names)
    :too_many => not can_retire(missing)
  }
}

// Whether the holdings are all that the lines say of the current revisions, and nothing more.
pub spec fn are_holdings_in(held: Holdings, lines: [List<u8>], catalog: Catalog) -> Bool {
  held.articles == catalog.articles and every id in 0..catalog.articles.size {
    held.shown.has(id) == (any line in lines { says_shown(line, catalog, id) })
      and held.size_held(id) == most_held(lines, catalog, id)
  }
}

pub spec fn says_shown(line: List<u8>, catalog: Catalog, id: Int) -> Bool {
  command_of(line) is some(:have(name, revision))
    and catalog.find(name) is some(found)
    and found == id
    and revision == catalog.articles[found].revision
}

// The most bytes of an article's current revision that any one line says the caller has.
pub spec fn most_held(lines: [List<u8>], catalog: Catalog, id: Int) -> Int {
  line = lines.last() else return 0
  max(most_held(lines[..lines.size - 1], catalog, id), says_held(line, catalog, id))
}

pub spec fn says_held(line: List<u8>, catalog: Catalog, id: Int) -> Int {
  article = catalog.articles.get(id) else return 0
  match command_of(line) {
    some(:have(name, revision)) if catalog.find(name) == id and revision == article.revision =>
      article.size
    some(:part(name, revision, size))
      if catalog.find(name) == id and revision == article.revision => size
    else => 0
  }
}

// **Nothing that exists is gone,** and so nothing that a current revision requires is either.
pub proof fn gone_is_not_needed(gone: List<Text>, lines: [List<u8>], catalog: Catalog) {
  require is_gone_in(:names(gone), lines, catalog)
  claim every article in catalog.articles {
    not gone.has(article.name) and every name in article.requires { not gone.has(name) }
  }
}

// **Only what the caller listed, and asked to drop, is dropped,** and never what it wants.
pub proof fn dropped_was_asked_for(id: ArticleId, lines: [List<u8>], catalog: Catalog) {
  require dropped_in(lines, catalog).has(id)
  claim any line in lines {
    command_of(line) is some(:have(name, _) | :part(name, _, _))
      and name == catalog.articles[id].name
  }

  claim any line in lines {
    command_of(line) is some(:drop(name)) and covers(name, catalog.articles[id].name)
  }

  claim every line in lines {
    if command_of(line) is some(:want(name)) { not covers(name, catalog.articles[id].name) }
  }
}

// **Without a `drop`,** nothing is dropped, and a refresh takes all that the caller shows.
pub proof fn nothing_is_dropped_unasked(lines: [List<u8>], catalog: Catalog) {
  require not asks_to_drop(lines)
  claim dropped_in(lines, catalog).size == 0
  claim if asks_for_refresh(lines) {
    refreshed_in(lines, catalog) == catalog.by_name.filter(id => is_listed(id, lines, catalog))
  }
}

// Whether the name in a `want` or a `drop` line stands for the article with this name.
pub spec fn covers(name: Str, article_name: Str) -> Bool {
  if name.ends_with("/") { is_in_folder(article_name, name) } else { article_name == name }
}

// **No loose end is left.** Nothing that's dropped is ready, or required by an article that is.
pub proof fn dropped_is_not_needed(download: Download) {
  claim every article, required in download.route.groups.requires {
    if download.is_ready(article) {
      not download.dropped.has(article)
        and every other in required { not download.dropped.has(other) }
    }
  }
}

// **No older revision is left.** By the time of a `retire` or an `end`, each article that the
// caller showed is gone, or dropped, or ready at the server's revision.
pub proof fn refresh_leaves_nothing_old(
  download: Download,
  gone: List<Text>,
  lines: [List<u8>],
  catalog: Catalog,
) {
  require asks_for_refresh(lines), is_gone_in(:names(gone), lines, catalog)
  require download.route.refreshed == refreshed_in(lines, catalog), download.is_all_ready()
  require download.dropped == dropped_in(lines, catalog)
  claim every line in lines {
    if command_of(line) is some(:have(name, _)) {
      gone.has(name)
        or (catalog.find(name) is some(id) and (download.dropped.has(id) or download.is_ready(id)))
    }
  }
}

proof fn dropped_is_spare(lines: [List<u8>], catalog: Catalog) {
  claim every id in dropped_in(lines, catalog) {
    is_spare(
      id,
      catalog.groups,
      catalog.by_name,
      topics_in(lines, catalog),
      refreshed_in(lines, catalog),
    )
  }

  // A refreshed article is kept, or else it's the background of one that is.
  prove every goal in refreshed_in(lines, catalog) {
    any other in catalog.by_name {
      is_kept(other, lines, catalog) and catalog.groups.rests_on(other, goal)
    }
  }

  prove every topic in topics_in(lines, catalog) {
    every goal in topic.articles(catalog.by_name) {
      catalog.by_name.has(goal) and is_kept(goal, lines, catalog)
    }
  }

  spec all = catalog.groups
  prove every id in catalog.by_name {
    every goal in catalog.by_name {
      every other in catalog.by_name {
        if all.rests_on(other, goal) and all.rests_on(goal, id) { all.rests_on(other, id) }
      }
    }
  } by {
    background_carries_over(all, all.group_of[id], all.group_of[goal], all.group_of[other])
  }
}

pub fn Request.new(catalog: Catalog) -> Request {
  claim identical(result.catalog, catalog) and result.lines.size == 0

  Request { catalog, held: Holdings.new(catalog.articles) }
}

// Takes in the request's next line, and returns true if that's its last.
pub fn Request.add(edit self, line: List<u8>) -> Bool fails Refusal {
  proved require line.size <= max_line_size
  claim identical(@catalog, old @catalog)
  claim if succeeds {
    @lines == old @lines + [line] and result == (command_of(line) == :go)
  }

  // Nothing is refused without one of the protocol's reasons.
  claim fails == match command_of(line) {
    none => true
    some(:want(name)) => @catalog.find_topic(name) is none
      and not (old @unknown).has(name)
      and old @unknown.size >= max_unknown_topics
    some(:part(name, revision, size)) => @catalog.find(name) is some(id)
      and revision == @catalog.articles[id].revision
      and size > @catalog.articles[id].size
    some(:go) => asks_to_drop(old @lines) and not asks_for_refresh(old @lines)
    some(:have(_, _) | :drop(_) | :refresh) => false
  }

  // A caller may hold articles that have since been removed.
  command = parse_command(line) else fail Refusal.bad_line
  match command {
    :want(name) => {
      // A topic that has been removed mustn't keep a caller from finishing the others.
      if @catalog.find_topic(name) is some(topic) {
        @topics.add(topic)
      } else if @unknown.size < max_unknown_topics or @unknown.has(name) {
        @unknown.add(name)
      } else {
        fail Refusal.too_many_unknown
      }
    }
    :have(name, revision) => if @catalog.find(name) is some(id) {
      @held.note_shown(id, revision)
      @listed.add(id)
    } else {
      @missing.add(name)
    }
    :part(name, revision, size) => if @catalog.find(name) is some(id) {
      @held.note_part(id, revision, size) catch _ { fail Refusal.oversized(name) }
      @begun.add(id)
    } else {
      @missing.add(name)
    }
    :drop(name) => {
      @has_drop = true
      if @catalog.find_topic(name) is some(topic) { @drops.add(topic) }
    }
    :refresh => @is_refresh = true
    :go => if @has_drop and not @is_refresh { fail Refusal.no_refresh }
  }

  @lines = proof_only(@lines + [line])
  command is :go
}

pub fn Request.into_download(take self) -> Download {
  claim result.held.articles == (old @catalog).articles and result.announced().size == 0

  dropped = @dropped()
  refreshed = @refreshed(dropped)
  proof dropped_is_spare(@lines, @catalog)
  gone: Gone = if @is_refresh { (take @missing).into_gone() } else { :names([]) }
  Download.new(
    @catalog.groups,
    @catalog.by_name,
    @topics.keys(),
    refreshed,
    take @held,
    gone,
    dropped,
  )
}

// The articles to take out, in the byte order of their names. One that's asked for is left in if
// it's wanted, or if it's the background of anything that the caller will go on showing.
fn Request.dropped(self) -> List<ArticleId> {
  claim result == dropped_in(@lines, @catalog)

  prove every id in @catalog.by_name {
    is_let_go(id, @lines, @catalog)
      == any topic in @drops { topic.articles(@catalog.by_name).has(id) }
  }

  if @drops.is_empty() { return [] }

  by_name = @catalog.by_name
  groups = @catalog.groups
  is_covered = mark_articles(@drops, by_name, @catalog.articles.size)
  is_wanted = mark_articles(@topics, by_name, @catalog.articles.size)
  kept = by_name.filter(id => is_wanted[id] or (@listed.has(id) and not is_covered[id]))
  prove every id in by_name { is_covered[id] == is_let_go(id, @lines, @catalog) }
  prove every id in by_name { kept.has(id) == is_kept(id, @lines, @catalog) }
  is_needed = groups.mark_background(kept)
  prove every id in by_name {
    is_needed[groups.group_of[id]] == any other in by_name {
      is_kept(other, @lines, @catalog) and groups.rests_on(other, id)
    }
  }

  prove every id in by_name {
    is_dropped(id, @lines, @catalog)
      == (is_covered[id]
        and not is_needed[groups.group_of[id]]
        and (@listed.has(id) or @begun.has(id)))
  }

  by_name.filter(
    id => is_covered[id]
      and not is_needed[groups.group_of[id]]
      and (@listed.has(id) or @begun.has(id))
  )
}

fn Request.refreshed(self, dropped: [ArticleId]) -> List<ArticleId> {
  proved require dropped == dropped_in(@lines, @catalog)
  claim result == refreshed_in(@lines, @catalog)
  claim every id in result { id < @catalog.articles.size }

  if not @is_refresh { return [] }

  skipped = Set.of(dropped)
  @catalog.by_name.filter(id => @listed.has(id) and not skipped.has(id))
}
