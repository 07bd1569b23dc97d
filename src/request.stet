// What a caller wants and holds, gathered from the lines of its request. request_spec.stet defines
// the terms that the claims here use.
import ./catalog { Catalog }
import ./download { Download }
import ./groups { ArticleId }
import ./holdings { Holdings }
import ./missing { Gone, Missing }
import ./protocol { Refusal, command_of, max_line_size, parse_command }
import ./request_spec {
  are_holdings_in, asks_for_refresh, asks_to_drop, dropped_in, dropped_is_spare, is_covered,
  is_dropped, is_in_a_drop, is_in_a_have, is_in_a_part, is_kept, missing_in, refreshed_in,
  topics_in,
}
import ./topics { Topic, mark_articles }

// Missing names have limits of their own. The rest of a request is bounded by the size of the
// catalog, however many lines it has.
const max_unknown_topics = 1000

pub type Request {
  pub readonly catalog: read Catalog,
  pub readonly topics: Set<Topic> = Set(),  // most wanted first
  pub readonly unknown: Set<Text> = Set(),  // topics that stand for no article
  pub readonly held: Holdings,
  pub readonly haves: Set<ArticleId> = Set(),  // those in a `have` line, at any revision
  pub readonly parts: Set<ArticleId> = Set(),  // those in a `part` line, at any revision
  pub readonly drops: Set<Topic> = Set(),      // just those that stand for some article
  pub readonly missing: Missing = Missing.new(),
  pub readonly is_refresh: Bool = false,
  pub readonly has_drop: Bool = false,
  pub readonly lines: ProofOnly<List<List<u8>>> = proof_only([]),  // those that it has accepted
}
  claim @topics.keys() == topics_in(@lines, @catalog)
  claim every topic in @topics { topic.is_within(@catalog.by_name, @catalog.articles.size) }
  claim are_holdings_in(@held, @lines, @catalog)
  claim @is_refresh == asks_for_refresh(@lines) and @has_drop == asks_to_drop(@lines)
  claim every id: ArticleId { @haves.has(id) == is_in_a_have(id, @lines, @catalog) }
  claim every id: ArticleId { @parts.has(id) == is_in_a_part(id, @lines, @catalog) }
  claim every topic: Topic { @drops.has(topic) == is_in_a_drop(topic, @lines, @catalog) }
  claim @missing.stands_for(missing_in(@lines, @catalog))
  claim every name: Text {
    @unknown.has(name)
      == (@catalog.find_topic(name) is none
        and any line in @lines { command_of(line) == :want(name) })
  }

pub fn Request.new(catalog: Catalog) -> Request {
  claim identical(result.catalog, catalog) and result.lines.size == 0

  Request { catalog, held: Holdings.new(catalog.articles) }
}

// Takes in the request's next line, and returns true if that's its last.
pub fn Request.add(edit self, line: List<u8>) -> Bool fails Refusal {
  proved require line.size <= max_line_size
  claim identical(@catalog, old @catalog)
  claim if succeeds {
    @lines == old @lines + [line] and result == (command_of(line) == :go)
  }

  // Nothing is refused without one of the protocol's reasons.
  claim fails == match command_of(line) {
    none => true
    some(:want(name)) => @catalog.find_topic(name) is none
      and not (old @unknown).has(name)
      and old @unknown.size >= max_unknown_topics
    some(:part(name, revision, size)) => @catalog.find(name) is some(id)
      and revision == @catalog.articles[id].revision
      and size > @catalog.articles[id].size
    some(:go) => asks_to_drop(old @lines) and not asks_for_refresh(old @lines)
    some(:have(_, _) | :drop(_) | :refresh) => false
  }

  command = parse_command(line) else fail Refusal.bad_line
  match command {
    :want(name) => {
      // A topic that has been removed mustn't keep a caller from finishing the others.
      if @catalog.find_topic(name) is some(topic) {
        @topics.add(topic)
      } else if @unknown.size < max_unknown_topics or @unknown.has(name) {
        @unknown.add(name)
      } else {
        fail Refusal.too_many_unknown
      }
    }
    :have(name, revision) => if @catalog.find(name) is some(id) {
      @held.note_shown(id, revision)
      @haves.add(id)
    } else {
      // A caller may hold articles that have since been removed.
      @missing.add(name)
    }
    :part(name, revision, size) => if @catalog.find(name) is some(id) {
      @held.note_part(id, revision, size) catch _ { fail Refusal.oversized(name) }
      @parts.add(id)
    } else {
      @missing.add(name)
    }
    :drop(name) => {
      @has_drop = true
      if @catalog.find_topic(name) is some(topic) { @drops.add(topic) }
    }
    :refresh => @is_refresh = true
    :go => if @has_drop and not @is_refresh { fail Refusal.no_refresh }
  }

  @lines = proof_only(@lines + [line])
  command is :go
}

pub fn Request.into_download(take self) -> Download {
  claim result.held.articles == (old @catalog).articles and result.announced().size == 0

  dropped = @dropped()
  refreshed = @refreshed(dropped)
  proof dropped_is_spare(@lines, @catalog)
  gone: Gone = if @is_refresh { (take @missing).into_gone() } else { :names([]) }
  Download.new(
    @catalog.groups,
    @catalog.by_name,
    @topics.keys(),
    refreshed,
    take @held,
    gone,
    dropped,
  )
}

// The articles to take out, in the byte order of their names. One that's asked for is left in if
// it's wanted, or if it's the background of anything that the caller will go on showing.
fn Request.dropped(self) -> List<ArticleId> {
  claim result == dropped_in(@lines, @catalog)

  prove every id in @catalog.by_name {
    is_covered(id, @lines, @catalog)
      == any topic in @drops { topic.articles(@catalog.by_name).has(id) }
  }

  if @drops.is_empty() { return [] }

  by_name = @catalog.by_name
  groups = @catalog.groups
  covered = mark_articles(@drops, by_name, @catalog.articles.size)
  wanted = mark_articles(@topics, by_name, @catalog.articles.size)
  kept = by_name.filter(id => wanted[id] or (@haves.has(id) and not covered[id]))
  prove every id in by_name { covered[id] == is_covered(id, @lines, @catalog) }
  prove every id in by_name { kept.has(id) == is_kept(id, @lines, @catalog) }
  needed = groups.mark_background(kept)
  prove every id in by_name {
    needed[groups.group_of[id]] == any other in by_name {
      is_kept(other, @lines, @catalog) and groups.rests_on(other, id)
    }
  }

  prove every id in by_name {
    is_dropped(id, @lines, @catalog)
      == (covered[id] and not needed[groups.group_of[id]] and (@haves.has(id) or @parts.has(id)))
  }

  by_name.filter(
    id => covered[id] and not needed[groups.group_of[id]] and (@haves.has(id) or @parts.has(id))
  )
}

fn Request.refreshed(self, dropped: [ArticleId]) -> List<ArticleId> {
  proved require dropped == dropped_in(@lines, @catalog)
  claim result == refreshed_in(@lines, @catalog)
  claim every id in result { id < @catalog.articles.size }

  if not @is_refresh { return [] }

  skipped = Set.of(dropped)
  @catalog.by_name.filter(id => @haves.has(id) and not skipped.has(id))
}
