// What the lines of a request mean, in slow and plain terms that are never built. request.stet is
// proved to agree with these, and the proofs at the end say what follows from them.
import ./catalog { Catalog }
import ./download { Download, is_spare }
import ./groups { ArticleId, background_carries_over }
import ./holdings { Holdings }
import ./missing { Gone, can_retire, is_in_byte_order, with_name }
import ./protocol { command_of }
import ./topics { Topic, is_in_folder }

// ## What the caller asks for

// The topics that the `want` lines name, each in the place of its first line.
pub spec fn topics_in(lines: [List<u8>], catalog: Catalog) -> [Topic] {
  claim every line in lines {
    if command_of(line) is some(:want(name)) and catalog.find_topic(name) is some(topic) {
      result.has(topic)
    }
  }

  line = lines.last() else return []
  earlier = topics_in(lines[..lines.size - 1], catalog)
  some(:want(name)) = command_of(line) else return earlier
  topic = catalog.find_topic(name) else return earlier
  if earlier.has(topic) { earlier } else { earlier + [topic] }
}

pub spec fn asks_for_refresh(lines: [List<u8>]) -> Bool {
  any line in lines { command_of(line) == :refresh }
}

pub spec fn asks_to_drop(lines: [List<u8>]) -> Bool {
  any line in lines { command_of(line) is some(:drop(_)) }
}

pub spec fn is_in_a_drop(topic: Topic, lines: [List<u8>], catalog: Catalog) -> Bool {
  any line in lines {
    command_of(line) is some(:drop(name)) and catalog.find_topic(name) == topic
  }
}

// Whether some `drop` line covers an article, by naming it or a folder that it's in.
pub spec fn is_covered(id: Int, lines: [List<u8>], catalog: Catalog) -> Bool {
  any line in lines {
    command_of(line) is some(:drop(name))
      and catalog.find_topic(name) is some(topic)
      and any other in topic.articles(catalog.by_name) { other == id }
  }
}

// ## What it holds

// Whether the caller says that it shows an article, at any revision.
pub spec fn is_in_a_have(id: Int, lines: [List<u8>], catalog: Catalog) -> Bool {
  any line in lines {
    command_of(line) is some(:have(name, _)) and catalog.find(name) is some(found) and found == id
  }
}

// Whether it says that it has some or all of an article out of sight, at any revision.
pub spec fn is_in_a_part(id: Int, lines: [List<u8>], catalog: Catalog) -> Bool {
  any line in lines {
    command_of(line) is some(:part(name, _, _))
      and catalog.find(name) is some(found)
      and found == id
  }
}

// As in README.md, either kind of line lists an article.
pub spec fn is_listed(id: Int, lines: [List<u8>], catalog: Catalog) -> Bool {
  is_in_a_have(id, lines, catalog) or is_in_a_part(id, lines, catalog)
}

// Whether the holdings are all that the lines say of the current revisions, and nothing more.
pub spec fn are_holdings_in(held: Holdings, lines: [List<u8>], catalog: Catalog) -> Bool {
  held.articles == catalog.articles and every id in 0..catalog.articles.size {
    held.shown.has(id) == (any line in lines { says_shown(line, catalog, id) })
      and held.size_held(id) == most_held(lines, catalog, id)
  }
}

pub spec fn says_shown(line: List<u8>, catalog: Catalog, id: Int) -> Bool {
  command_of(line) is some(:have(name, revision))
    and catalog.find(name) is some(found)
    and found == id
    and revision == catalog.articles[found].revision
}

// The most bytes of an article's current revision that any one line says the caller has.
pub spec fn most_held(lines: [List<u8>], catalog: Catalog, id: Int) -> Int {
  line = lines.last() else return 0
  max(most_held(lines[..lines.size - 1], catalog, id), says_held(line, catalog, id))
}

pub spec fn says_held(line: List<u8>, catalog: Catalog, id: Int) -> Int {
  article = catalog.articles.get(id) else return 0
  match command_of(line) {
    some(:have(name, revision)) if catalog.find(name) == id and revision == article.revision =>
      article.size
    some(:part(name, revision, size))
      if catalog.find(name) == id and revision == article.revision => size
    else => 0
  }
}

// ## What's dropped, refreshed and gone

// Whether the caller wants an article, or shows it and hasn't asked to drop it.
pub spec fn is_kept(id: Int, lines: [List<u8>], catalog: Catalog) -> Bool {
  (any topic in topics_in(lines, catalog) {
    any other in topic.articles(catalog.by_name) { other == id }
  }) or (is_in_a_have(id, lines, catalog) and not is_covered(id, lines, catalog))
}

pub spec fn is_dropped(id: Int, lines: [List<u8>], catalog: Catalog) -> Bool {
  is_listed(id, lines, catalog)
    and is_covered(id, lines, catalog)
    and not any other in catalog.by_name {
      is_kept(other, lines, catalog) and catalog.groups.rests_on(other, id)
    }
}

// The articles to take out, in the byte order of their names.
pub spec fn dropped_in(lines: [List<u8>], catalog: Catalog) -> [ArticleId] {
  catalog.by_name.filter(id => is_dropped(id, lines, catalog))
}

// The articles to bring up to date after the topics, in the byte order of their names.
pub spec fn refreshed_in(lines: [List<u8>], catalog: Catalog) -> [ArticleId] {
  if asks_for_refresh(lines) {
    catalog.by_name.filter(
      id => is_in_a_have(id, lines, catalog) and not is_dropped(id, lines, catalog)
    )
  } else {
    []
  }
}

// The names in `have` and `part` lines that no article has, once each.
pub spec fn missing_in(lines: [List<u8>], catalog: Catalog) -> [Text] {
  claim every name in result {
    every article in catalog.articles { article.name != name }
  }

  claim every line in lines {
    if command_of(line) is some(:have(name, _) | :part(name, _, _)) {
      result.has(name) or catalog.find(name) is not none
    }
  }

  line = lines.last() else return []
  earlier = missing_in(lines[..lines.size - 1], catalog)
  some(:have(name, _) | :part(name, _, _)) = command_of(line) else return earlier
  if catalog.find(name) is none { with_name(earlier, name) } else { earlier }
}

// Whether this is what the lines ask to have retired.
pub spec fn is_gone_in(gone: Gone, lines: [List<u8>], catalog: Catalog) -> Bool {
  if not asks_for_refresh(lines) { return gone is :names(names) and names.size == 0 }

  missing = missing_in(lines, catalog)
  match gone {
    :names(names) =>
      can_retire(missing) and is_permutation(names, missing) and is_in_byte_order(names)
    :too_many => not can_retire(missing)
  }
}

// ## What follows

// **Nothing that exists is gone,** and so nothing that a current revision requires is either.
pub proof fn gone_is_not_needed(gone: List<Text>, lines: [List<u8>], catalog: Catalog) {
  require is_gone_in(:names(gone), lines, catalog)
  claim every article in catalog.articles {
    not gone.has(article.name) and every name in article.requires { not gone.has(name) }
  }
}

// **Only what the caller listed, and asked to drop, is dropped,** and never what it wants.
pub proof fn dropped_was_asked_for(id: ArticleId, lines: [List<u8>], catalog: Catalog) {
  require dropped_in(lines, catalog).has(id)
  claim any line in lines {
    command_of(line) is some(:have(name, _) | :part(name, _, _))
      and name == catalog.articles[id].name
  }

  claim any line in lines {
    command_of(line) is some(:drop(name)) and covers(name, catalog.articles[id].name)
  }

  claim every line in lines {
    if command_of(line) is some(:want(name)) { not covers(name, catalog.articles[id].name) }
  }
}

// Whether the name in one `want` or `drop` line covers an article. It goes by the names alone, so
// that the proof above checks `is_covered`, which goes by the catalog's topics.
pub spec fn covers(name: Str, article_name: Str) -> Bool {
  if name.ends_with("/") { is_in_folder(article_name, name) } else { article_name == name }
}

// **Without a `drop`,** nothing is dropped, and a refresh takes all that the caller shows.
pub proof fn nothing_is_dropped_unasked(lines: [List<u8>], catalog: Catalog) {
  require not asks_to_drop(lines)
  claim dropped_in(lines, catalog).size == 0
  claim if asks_for_refresh(lines) {
    refreshed_in(lines, catalog) == catalog.by_name.filter(id => is_in_a_have(id, lines, catalog))
  }
}

// **No older revision is left.** By the time of a `retire` or an `end`, each article that the
// caller showed is gone, or dropped, or ready at the server's revision.
pub proof fn refresh_leaves_nothing_old(
  download: Download,
  gone: List<Text>,
  lines: [List<u8>],
  catalog: Catalog,
) {
  require asks_for_refresh(lines), is_gone_in(:names(gone), lines, catalog)
  require download.route.refreshed == refreshed_in(lines, catalog), download.is_all_ready()
  require download.dropped == dropped_in(lines, catalog)
  claim every line in lines {
    if command_of(line) is some(:have(name, _)) {
      gone.has(name)
        or (catalog.find(name) is some(id) and (download.dropped.has(id) or download.is_ready(id)))
    }
  }
}

// `Download.new` requires this of what it's given to drop.
pub proof fn dropped_is_spare(lines: [List<u8>], catalog: Catalog) {
  claim every id in dropped_in(lines, catalog) {
    is_spare(
      id,
      catalog.groups,
      catalog.by_name,
      topics_in(lines, catalog),
      refreshed_in(lines, catalog),
    )
  }

  // A refreshed article is kept, or else it's the background of one that is.
  prove every goal in refreshed_in(lines, catalog) {
    any other in catalog.by_name {
      is_kept(other, lines, catalog) and catalog.groups.rests_on(other, goal)
    }
  }

  prove every topic in topics_in(lines, catalog) {
    every goal in topic.articles(catalog.by_name) {
      catalog.by_name.has(goal) and is_kept(goal, lines, catalog)
    }
  }

  spec all = catalog.groups
  prove every id in catalog.by_name {
    every goal in catalog.by_name {
      every other in catalog.by_name {
        if all.rests_on(other, goal) and all.rests_on(goal, id) { all.rests_on(other, id) }
      }
    }
  } by {
    background_carries_over(all, all.group_of[id], all.group_of[goal], all.group_of[other])
  }
}
