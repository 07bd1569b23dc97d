// Turns a download's steps into messages, reading and checking the articles' files as it goes.
import io
import ./article { Article }
import ./catalog { Catalog }
import ./download { Download, Step }
import ./reports
import ./protocol { Refusal }
import ./shelf

// Messages are sent in batches, and other callers get their turn after each.
const full_batch_size = 64 << 10
const max_batch_steps = 1000

// Adds the download's next messages to the batch, and returns true if they include its last.
pub fn fill_batch(
  edit batch: List<u8>,
  edit download: Download,
  catalog: Catalog,
  folder: Path,
) -> Bool {
  proved require download.held.articles == catalog.articles
  claim download.held.articles == catalog.articles
  claim Download.new never called

  // Each step is written once, in order, and before the next is taken.
  claim before encode(step, _, _) { last Download.next returned taken and taken == step }
  claim before Download.next(_) { encode.calls.size == Download.next.calls.size }
  claim encode.calls.size == Download.next.calls.size or fails
  claim batch == old batch + bytes_encoded()
  claim before Download.next(_) { shelf.read_piece never failed }
  claim if succeeds { shelf.read_piece never failed }
  claim if succeeds {
    result == (last Download.next returned :end | :too_many_gone)
  }

  // What this batch announces is checked before its marker, even if that's in a later batch.
  claim before encode(step, _, _) {
    if step is :ready(articles) {
      every id in articles {
        (old download).announced().has(id) or is_checked(id, catalog, folder)
      }
    }
  }

  claim if succeeds {
    every id in download.announced() {
      (old download).announced().has(id) or is_checked(id, catalog, folder)
    }
  }

  for _ in 0..max_batch_steps {
    invariant encode.calls.size == Download.next.calls.size
    invariant batch == old batch + bytes_encoded()
    invariant shelf.read_piece never failed
    invariant not (last Download.next returned :end | :too_many_gone)
    invariant every id in download.announced() {
      (old download).announced().has(id) or is_checked(id, catalog, folder)
    }

    step = download.next()
    batch.extend(encode(step, catalog, folder))

    // Pieces aren't enough to check a file, since an article may need none.
    if step is :announce(id) {
      article = catalog.articles[id]
      shelf.check_size(folder, article) catch e { fail report_failed_read(article, e) }
    }

    if step.is_last() { return true }
    if batch.size >= full_batch_size { break }
  }

  false
}

// Whether the article's file has been found with the size that it had at the start.
pub spec fn is_checked(id: Int, catalog: Catalog, folder: Path) -> Bool {
  any shelf.check_size(checked_folder, article) returned _ {
    checked_folder == folder and catalog.articles.get(id) == article
  }
}

spec fn bytes_encoded() -> [u8] { encode.calls.flat_map(call => call.result else []) }

pub fn encode(step: Step, catalog: Catalog, folder: Path) -> List<u8> {
  proved require if step is :piece(id, from, to) {
    id < catalog.articles.size and catalog.articles[id].is_piece(from, to)
  }

  claim if succeeds { shelf.read_piece never failed }

  // A piece goes out under the name and offset that it was read from.
  claim if succeeds and step is :piece(id, from, to) {
    any shelf.read_piece(_, article, start, end) returned bytes {
      article == catalog.articles[id]
        and start == from
        and end == to
        and result == protocol.piece(article, from, bytes)
    }
  }

  // Only the download's end is written as `end`, and likewise for the other markers. This spells
  // them out for itself, so that it checks protocol.stet too.
  claim if succeeds {
    match step {
      :announce(id) => result == protocol.article_line(catalog.articles[id]).bytes
      :piece(_, _, _) => result.starts_with("piece ")
      :ready(articles) => result == "ready {articles.size}\n".bytes
      :finished(topic) => result == "finished {catalog.name_of(topic)}\n".bytes
      :gone(name) => result == "gone {name}\n".bytes
      :dropped(id) => result == "dropped {catalog.articles[id].name}\n".bytes
      :retire(count) => result == "retire {count}\n".bytes
      :too_many_gone => result == "error too-many-gone\n".bytes
      :end => result == "end\n".bytes
      :pass => result.size == 0
    }
  }

  match step {
    :announce(id) => protocol.article_line(catalog.articles[id]).into_bytes()
    :piece(id, from, to) => {
      article = catalog.articles[id]
      bytes = shelf.read_piece(folder, article, from, to) catch e {
        fail report_failed_read(article, e)
      }

      protocol.piece(article, from, bytes)
    }
    :ready(articles) => protocol.ready_line(articles.size).into_bytes()
    :finished(topic) => protocol.finished_line(catalog.name_of(topic)).into_bytes()
    :gone(name) => protocol.gone_line(name).into_bytes()
    :dropped(id) => protocol.dropped_line(catalog.articles[id].name).into_bytes()
    :retire(count) => protocol.retire_line(count).into_bytes()
    :too_many_gone => protocol.error_line(:too_many_gone).into_bytes()
    :end => protocol.end_line().into_bytes()
    :pass => []
  }
}

// Logs the cause, and returns what the caller is told.
fn report_failed_read(article: Article, cause: io.Error) -> Refusal {
  reports.log_failed_read(cause)
  if shelf.is_shortage(cause) { :busy } else { :unreadable(article.name) }
}
