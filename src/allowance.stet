// The memory and the time that each caller is allowed.
//
// The figures for memory were fitted to the largest requests, as measured on the built server.
// Measure again if a Request, its Holdings, a Route or a Download comes to keep more. The script
// that's named beside each figure sends such a request, but only fails once the headroom is used
// up.
import tasks
import server/listener
import ./catalog { Catalog }
import ./topics { count_folders }

// This pays for what doesn't grow with the encyclopedia: the most names that a refresh can retire
// (missing.stet), the most unknown topics (request.stet), and a batch of messages. Together they
// took 8 MiB. See test/refresh_limits.stet.
const fixed_bytes = 10 << 20

// A caller may want, hold and drop every article by name, and they may all be in one chain or
// circle. This pays for an article's entry in each of the sets and lists that then have one. For
// 1,050,000 articles they took 279 MiB. See test/largest_request.stet.
const bytes_per_article = 290

// A caller may also want and drop every folder. This pays for a folder's Topic in the request's two
// sets and the route's list. For 400,000 folders they took 58 MiB. See test/many_folders.stet.
const bytes_per_folder = 180

// The figures above add up to an estimate, which only decides how many callers fit at once. Sets
// and lists grow in steps, so a good request can take somewhat more. A connection is only reset
// once it has taken this many times the estimate.
const headroom = 4

pub fn options(catalog: Catalog) -> listener.Options {
  estimate = fixed_bytes
    + bytes_per_article * catalog.articles.size
    + bytes_per_folder * count_folders(catalog.by_name, catalog.articles)
  listener.Options {
    shutdown_timeout: 4s,
    memory_per_connection: estimate,
    limits: tasks.Limits { cpu: :per_slice(10s), memory: headroom * estimate },
  }
}
