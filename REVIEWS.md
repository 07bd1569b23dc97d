# Reviews

## 2027-01-07, second review, at 89ff747
One bug was found. It loses no data, and SPEC.md's three rules held throughout.

### Bug: a burst of callers ends other callers' downloads with a false `error unreadable`
**Input.** The encyclopedia has `big`, of 20,000,000 bytes, and `m`, which holds `abc`. Neither is ever touched.
1. Start the server with a hard limit of 1,024 open files, as `ulimit -n 1024` sets. It then has places for 448 callers.
2. 20 callers send `want big`, `go`, and each reads 64 KB every 20 ms.
3. Half a second later, open 2,000 more connections, one straight after another. Send `want m`, `go` on each as it opens, and leave it open, as README.md's bash examples do.

**The right answer.** The 20 downloads reach `end`, and each newcomer gets `m` or `error busy`. NOTES.md says that callers who don't fit get `error busy`, and README.md lists "a file that hasn't changed is never called `unreadable`" among what's tested. `unreadable` isn't a reason after which README.md says to try again, so a caller may give up, and blame a good file.

**What it did.** In each of six runs, 12 to 16 of the 20 downloads stopped with `error unreadable big`, and 12 to 219 of the newcomers got `error unreadable m`. In a like run, the log said `can't send an article: "…/big": too many files are open`. Once the burst was over, `big` was served whole.

**How far it reaches.** Any stranger can cause it, even by sending only bad lines. With a hard limit of 4,096, a burst of 10,000 `want big` ended 19 of the 20 downloads. I didn't see it with a hard limit of 20,000 and up to 19,800 connections, with only the soft limit at 1,024, with the newcomers 1 ms apart, or when each closed before the next came.

### What else I tried, all against the built server
- Callers that close their sending side, send more bytes seconds after `go`, pause for 50 s or 75 s within a piece, or are still sending when they're refused. No error text ever landed inside a piece.
- Every Unicode character in a request's name, and every allowed one in a file's name and a `requires:` line. File names that aren't UTF-8, and first lines that resemble HTTP.
- 40,000 random files in UTF-8 and both orders of UTF-16, with lines across block boundaries. A separate model agreed on each one's count of required names and its first near miss.
- 5,000 articles that each require all the others, or all the earlier ones. 20,000 articles 400 folders deep, with every folder wanted or dropped. No start took over 3 s, and no request 2 s.
- A 5 GB map with its requirement on the last line, resumed past 4 GB. 100,000 loose ends, which were all reported.
- Thirteen ways to write `--lore`, port 0, and 40 large refreshes at once with 32 to 256 MB of memory.

### For the owner to decide
These add to the first review's six, which are still open. Each is as README.md or NOTES.md describes it, but could hurt a user. The worst is first.

1. **Saving one file stops every download that comes to it, until a restart.** After a word was added to `b`, `want a`, `want b`, `want c` brought `a` and then `error unreadable b`, and never the unrelated `c`. The routine `want /` with `refresh` stopped there too. An unknown topic lets the others go on. Should a changed one?
2. **README.md's first example of resuming keeps bytes that can't be checked.** It keeps 60 bytes of a 135-byte piece. The first CRC needs all 135 bytes, and the second covers only the last 75. The caller's duties don't say to drop a cut piece, or to check the whole article against its revision.
3. **A rename can clash in a copy that's kept as files.** When `map2` has become `Map2`, the reply is `Map2`, `ready 1`, and later `gone map2`, `retire 1`. On a disk that ignores case, deleting the old one would delete the new one. Likewise, when the article `p` has become a folder, `p/x` is ready while `p` must still be shown. I saw the replies, and tried no such caller. Should the duties warn of it?
4. **A compressed map's requirements aren't seen, with no warning.** An SVG with a good `requires: m` line, saved as `x.svgz`, is sent without `m`.
5. **Editors' leftovers are published.** `a~`, `#a#` and `Thumbs.db` all come with `want /`, and such a file may hold text that was deleted or never saved.

One thing isn't counted as a bug, since it's how the listener holds off callers. A caller that read a steady 1,000 bytes a second of a 50 MB map was cut off within 130 s, and logged as having read nothing for a minute. One that read 4,000 bytes a second wasn't.

## 2027-01-07, at 36661c8
No bug was found.

### What I tried, all against the built server
- 15,000 random requests, checked by a separate model of the caller, on 1,000 encyclopedias whose articles were edited, added and removed between restarts. They mixed topics, folders, parts, refreshes and drops, and half of the replies were cut at a random byte. Also the ticket's cases 1 to 6, and README.md's longer examples.
- Odd names, names of 1,024 bytes, bad and overlong lines, text after `go`, and each limit on unknown topics and on what's gone.
- Text that resembles a `requires:` line, real ones across block boundaries in UTF-8 and UTF-16, and twelve awkward files of 200 MB, each of which took under 3 s to start.
- Files removed, cut, grown, edited, or swapped for a link, a pipe or a folder after the start. An encyclopedia reached through a link or a hidden folder.
- 500,000 articles, half in one chain and half in one circle. Dropping them all took 0.6 s. The largest request took 8 s, and eight of those at once didn't delay a small one.
- 150 callers at once, readers as slow as 1 KB/s, silent callers, and SIGTERM during a download.

### For the owner to decide
Each of these is as README.md or NOTES.md describes it, but could hurt a user. The worst is first.

1. **A start on an empty or half-copied folder deletes callers' copies.** With an empty `--lore`, as when a disk isn't mounted, the server starts with no warning. `want /`, `have map REVISION`, `have z REVISION`, `refresh` then brings `unknown /`, `gone map`, `gone z`, `retire 2`, `end`. Up to 50,000 articles go that way, from someone who may be about to go offline. Should an empty folder be refused?
2. **Some lines that are meant as requirements are taken as prose, with no warning.** The article is then marked ready without that background. I saw it with:
   - `<svg><!-- requires: m --></svg>` and `<p>requires: m</p>`, where the tag's letters keep it from being a near miss. A tool that puts an SVG on one line would do this to a good map.
   - `requires: m` with `n` on the next line, where `m` is sent and `n` isn't.
   - A full-width colon, a soft hyphen inside the word, or a form feed or U+2028 between a title and the word.
   - UTF-32, and UTF-16 with no mark.
3. **A file whose copy has stalled is served as whole.** One that has only `Title\n` so far is marked ready, without whatever the rest of it would require.
4. **A copy with over 50,000 removed names can never finish a refresh.** Renaming one large folder would do it. Every try ends in `error too-many-gone`, even with `drop /`, so nothing can be dropped either. The only way on is to leave out `have` lines, which the caller's duties forbid.
5. **A `drop` can do nothing, and not say so.** `have map NOW`, `have z NOW`, `drop map`, `refresh` brings just `end`, since `z` requires the map. That departs from the ticket, and is the open question in NOTES.md. Keeping the map is right by SPEC.md. The routine update's `want /` also cancels every `drop`, and fetches again whatever was dropped before.
6. **A stranger can take every place.** With 500,000 articles and 24 GB, 72 callers fit. After 72 connections had each sent one `want` line, all others got `error busy`. A caller that sends a line every 25 s isn't timed out.

One small thing isn't counted as a bug, since it's how the log works: the report of a loose end cuts each name at 1,000 bytes, though a name may have 1,024.
