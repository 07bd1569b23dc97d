# Reviews

## 2027-01-07, at 36661c8
No bug was found.

### What I tried, all against the built server
- 15,000 random requests, checked by a separate model of the caller, on 1,000 encyclopedias whose articles were edited, added and removed between restarts. They mixed topics, folders, parts, refreshes and drops, and half of the replies were cut at a random byte. Also the ticket's cases 1 to 6, and README.md's longer examples.
- Odd names, names of 1,024 bytes, bad and overlong lines, text after `go`, and each limit on unknown topics and on what's gone.
- Text that resembles a `requires:` line, real ones across block boundaries in UTF-8 and UTF-16, and twelve awkward files of 200 MB, each of which took under 3 s to start.
- Files removed, cut, grown, edited, or swapped for a link, a pipe or a folder after the start. An encyclopedia reached through a link or a hidden folder.
- 500,000 articles, half in one chain and half in one circle. Dropping them all took 0.6 s. The largest request took 8 s, and eight of those at once didn't delay a small one.
- 150 callers at once, readers as slow as 1 KB/s, silent callers, and SIGTERM during a download.

### For the owner to decide
Each of these is as README.md or NOTES.md describes it, but could hurt a user. The worst is first.

1. **A start on an empty or half-copied folder deletes callers' copies.** With an empty `--lore`, as when a disk isn't mounted, the server starts with no warning. `want /`, `have map REVISION`, `have z REVISION`, `refresh` then brings `unknown /`, `gone map`, `gone z`, `retire 2`, `end`. Up to 50,000 articles go that way, from someone who may be about to go offline. Should an empty folder be refused?
2. **Some lines that are meant as requirements are taken as prose, with no warning.** The article is then marked ready without that background. I saw it with:
   - `<svg><!-- requires: m --></svg>` and `<p>requires: m</p>`, where the tag's letters keep it from being a near miss. A tool that puts an SVG on one line would do this to a good map.
   - `requires: m` with `n` on the next line, where `m` is sent and `n` isn't.
   - A full-width colon, a soft hyphen inside the word, or a form feed or U+2028 between a title and the word.
   - UTF-32, and UTF-16 with no mark.
3. **A file whose copy has stalled is served as whole.** One that has only `Title\n` so far is marked ready, without whatever the rest of it would require.
4. **A copy with over 50,000 removed names can never finish a refresh.** Renaming one large folder would do it. Every try ends in `error too-many-gone`, even with `drop /`, so nothing can be dropped either. The only way on is to leave out `have` lines, which the caller's duties forbid.
5. **A `drop` can do nothing, and not say so.** `have map NOW`, `have z NOW`, `drop map`, `refresh` brings just `end`, since `z` requires the map. That departs from the ticket, and is the open question in NOTES.md. Keeping the map is right by SPEC.md. The routine update's `want /` also cancels every `drop`, and fetches again whatever was dropped before.
6. **A stranger can take every place.** With 500,000 articles and 24 GB, 72 callers fit. After 72 connections had each sent one `want` line, all others got `error busy`. A caller that sends a line every 25 s isn't timed out.

One small thing isn't counted as a bug, since it's how the log works: the report of a loose end cuts each name at 1,000 bytes, though a name may have 1,024.
