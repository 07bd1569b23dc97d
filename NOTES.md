# Notes

## Rules that must always hold
1. I'm never told to show an article before I have all of it, and all that it requires, however indirectly.
2. Articles that refer to each other in a circle become ready together.
3. Nothing that I already hold at the right revision is sent again, even if it's only the start of an article.
4. Whenever I connect, the download goes on with my most wanted topic that's still unfinished, and brings nothing that this topic doesn't need. A refresh only begins when every topic is finished.
5. What I'm told is done is ready. At a folder's `finished`, that's every article in it, and at `end`, it's every topic that I named and that exists.
6. What I'm sent under a revision is that revision's bytes, and I can check each piece and each whole article.
7. The server never starts without an article, or with a near miss in one. Looking for near misses adds little to the time that a start takes.
8. I'm never told to show an article whose file was gone, or had a different size than at the start, when my download came to it. But a readable file that hasn't changed is never called `unreadable`, however many callers come.
9. Wherever a download stops, I've never been told to hide an article that something I still show may require, even at an older revision.
10. When a refresh reaches `end`, every article that I show exists, at the server's revision, with all of its background. Nothing that exists is ever called gone.
11. The memory that I'm allowed is bounded, however many lines I send.
12. Only an article that I listed, and asked to drop, is ever called `dropped`.
13. If I keep README.md's duties, I can always finish a refresh, and I never show a damaged article.

Rules 9 and 10 take my word that a refresh lists all that I show.

## Other rules that a user would notice
- When the server logs something about a file or a loose end, any name of up to 1,024 bytes is given in full.
- `requires:` may be in either case, and indented by any of Unicode's spaces or invisible marks. Any of those spaces can separate its names. An article may be in UTF-8, or in UTF-16 with a byte-order mark, and has the same requirements in both. Its lines may end in LF, CR LF or CR alone. It may require itself.
- In a near miss, letters and digits are those of any script. An invisible mark is neither, and nor is a byte that isn't text. Its report counts lines from 1.
- Binary maps are searched for requirements and near misses too. So a file that begins with UTF-16's mark is read both as UTF-16 and as UTF-8, and what either reading finds counts.
- Only `want` and `drop` can name a folder. In a `have` or a `part`, a name that ends in `/` is one that no article has.
- A request's lines may come in any order before `go`. If several are about one article, the one that holds the most of the current revision counts.
- The background of an article that the caller already shows is still brought up to date, even without `refresh`.
- A `drop` goes by what articles require at the server's revision. An article that's only held as a `part`, and that nothing needs, doesn't keep its background from being dropped. One that stays in spite of a `drop` is refreshed in its usual place.
- An article that the caller holds in full, but only as a `part`, is announced again with no pieces, so that it gets its marker.
- A file's size is checked right after its `article` line, even if it needs no piece, and again for each piece. It isn't checked after that, while the rest of its circle is sent.
- A caller that reads nothing of its reply for a minute is disconnected.
- Each caller is allowed memory for the whole encyclopedia, all of its folders and the most names that a refresh can retire, so fewer fit at once as it grows. The rest get `error busy`, and so does a caller that has sent nothing when another needs its place.
- If a rush of callers takes all the files that the server may open, a download waits for one. It only ends in `error busy` if none comes free in about five seconds.
- SIGTERM ends each long download between two messages, with `error stopping`.
