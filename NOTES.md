# Notes

## Open questions about the spec
None.

## Rules that must always hold
1. I'm never told to show an article before I have all of it, and all that it requires, however indirectly.
2. Articles that refer to each other in a circle become ready together.
3. Nothing that I already hold at the right revision is sent again, even if it's only the start of an article.
4. Whenever I connect, the download goes on with my most wanted topic that's still unfinished, and brings nothing that this topic doesn't need. A refresh only begins when every topic is finished.
5. When I'm told that the download is over, every topic that I named, and that exists, is ready.
6. What I'm sent under a revision is that revision's bytes, and I can check each piece and each whole article.
7. The server never starts with a near miss in an article, and looking for them adds little to the time that a start takes. README.md says what a near miss is.
8. I'm never told to show an article whose file was gone, or had a different size than at the start, when my download came to it.
9. Wherever a download stops, I've never been told to hide an article that something I still show may require, even at an older revision.
10. When a refresh reaches `end`, every article that I show exists, at the server's revision, with all of its background. Nothing that exists is ever called gone.
11. When a folder is `finished`, every article in it is ready.
12. The memory that I'm allowed is bounded, however many lines I send.
13. Only an article that I listed, and asked to drop, is ever called `dropped`.
14. A request with no `drop` gets the same reply as it did before there was a `drop`.
15. The server never starts without an article.
16. A readable file that hasn't changed is never called `unreadable`, however many callers come.
17. A caller that keeps README.md's duties can always finish a refresh, and never shows a damaged article or one without its background.

## Other rules that a user would notice
- The encyclopedia is a folder with a file for each article, map or timeline, which the server reads as it starts. To publish an edit, restart the server.
- A revision is a hash of the file, so an editor can't forget to raise it.
- If an article requires one that doesn't exist, the server refuses to start, and names each such loose end.
- The server doesn't remember a caller. One that reconnects names its topics again, most wanted first, and lists what it now holds.
- Files and folders whose names begin with a dot aren't served. The server refuses to start if it finds a symbolic link or another special file.
- When the server logs something about a file or a loose end, any name of up to 1,024 bytes is given in full.
- A name has at most 1,024 bytes, and no spaces or control characters. The server refuses to start if a file has any other name. Names are compared byte for byte, so case and accents matter.
- `requires:` may be in either case, and indented by any of Unicode's spaces or invisible marks. Any of those spaces can separate its names. An article may be in UTF-8, or in UTF-16 with a byte-order mark, and has the same requirements in both. Its lines may end in LF, CR LF or CR alone. It may require itself.
- In a near miss, letters and digits are those of any script. An invisible mark is neither, and nor is a byte that isn't text. Lines are counted from 1, and LF, CR LF and CR alone each end one.
- Binary maps are searched for requirements and near misses too. So a file that begins with UTF-16's mark is read both as UTF-16 and as UTF-8, and what either reading finds counts.
- A topic that's named twice keeps its first place. A request may name at most 1,000 topics that don't exist. A folder with no articles is one of those.
- Rules 9 and 10 take my word that a refresh lists all that I show. The batches in README.md's steps for when too much is gone don't, so their `retire` is ignored.
- Only `want` and `drop` can name a folder. In a `have` or a `part`, a name that ends in `/` is one that no article has.
- A request's lines may come in any order before `go`. If several are about one article, the one that holds the most of the current revision counts. Without `refresh`, those about articles that no longer exist are ignored.
- An article that I ask to drop stays if a topic, or an article that I'll go on showing, requires it at the server's revision, however indirectly. So a circle that I show goes whole or not at all. One that stays is refreshed in its usual place, as if I hadn't dropped it.
- An article that I only hold as a `part`, and that nothing needs, doesn't keep its background from being dropped.
- What a folder has, and what's gone, go by the files that the server found at its start.
- The background of an article that the caller already shows is still brought up to date. Without `refresh`, held articles that no topic needs aren't.
- An article that the caller holds in full, but only as a `part`, is announced again with no pieces, so that it gets its marker.
- A file's size is checked right after its `article` line, even if it needs no piece, and again for each piece. It isn't checked after that, while the rest of its circle is sent.
- A caller that's silent for a minute before `go`, or reads nothing for a minute, is disconnected.
- Each caller is allowed memory for the whole encyclopedia, all of its folders and the most names that a refresh can retire, so fewer fit at once as it grows. The rest get `error busy`, and so does a caller that has sent nothing when another needs its place.
- If a rush of callers takes all the files that the server may open, a download waits for one. It only ends in `error busy` if none comes free in about five seconds.
- SIGTERM ends each long download between two messages, with `error stopping`.
