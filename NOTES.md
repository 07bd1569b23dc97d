# Notes

## Open questions about the spec
- **Where does the encyclopedia come from?** The spec doesn't say. It's a folder with a file for each article, map or timeline, which the server reads as it starts. To publish an edit, restart the server.
- **Who numbers the revisions?** Nobody. A revision is a hash of the file, so an editor can't forget to raise it.
- **What if an article requires one that doesn't exist?** It could never be ready, so the server refuses to start, and names each such loose end. It could instead serve the rest.
- **Does the server remember a caller who reconnects?** No. Only the caller knows what arrived, so it names its topics again, most wanted first, and lists what it now holds.

## Rules that must always hold
1. I'm never told to show an article before I have all of it, and all that it requires, however indirectly.
2. Articles that refer to each other in a circle become ready together.
3. Nothing that I already hold at the right revision is sent again, even if it's only the start of an article.
4. Whenever I connect, the download goes on with my most wanted topic that's still unfinished, and brings nothing that this topic doesn't need.
5. When I'm told that the download is over, every topic that I named, and that exists, is ready.
6. What I'm sent under a revision is that revision's bytes, and I can check each piece.
