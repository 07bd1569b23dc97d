# Lore Without Loose Ends

A TCP server that sends a huge fictional encyclopedia in installments. A download can stop at any byte, and no visible article is left without the background that it requires.

    stet build
    tmp/main --listen 127.0.0.1:7070 --lore sample

Then, in another bash:

    exec 3<>/dev/tcp/127.0.0.1/7070; printf 'want people/isolde\ngo\n' >&3; cat <&3

The timeline comes first. The queen and her war refer to each other, so they're ready together:

    article timelines/third-age 06a5778e15f31313 125
    piece timelines/third-age 0 125 6e51cd09
    …
    ready 1
    article events/salt-war 8055da0a07dccf34 116
    piece events/salt-war 0 116 c320ed29
    …
    article people/isolde 736c1b4dd8d8fc02 135
    piece people/isolde 0 135 7da487a2
    …
    ready 2
    finished people/isolde
    end

Had the line dropped 60 bytes into the queen, this would fetch just her last 75:

    exec 3<>/dev/tcp/127.0.0.1/7070; cat >&3 <<END; cat <&3
    want people/isolde
    have timelines/third-age 06a5778e15f31313
    part events/salt-war 8055da0a07dccf34 116
    part people/isolde 736c1b4dd8d8fc02 60
    go
    END

No CRC covers her first 60 bytes. So at `ready 2`, before it shows either article, the caller checks all its bytes of each against the revision. These should print `8055da0a07dccf34` and `736c1b4dd8d8fc02`:

    sha256sum events/salt-war people/isolde | cut -c 1-16

If the queen fails, the caller shows neither her nor the war. It hangs up, discards her bytes, and asks again with the same `part` line for the war and none for her. That fetches just her 135 bytes, and it checks both again at the next `ready 2`.

There's no sign-in or encryption, so anyone who can reach the port can read the encyclopedia.

## The encyclopedia
Each file in the folder is an article, whether it's prose, a map or a timeline. Its name is its path there, and its revision is the first 16 hex digits of its SHA-256. Any line of it that begins with `requires:` lists some of its background:

    requires: events/salt-war timelines/third-age

Nothing but an indent may come before that word, so in an SVG, give it a line of its own inside a comment.

A *near miss* keeps the server from starting. That's either of these, in UTF-8 or in UTF-16 with a byte-order mark:
- Any other line that has `requires`, in either case, with no letter anywhere before it, and then a colon, with no letter or digit between the two. So `<!-- requires: map -->`, `- requires: map` and `**Requires**: map` are refused, whatever follows the colon. Prose that looks like this has to be reworded.
- A `requires:` line that names nothing, as when its names are on the lines below.

The server exits with 1, and gives each such file's name and the line of its first near miss, along with any loose ends. It guesses no further. Anything else is prose, and brings no warning, including names that run on after a good line, UTF-32, and UTF-16 with no mark.

The server reads the folder as it starts, and refuses to start if something that's required doesn't exist. Restart it to publish an edit, once the files are completely written. When a download comes to an article that the caller doesn't show, it stops with `error unreadable` if the file is gone or its size has changed, even by an added paragraph. That catches a file that was still being copied at the start, but a copy that has stalled can't be told from a finished one.

If the folder has no article, as when a disk isn't mounted, the server says so and exits with 1 before it listens. Hidden files and empty folders don't count. One article is enough, even an empty one, so **a half-copied folder can't be told from a smaller encyclopedia, and a refresh retires whatever it lacks.**

The server keeps only an index in memory: a million articles and a 4 GB map took 500 MB, and under a minute to start.

## The protocol
A connection carries one request and its reply. Lines are UTF-8, and end in LF (or CR LF in a request).

| The caller sends | Meaning |
|-|-|
| `want NAME` | A topic. List the most wanted first. |
| `want FOLDER/` | A topic too: every article whose name begins with `FOLDER/`, byte for byte, at any depth. `want /` is the whole encyclopedia. |
| `have NAME REVISION` | I have all of this revision, and it was marked ready. |
| `part NAME REVISION SIZE` | I have its first SIZE bytes, which may be all of them, but it wasn't marked ready. |
| `refresh` | I've listed everything that I show. Bring all of it up to date, and tell me what's gone. |
| `drop NAME` | I've finished with this article, or this folder, named as in `want`. Take it out of my copy. It needs a `refresh`. |
| `go` | That's all. |

| The server sends | Meaning |
|-|-|
| `unknown NAME` | There's no such article, or the folder has none. The others are still sent. |
| `article NAME REVISION SIZE` | This article is in the current group. Any pieces that you lack come next. |
| `piece NAME OFFSET SIZE CRC` | SIZE bytes follow, at most 65,536, and then an LF. CRC is their CRC-32, in hex. |
| `ready COUNT` | Check the COUNT articles that were announced since the last `ready`, and show them all at once. |
| `finished NAME` | This topic and all of its background are ready. |
| `gone NAME` | You listed this name, and no article has it. Go on showing it for now. |
| `dropped NAME` | You listed this article and asked to drop it, and nothing that you keep needs it. Go on showing it for now. |
| `retire COUNT` | Hide and delete the COUNT articles just named by `gone` and `dropped`, all at once. |
| `end` | Every topic is finished, and so is any refresh. |
| `error REASON` | The reply stops here. All that came before it is good. |

A folder's articles are taken in the byte order of their names, each after its background from any folder. They get no `finished` of their own. The folder gets one, when all of them are ready.

A caller has these duties:
- Keep pieces out of sight, and go on showing any older revision, until a whole `ready` line has come.
- If a piece fails its check, drop it and hang up.
- At each `ready`, check each whole article against its revision before you show any of them. The revision is the first 16 hex digits of the article's SHA-256. If one fails, show none of that group, and hang up, since what follows may require it. Discard the bytes that failed, and ask again.
- After an interruption, ask again with the same topics, any `refresh` and `drop` lines, and what you now hold.
- With `refresh`, give a `have` line for everything that you show, at whatever revision. An article that you leave out may still require one that's retired.
- Go on showing a removed or dropped article until a whole `retire` line has come, whatever `unknown`, `gone` and `dropped` say. If the reply stops before that, forget its `gone` and `dropped` lines.
- After `error too-many-gone`, follow the steps in [When too much is gone](#when-too-much-is-gone). Where they differ from the rest of this section, as by leaving out `have` lines, the steps come first.

If an article that you already show turns out to be damaged, give `0000000000000000` as the revision in its `have` line, and a refresh replaces it.

Try again later after the reasons `busy`, `stopping` and `timeout`. `busy` means that the server has no place for you, or has run short of something that it needs to read a file, so it can come partway through a reply. `unreadable NAME` means that the file is gone, has changed since the server started, or can't be read for a cause of its own. The rest are faults in the request: `bad-line`, `oversized NAME` for a `part` that's larger than its revision, `too-many-unknown`, `too-many-gone` and `no-refresh`.

## Keeping a copy up to date
`refresh` may come anywhere before `go`, may be repeated, and needs no topic. After the last topic is finished, the server:
1. Takes each existing article that has a `have` line, at any revision, as it would a topic, unless it's being dropped. They come in the byte order of their names, with no `finished`. One that only has a `part` line isn't brought unless something needs it.
2. Sends `gone` for each name in a `have` or `part` line that no article has, once each, in byte order.
3. Sends `dropped` for each article that it takes out, once each, in the byte order of their names.
4. Sends `retire`, unless nothing is gone or dropped, and then `end`.

A routine update is `want /` for what's new, `refresh`, and all that you hold. This caller has an older queen, no harbor, and a duel that has since been removed:

    exec 3<>/dev/tcp/127.0.0.1/7070; cat >&3 <<END; cat <&3
    want /
    refresh
    have events/duel 5d41402abc4b2a76
    have events/salt-war 8055da0a07dccf34
    have maps/ashen-coast.svg bb5a50bc90e982d5
    have people/isolde 0f6b3c2e91d7a854
    have timelines/third-age 06a5778e15f31313
    go
    END

The duel is retired last, since the older queen may require it:

    article people/isolde 736c1b4dd8d8fc02 135
    piece people/isolde 0 135 7da487a2
    …
    ready 1
    article places/dry-harbor db2b6e6a2a475c02 130
    piece places/dry-harbor 0 130 e1a6afa8
    …
    ready 1
    finished /
    gone events/duel
    retire 1
    end

A refresh can retire up to 50,000 different names, of up to 2,000,000 bytes in all. Past either limit, the topics and step 1 are still sent, and the reply ends in `error too-many-gone`, with no `gone` or `dropped` lines. Dropped articles don't count towards either limit. [When too much is gone](#when-too-much-is-gone) says how to go on.

## Dropping what you've finished with
`drop` may come anywhere before `go`, and may be repeated or overlap another. `drop /` covers everything. It's part of a refresh, so if an otherwise good request has no `refresh`, the whole reply is `error no-refresh`.

It takes out the existing articles that it covers and that you listed with `have` or `part`, at any revision, and they aren't fetched. But an article stays, and gets no line of its own to say so, if:
- You also `want` it, by name or by folder. So a routine update with `want /` drops nothing, and would fetch what you dropped before. Want just the folders that you still follow.
- A topic, or an article that you'll go on showing, requires it, however indirectly. To be rid of it, drop what requires it too.

A listed name that no article has is still `gone`. A `drop` that covers nothing that you listed brings nothing, and there may be any number of those.

This caller has finished with its places, maps and timelines:

    exec 3<>/dev/tcp/127.0.0.1/7070; cat >&3 <<END; cat <&3
    refresh
    drop places/
    drop maps/
    drop timelines/
    have events/salt-war 8055da0a07dccf34
    have maps/ashen-coast.svg bb5a50bc90e982d5
    have people/isolde 736c1b4dd8d8fc02
    have places/dry-harbor db2b6e6a2a475c02
    have timelines/third-age 06a5778e15f31313
    go
    END

The timeline stays, since the queen requires it:

    dropped maps/ashen-coast.svg
    dropped places/dry-harbor
    retire 2
    end

## When too much is gone
Asking again won't get past `error too-many-gone`. These steps do the rest of that refresh, for any number of removed names, and fetch nothing that you hold. They build a list of articles to take out. **Go on showing those until step 3.**

1. **Make the list.** Start it with whatever you hold that your `drop` lines cover. Then divide all the names that you hold, shown or not, into batches that are within both limits, as 1,900 names always are. For each batch, send just `refresh`, a `part NAME REVISION 0` for each name, and `go`. Add each name that's `gone` to the list, and ignore the `retire`.
2. **Find out what has to stay.** Send one request, with no `refresh` or `drop`, that has:
   - your usual topics, and then a `want` and a `have` for each article that you show and that isn't on the list
   - a `part`, with its full size, for each article that you show and that is on the list
   - your usual `part` lines

   Take its pieces and markers as usual. Add each `unknown` name to the list. If an article on the list is marked `ready`, it exists and something needs it, so take it off.
3. **When that reply's whole `end` line has come,** hide and delete all that you hold of what's on the list, all at once. You can now refresh as usual.

If a request is interrupted, make it again, from the list and the articles that you have by then. If step 2 brings `error too-many-unknown`, a new edition has removed much more, so start again at step 1 with a new list.

A new edition can come between any two requests. The list may then be out of date, but step 2 is answered from one edition, and its `end` means that all that's off the list is ready, with all of its background.

## What's proved
These hold for every encyclopedia and request, within three limits:
- They take the caller's word for what it holds.
- What an article requires means the names that were found in it. Finding them is only tested. Its *background* is those articles, what they require, and so on all the way down.
- Articles become ready in *groups*. Each circle of references is proved to lie within one group, but that a group has no other articles is only tested. So where a rule says that only background is sent or kept, what's proved also allows the rest of those articles' groups, and their background.

**The start** (src/catalog.stet)
- If no article was found, or a near miss or a loose end was, the server makes no index to serve from. Once the files are read, nothing else is refused.
- The refusal has every file in which a near miss was found. Printing it is only tested.

**The request** (src/request.stet, src/protocol.stet, src/catalog.stet, src/topics.stet, src/missing.stet and src/talk.stet)
- A line is only ever taken for the command that its words spell. That every well-formed line is recognized is only tested.
- A recognized line is refused just when it's a `part` that's larger than its revision, a `want` past the limit on unknown topics, or a `go` after a `drop` with no `refresh`. No download starts then.
- A download starts from just what the request's lines say, up to `go`. A topic keeps the place of its first line, and bytes that you hold of another revision count for nothing.
- A folder stands for just the articles whose names begin with it, in byte order. It's only unknown if it has none.
- A refresh takes just the existing articles that have a `have` line and aren't dropped, in byte order. Without `refresh`, only the topics are taken, and nothing is gone.
- What's gone is just the names that you listed and no article has, once each, in byte order. They're too many just when they pass one of the two limits, and the server keeps no more of them than the limits allow.
- An existing article is dropped just when you listed it, a `drop` covers it, and nothing keeps it. What's kept is all that you want, all that you show and didn't ask to drop, and the background of both. With no `drop`, nothing is dropped.

**The messages that the server chooses** (src/download.stet)
- When an article is marked ready, you have all of it, and all of its background is whole and ready too.
- Articles in a circle become ready together. One `ready` covers all of them, but for those that you already show at the right revision.
- Nothing is sent twice. An article is announced at most once, and not at all if you show it at the right revision. A piece begins just where your bytes of that revision end, and has at most 65,536 bytes.
- Articles are taken in order: topic by topic, a folder's one by one, and then the refresh's. All that's sent is the first of those that isn't ready, or its background.
- Each topic gets one `finished`, in order, and only when it's ready. For a folder, that means every article in it.
- `gone`, `dropped`, `retire`, `too-many-gone` and `end` wait until every topic is finished, and every article of the refresh is ready. So by a `retire` or a refresh's `end`, each article in a `have` line is ready at the server's revision, or gone, or dropped.
- A dropped article is never announced or sent. Nothing that's ready requires an article that's dropped or gone.
- Each name that's gone gets one `gone`, and then each dropped article gets one `dropped`, both in byte order. One `retire` counts them all, if there were any, and then comes `end`. If too many are gone, none of the four comes.
- Once a download has begun, choosing its next message can't stall or panic. So one that isn't stopped reaches `end` or `too-many-gone`.

**The bytes** (src/article.stet, src/shelf.stet and src/talk.stet)
- An article's size and revision are those of its file, if that doesn't change while the server reads it at the start. So is the fingerprint of each block of 65,536 bytes, which is the first 16 hex digits of the block's SHA-256.
- The bytes that are read for a piece are the file's, at that offset. The file still has its size, and the block still has its fingerprint. The download never goes on past a piece that couldn't be read.
- Before a `ready` is written, the same download has found the file of each article that it covers, with the size that it had at the start. That this is checked as the article is announced, and that the reply then stops, is only tested.
- Each chosen message is queued for sending once, in order, and as its own kind of message. Sending the queue is only tested.
- A caller that's turned away or timed out is told nothing but an `error` as it's cut off.

## What's checked as it runs
The graph library finds the groups. That they can be put in order, with background first, is checked at every start.

## What's only tested
- Which files are served, under what names, and which are refused.
- Finding the `requires:` lines and the near misses, in UTF-8 and UTF-16, which is compared with a plain version. The decoding of UTF-16 is tried on every character.
- That a sound folder is accepted, in good time, and that a file that hasn't changed is never called `unreadable`. Each call to the disk is tried with each way that it can fail.
- That downloads outlast a rush of callers.
- That the log gives names in full.
- That a caller who keeps the duties never shows a damaged article, and that the steps for when too much is gone finish and leave no loose end.
- That a group holds nothing more than one circle. Rule 4 of NOTES.md rests on this, and so does a `drop` keeping no more than it has to.
- Writing out the `article`, `piece` and `unknown` messages: that they carry the right name, revision, numbers, bytes and CRC.
- Sending the queued messages, which reason an `error` gives, timeouts, shutting down and memory.

The tests include a caller that checks the rules after every message, on generated encyclopedias whose articles are edited, added and removed between interrupted downloads, refreshes and drops. test/interrupted_downloads.stet runs the built server with 20,000 articles and eight callers that check every byte and keep hanging up. test/largest_request.stet sends it a request that wants, holds, drops and refreshes 100,000 articles, and test/refresh_limits.stet sends refreshes at and past the limits on what's gone, a million `drop` lines, and a drop of 100,000 articles. test/renamed_folder.stet follows the steps after 60,000 articles are moved, and test/rush.stet sends 2,000 callers at once at a server that may open 1,024 files.
