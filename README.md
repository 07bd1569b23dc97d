# Lore Without Loose Ends

This TCP server lets the editors of a shared fictional world take its encyclopedia offline. Articles depend on maps, timelines and one another, so it sends them in an order that's safe to interrupt. A download can stop at any byte, and no visible article is left without the background that it requires.

Whoever publishes the encyclopedia runs the server on a folder of files. No program to download from it is included, so you write your own, which this page calls a *caller*.

After [trying it](#try-it), read about [serving a folder](#serving-a-folder), its [limits](#limits) and [writing a caller](#writing-a-caller). The last sections say [what's proved](#whats-proved) and [what's only tested](#whats-only-tested).

## Try it
From the top of this project, build the server with Stet, and serve the five articles in sample/:

    stet build
    tmp/main --listen 127.0.0.1:7070 --lore sample

It prints `listening on 127.0.0.1:7070`, and runs until you press Ctrl-C. In another terminal, use bash to ask for the article on Queen Isolde:

    exec 3<>/dev/tcp/127.0.0.1/7070; printf 'want people/isolde\ngo\n' >&3; cat <&3

The reply follows, with `…` in place of each article's bytes. A caller may show articles at each `ready` line. The queen requires the timeline, so that comes first. She and her war refer to each other, so they're ready together.

    article timelines/third-age 06a5778e15f31313 125
    piece timelines/third-age 0 125 6e51cd09
    …
    ready 1
    article events/salt-war 8055da0a07dccf34 116
    piece events/salt-war 0 116 c320ed29
    …
    article people/isolde 736c1b4dd8d8fc02 135
    piece people/isolde 0 135 7da487a2
    …
    ready 2
    finished people/isolde
    end

## Serving a folder
The server needs both of its options. `--listen HOST:PORT` is where callers connect, and `--lore FOLDER` is the encyclopedia. It exits with 2 if an option is missing or malformed, and with 1 if it can't start for any other reason.

It reads the folder as it starts, and goes by what it found then. To publish a new edition, restart it. It keeps only an index in memory: a million articles and a 4 GB map took 500 MB, and under a minute to start.

### Articles and their background
Each file in the folder, at any depth, is an *article*, whether it's prose, a map or a timeline. Files and folders whose names begin with a dot are left out. An article's name is its path in the folder, and its *revision* is the first 16 hex digits of its SHA-256.

Any line of an article that begins with `requires:` names articles that have to be present before it's shown:

    requires: events/salt-war timelines/third-age

Nothing but an indent may come before that word, so in an SVG, give it a line of its own inside a comment. An article's *background* is the articles that it requires, those that they require, and so on all the way down.

### When it refuses to start
The server says why, and exits before it listens, if it finds any of these:
- The folder has no article, as when a disk isn't mounted. One article is enough, even an empty one.
- A file can't be read, or is a symbolic link or another special file.
- A name has a space, a control character or more than 1,024 bytes.
- An article requires one that doesn't exist. This is a *loose end*.
- An article has a *near miss*, which is a line that looks like a requirement but isn't one.

One run reports every loose end, and the line of each file's first near miss. There are two kinds of near miss:
- The line isn't a requirement, but has `requires`, in either case, with no letter anywhere before it, and then a colon, with no letter or digit between the two. So `<!-- requires: map -->`, `- requires: map` and `**Requires**: map` are refused, whatever follows the colon. Prose that looks like this has to be reworded.
- A `requires:` line names nothing, as when its names are on the lines below.

## Limits
- **Some requirements aren't seen, and there's no warning.** One isn't seen after a tag on the same line, as in `<svg><!-- requires: map -->`, or in a compressed map. Nor are names that run on to the next line, or text in UTF-32, or in UTF-16 with no byte-order mark. The article is then sent without that background.
- **Serve a finished copy of the folder,** and not the one that people work in. Editors' leftovers such as `a~` are published like any other file. Saving a change to a file while the server runs can stop each download that comes to it, until a restart.
- **A half-copied folder can't be told from a smaller encyclopedia,** so callers who refresh will delete whatever it lacks. A file that was still being copied at the start is caught once it has grown, but a copy that has stalled looks finished.
- **A caller can't always use names as paths.** Two names can differ only in case, and a name can be an article in one edition and a folder in the next.
- **There's no sign-in or encryption.** Anyone who can reach the port can read the encyclopedia. The server has places for only so many callers at once, and a stranger can hold every one of them.

## Writing a caller
A connection carries one request and its reply. The server doesn't remember you, so each request says what you want and what you already hold. Lines are UTF-8, and end in LF (or CR LF in a request). Names are compared byte for byte, so case and accents matter.

| The caller sends | Meaning |
|-|-|
| `want NAME` | This article is a *topic*, which I want with its background. My most wanted topic comes first, and one that I name twice keeps its first place. |
| `want FOLDER/` | This topic is every article whose name begins with `FOLDER/`, at any depth. `want /` is the whole encyclopedia. |
| `have NAME REVISION` | I have all of this revision, and it was marked ready. |
| `part NAME REVISION SIZE` | I have its first SIZE bytes, which may be all of them, but it wasn't marked ready. |
| `refresh` | I've listed everything that I show. Bring all of it up to date, and tell me what's gone. |
| `drop NAME` | I've finished with this article, or this folder, named as in `want`. Take it out of my copy. It needs a `refresh`. |
| `go` | That's all. |

A `have` or a `part` line *lists* its article. To *show* an article is to let your reader see it. The reply brings articles in *groups*, each of which is one article, or several that refer to each other in a circle.

| The server sends | Meaning |
|-|-|
| `unknown NAME` | There's no such article, or the folder has none. The others are still sent. |
| `article NAME REVISION SIZE` | This article is in the current group. Any pieces that you lack come next. |
| `piece NAME OFFSET SIZE CRC` | SIZE bytes follow, at most 65,536, and then an LF. CRC is their CRC-32, in hex. |
| `ready COUNT` | Check the COUNT articles that were announced since the last `ready`, and show them all at once. |
| `finished NAME` | This topic and all of its background are ready. |
| `gone NAME` | You listed this name, and no article has it. Go on showing it for now. |
| `dropped NAME` | You listed this article and asked to drop it, and nothing that you keep needs it. Go on showing it for now. |
| `retire COUNT` | Hide and delete the COUNT articles just named by `gone` and `dropped`, all at once. |
| `end` | Every topic is finished, and so is any refresh. |
| `error REASON` | The reply stops here. All that came before it is good. |

A folder's articles are taken in the byte order of their names, each after its background from any folder. They get no `finished` of their own. The folder gets one, when all of them are ready.

### A caller's duties
- Keep pieces out of sight, and go on showing any older revision, until a whole `ready` line has come.
- If a piece fails its check, drop it and hang up.
- At each `ready`, check each whole article against its revision before you show any of them. If one fails, show none of that group, and hang up, since what follows may require it. Discard the bytes that failed, and ask again.
- After an interruption, ask again with the same topics, any `refresh` and `drop` lines, and what you now hold.
- With `refresh`, give a `have` line for everything that you show, at whatever revision. An article that you leave out may still require one that's retired.
- Go on showing a removed or dropped article until a whole `retire` line has come, whatever `unknown`, `gone` and `dropped` say. If the reply stops before that, forget its `gone` and `dropped` lines.
- After `error too-many-gone`, follow the steps in [When too much is gone](#when-too-much-is-gone). Where they differ from these duties or the tables above, as by leaving out `have` lines, the steps come first.

If an article that you already show turns out to be damaged, give `0000000000000000` as the revision in its `have` line, and a refresh replaces it.

### Errors
Try again later after the first three of these. The last five are faults in the request.

| Reason | Meaning |
|-|-|
| `busy` | The server has no place for you, or has run short of something that it needs to read a file. So this can come partway through a reply. |
| `stopping` | The server is shutting down. |
| `timeout` | You were silent for a minute before `go`. |
| `unreadable NAME` | The file is gone, has changed since the server started, or can't be read for a cause of its own. A file isn't looked at if you already show its revision. |
| `bad-line` | A line isn't one that a caller may send. |
| `oversized NAME` | A `part` is larger than its revision. |
| `too-many-unknown` | More than 1,000 of your topics would be `unknown`. |
| `too-many-gone` | A refresh has more names to retire than its limits allow. |
| `no-refresh` | An otherwise good request has a `drop` and no `refresh`. This line is then the whole reply. |

### Resuming a download
Had the first example's connection been lost 60 bytes into the queen, this would fetch just her last 75:

    exec 3<>/dev/tcp/127.0.0.1/7070; cat >&3 <<END; cat <&3
    want people/isolde
    have timelines/third-age 06a5778e15f31313
    part events/salt-war 8055da0a07dccf34 116
    part people/isolde 736c1b4dd8d8fc02 60
    go
    END

No CRC covers her first 60 bytes, which is why the caller checks both whole articles at `ready 2`. On the sample's own files, that check prints `8055da0a07dccf34` and `736c1b4dd8d8fc02`:

    sha256sum sample/events/salt-war sample/people/isolde | cut -c 1-16

If the queen fails, the caller shows neither her nor the war. It hangs up, discards her bytes, and asks again with the same `part` line for the war and none for her. That fetches just her 135 bytes, and it checks both again at the next `ready 2`.

### Keeping a copy up to date
A plain request brings only its topics and their background, and ignores any listed name that no article has. A `refresh` deals with the rest of your copy. It may come anywhere before `go`, may be repeated, and needs no topic. After the last topic is finished, the server:
1. Takes each existing article that has a `have` line, at any revision, as it would a topic, unless it's being dropped. They come in the byte order of their names, with no `finished`. One that only has a `part` line isn't brought unless something needs it.
2. Sends `gone` for each name in a `have` or `part` line that no article has, once each, in byte order.
3. Sends `dropped` for each article that it takes out, once each, in the byte order of their names.
4. Sends `retire`, unless nothing is gone or dropped, and then `end`.

A routine update is `want /` for what's new, `refresh`, and all that you hold. This caller has an older queen, no harbor, and a duel that has since been removed:

    exec 3<>/dev/tcp/127.0.0.1/7070; cat >&3 <<END; cat <&3
    want /
    refresh
    have events/duel 5d41402abc4b2a76
    have events/salt-war 8055da0a07dccf34
    have maps/ashen-coast.svg bb5a50bc90e982d5
    have people/isolde 0f6b3c2e91d7a854
    have timelines/third-age 06a5778e15f31313
    go
    END

The duel is retired last, since the older queen may require it:

    article people/isolde 736c1b4dd8d8fc02 135
    piece people/isolde 0 135 7da487a2
    …
    ready 1
    article places/dry-harbor db2b6e6a2a475c02 130
    piece places/dry-harbor 0 130 e1a6afa8
    …
    ready 1
    finished /
    gone events/duel
    retire 1
    end

A refresh can retire up to 50,000 different names, of up to 2,000,000 bytes in all. Past either limit, the topics and step 1 are still sent, and the reply ends in `error too-many-gone`, with no `gone` or `dropped` lines. Dropped articles don't count towards either limit.

### Dropping what you've finished with
A `drop` *covers* the article that it names, or every article in the folder, so `drop /` covers everything. It may come anywhere before `go`, and may be repeated or overlap another.

It takes out the existing articles that it covers and that you listed, at any revision, and they aren't fetched. But an article stays, and gets no line of its own to say so, if:
- You also `want` it, by name or by folder. So a routine update with `want /` drops nothing, and would fetch what you dropped before. Want just the folders that you still follow.
- A topic, or an article that you'll go on showing, requires it, however indirectly. To be rid of it, drop what requires it too. A circle that you show goes whole or not at all.

A listed name that no article has is still `gone`. A `drop` that covers nothing that you listed brings nothing, and there may be any number of those.

This caller has finished with its places, maps and timelines:

    exec 3<>/dev/tcp/127.0.0.1/7070; cat >&3 <<END; cat <&3
    refresh
    drop places/
    drop maps/
    drop timelines/
    have events/salt-war 8055da0a07dccf34
    have maps/ashen-coast.svg bb5a50bc90e982d5
    have people/isolde 736c1b4dd8d8fc02
    have places/dry-harbor db2b6e6a2a475c02
    have timelines/third-age 06a5778e15f31313
    go
    END

The timeline stays, since the queen requires it:

    dropped maps/ashen-coast.svg
    dropped places/dry-harbor
    retire 2
    end

### When too much is gone
Asking again won't get past `error too-many-gone`. These steps do the rest of that refresh, for any number of removed names, and fetch nothing that you hold. They build a list of articles to take out. **Go on showing those until step 3.**

1. **Make the list.** Start it with whatever you hold that your `drop` lines cover. Then divide all the names that you hold, shown or not, into batches that are within both limits, as 1,900 names always are. For each batch, send just `refresh`, a `part NAME REVISION 0` for each name, and `go`. Add each name that's `gone` to the list, and ignore the `retire`.
2. **Find out what has to stay.** Send one request, with no `refresh` or `drop`, that has:
   - your usual topics, and then a `want` and a `have` for each article that you show and that isn't on the list
   - a `part`, with its full size, for each article that you show and that is on the list
   - your usual `part` lines

   Take its pieces and markers as usual. Add each `unknown` name to the list. If an article on the list is marked `ready`, it exists and something needs it, so take it off.
3. **When that reply's whole `end` line has come,** hide and delete all that you hold of what's on the list, all at once. You can now refresh as usual.

If a request is interrupted, make it again, from the list and the articles that you have by then. If step 2 brings `error too-many-unknown`, a new edition has removed much more, so start again at step 1 with a new list.

A new edition can come between any two requests. The list may then be out of date, but step 2 is answered from one edition, and its `end` means that all that's off the list is ready, with all of its background.

## What's proved
Stet's prover shows that the statements below hold for every encyclopedia and request, with three qualifications:
- They take the caller's word for what it holds.
- What an article requires means the names that were found in it. Finding them is only tested.
- Each circle of references is proved to lie within one group, but that a group has no other articles is only tested. So where a rule says that only background is sent or kept, what's proved also allows the rest of those articles' groups, and their background.

**The start** (src/catalog.stet)
- If no article was found, or a near miss or a loose end was, the server makes no index to serve from. Once the files are read, nothing else is refused.
- The refusal has every file in which a near miss was found. Printing it is only tested.

**The request** (src/request.stet, src/request_spec.stet, src/protocol.stet, src/catalog.stet, src/topics.stet, src/missing.stet and src/talk.stet)
- A line is only ever taken for the command that its words spell. That every well-formed line is recognized is only tested.
- A recognized line is refused just when it's a `part` that's larger than its revision, a `want` past the limit on unknown topics, or a `go` after a `drop` with no `refresh`. No download starts then.
- A download starts from just what the request's lines say, up to `go`. A topic keeps the place of its first line, and bytes that you hold of another revision count for nothing.
- A folder stands for just the articles whose names begin with it, in byte order. It's only unknown if it has none.
- A refresh takes just the existing articles that have a `have` line and aren't dropped, in byte order. Without `refresh`, only the topics are taken, and nothing is gone.
- What's gone is just the names that you listed and no article has, once each, in byte order. They're too many just when they pass one of the two limits, and the server keeps no more of them than the limits allow.
- An existing article is dropped just when you listed it, a `drop` covers it, and nothing keeps it. All that you want stays, as does all that you show and didn't ask to drop, and the background of both. With no `drop`, nothing is dropped.

**The messages that the server chooses** (src/download.stet)
- When an article is marked ready, you have all of it, and all of its background is whole and ready too.
- Articles in a circle become ready together. One `ready` covers all of them, but for those that you already show at the right revision.
- Nothing is sent twice. An article is announced at most once, and not at all if you show it at the right revision. A piece begins just where your bytes of that revision end, and has at most 65,536 bytes.
- Articles are taken in order: topic by topic, a folder's one by one, and then the refresh's. All that's sent is the first of those that isn't ready, or its background.
- Each topic gets one `finished`, in order, and only when it's ready. For a folder, that means every article in it.
- `gone`, `dropped`, `retire`, `too-many-gone` and `end` wait until every topic is finished, and every article of the refresh is ready. So by a `retire` or a refresh's `end`, each article in a `have` line is ready at the server's revision, or gone, or dropped.
- A dropped article is never announced or sent. Nothing that's ready requires an article that's dropped or gone.
- Each name that's gone gets one `gone`, and then each dropped article gets one `dropped`, both in byte order. One `retire` counts them all, if there were any, and then comes `end`. If too many are gone, none of the four comes.
- Once a download has begun, choosing its next message can't stall or panic. So one that isn't stopped reaches `end` or `too-many-gone`.

**The bytes** (src/article.stet, src/shelf.stet, src/batches.stet and src/talk.stet)
- An article's size and revision are those of its file, if that doesn't change while the server reads it at the start. So is the fingerprint of each block of 65,536 bytes, which is the first 16 hex digits of the block's SHA-256.
- The bytes that are read for a piece are the file's, at that offset. The file still has its size, and the block still has its fingerprint. The download never goes on past a piece that couldn't be read.
- Before a `ready` is written, the same download has found the file of each article that it covers, with the size that it had at the start. That this is checked as the article is announced, and that the reply then stops, is only tested.
- Each chosen message is queued for sending once, in order, and as its own kind of message. Sending the queue is only tested.
- A caller that's turned away or timed out is told nothing but an `error` as it's cut off.

## What's checked as it runs
The graph library finds the groups. That they can be put in order, with background first, is checked at every start.

## What's only tested
These have tests but no proofs, as does each job that's called only tested above:
- The right files are served, under the right names, and the right ones are refused. A sound folder is accepted in good time.
- The `requires:` lines and near misses that are found, in UTF-8 and UTF-16, are those that a plain version finds. The decoding of UTF-16 is tried on every character.
- The exit codes are as given here, and the log gives names in full.
- A topic brings no more than its background, and a `drop` keeps no more than it has to. Both rest on a group holding just one circle.
- The `article`, `piece` and `unknown` messages carry the right name, revision, numbers, bytes and CRC, and an `error` gives the right reason.
- A file that hasn't changed is never called `unreadable`. Each call to the disk is tried with each way that it can fail.
- Timeouts and shutting down work, the largest requests fit in memory, and downloads outlast a rush of callers.
- A caller who keeps the duties never shows a damaged article, and the steps for when too much is gone finish and leave no loose end.

## Working on the server
NOTES.md has the rules that must always hold, and the fine points that this page leaves out. These commands check the proofs and run all of the tests:

    stet prove --thorough
    stet test --thorough --scripts

A module's own tests are beside it in src/. Those in src/scenes/ run the whole server on a simulated network and disk, and src/scenes/support/harness.tests explains how they're written. Some use a caller that checks the rules after every message, on generated encyclopedias that change between interrupted downloads.

The scripts in test/ run the built server at full size:

| Script | What it does |
|-|-|
| interrupted_downloads.stet | Eight callers download 20,000 articles, check every byte and keep hanging up. |
| largest_request.stet | One request wants, holds, drops and refreshes 100,000 articles. |
| many_folders.stet | One request wants and drops 400,000 folders, which take about 1.6 GB of disk while it runs. |
| refresh_limits.stet | Requests reach and pass the limits on what's gone, have a million `drop` lines, and drop 100,000 articles. |
| renamed_folder.stet | A caller follows the steps for when too much is gone, after 60,000 articles are moved. |
| rush.stet | A server that may open 1,024 files gets 2,000 callers at once. |
