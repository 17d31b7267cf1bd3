# One Download, Several Links

A TCP server that stripes one file across a caller's fast and slow connections. It measures each link, gives every piece to the one that should deliver it soonest, and sends a stalled link's pieces again when they hold up the rest. A summary shows what each link contributed.

## Running it

    stet build
    mkdir -p tmp/files && echo hello > tmp/files/hello.txt
    tmp/main --listen 127.0.0.1:9000 --folder tmp/files

Anyone who can reach the port can read every file in that folder, and nothing is encrypted. To try it, in another bash:

    exec 3<>/dev/tcp/127.0.0.1/9000
    echo 'get dsl 65536 hello.txt' >&3; sleep 1; echo 'got 0' >&3; cat <&3

That prints this, with a different id:

    download 6f1c0c5e9a3b4d7f8e2a1b0c9d8e7f60 6
    piece 0 6
    hello
    link dsl useful 6 duplicate 0 unconfirmed 0
    done

## The protocol

The client opens one connection on each of its links. Lines end in LF, and numbers are decimal counts of bytes. test/run.py has a whole client.

| From | Line | Meaning |
|-|-|-|
| client | `get LINK BUFFER PATH` | The first line on the first link. BUFFER is how much the client can hold, counted from the first byte that it's missing |
| client | `join LINK ID` | The first line on each other link, at any time during the download |
| server | `download ID SIZE` | The answer to either |
| server | `piece OFFSET LENGTH` | That many bytes of the file follow |
| client | `got OFFSET` | Confirms a whole piece. Confirm every piece, even a duplicate, in order and on the link that brought it |
| server | `link LINK useful N duplicate N unconfirmed N` | One line of the summary, which every open link gets once the whole file is confirmed |
| server | `done` | Ends the summary and the connection |
| server | `error REASON` | Ends this connection. The download goes on over any others |

LINK is the client's name for the link: 1 to 64 letters, digits or `-_.:`. To reconnect, join with the same name, which replaces the old connection and keeps its credit. Discard a piece that a closed connection cuts short.

A link's bytes are *useful* if it was the first to confirm them, *duplicate* if it confirmed them later, and *unconfirmed* if they were sent on it but hadn't been confirmed there by the end.

REASON is `bad request`, `bad confirmation`, `no such file`, `no such download`, `too many links`, `replaced`, `file changed`, `can't read file`, `timed out`, `server full` or `shutting down`.

To use every link fully, make BUFFER more than the links' combined speed times the longest round trip. With less, a slow link is given little, since it would hold up the others.

## What's proved

These hold for any order of joins, losses and confirmations. A proof is about the calls that return, and the code isn't proved free of panics.

**The buffer**
- Every range that's handed out ends within BUFFER bytes of the first unconfirmed byte. A download keeps the BUFFER that it started with.
- The sending loop only writes the range that it last took, as a header and the bytes that it read for it. It writes no more pieces than it takes, and none after a write has failed.

**Losing a link**
- A piece only counts as delivered when a link that carries it confirms it, and the download is complete exactly when every piece is.
- While another link remains, losing one keeps the download, with all that's been delivered and credited. Nothing but the loss of a link removes a download.
- The check on a link's progress only fails it once it has held a piece for 60 s, and confirmed nothing in that time. That no other limit closes a slow link is only tested.
- Every undelivered piece in the window is offered to the scheduler, unless a link that's neither lost nor stalled carries it.
- After every change to the server's state, each unfinished download has a piece out on a link that isn't lost. That link may be stalled, so this doesn't prove that the download finishes.

**Credit**
- A piece is credited to the first link that confirms it, and a later copy only adds to its link's duplicates. No other change to a download's record alters a credit.
- A connection's pieces count as sent on its own link, and its confirmations change no other link's credit. One that's lost or replaced earns nothing more.
- The summary that a connection is handed has those counts for every link, and its useful bytes add up to the file's size.
- A link's useful, duplicate and unconfirmed bytes add up to all that was handed to its connections, through any reconnects. None of them is negative.

**Scheduling.** These take the server's predicted arrival times as given, and also its rules for how many pieces a link may hold and when it's due to be measured.
- Each time that it schedules, the waiting pieces are taken in order. Each goes to the link that's predicted to deliver it soonest, or waits if that link is full. Stalled links are left out, and the last waiting piece may instead go to a link that's due to be measured.
- No link is given a piece that's delivered, or that's carried by a link that's neither lost nor stalled.
- A link is marked as stalled exactly when it carries the gap, no piece is waiting, and it's as late as NOTES.md says a rescue takes. That never happens to the last working link.

**Files and ids**
- A read only returns bytes if the file's identity, size and modification time, looked up afterward, are those that the link opened. Its change time has to match too, except once when the file is found moved and once when it's found removed.
- A link only joins with a download's exact id, and having opened the same version of its file.
- Each id is 16 fresh bytes from the system's random source.
- Only src/source.stet reads files, and it opens each served file through Stet's `io.Folder`.

## What's checked at run time

- `io.Folder` checks at each open that the path stays inside the folder, and follows no symbolic link.
- Versions are told apart by the file's size and times, and not by its contents. That misses an edit that leaves the times alone: one within a tick of the disk's clock after the last change, a write that was under way when the file was opened, or one through a memory mapping. It also misses one that keeps the size and puts the modification time back, if the file loses its name too (see the open questions in NOTES.md).

## What's only tested

- Measuring links and predicting arrivals, and so that a download does finish, and how fast. These run against modeled links that stall, pause and close (src/schedule.tests), and against generated joins, losses and reconnects (src/state.tests). No real slow link has been tried.
- Telling a rename of the file from an edit, or from a move of its folder, on a fake disk (src/source.tests) and a real one (test/run.py).
- The rest of what's between the server's state and the network: reading and wording lines, matching each connection to its download, link and open file, noticing a lost or silent link, waking a link that has something to send, getting the last line to a slow link, and answering new callers under load. These run on a simulated network (src/main.tests, and src/talk.tests for slow readers) and on real sockets (test/run.py, up to 1 GiB over 32 links).
