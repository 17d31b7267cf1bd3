# One Download, Several Links

This is a TCP server that sends one file over several of a caller's internet connections at once. It's for a place such as a field office, which has a few mediocre connections and wants to use them together. Each of those is called a *link*.

The server cuts the file into pieces, measures each link, and gives every piece to the link that should deliver it soonest. If a link stalls and holds up the rest, its pieces are sent again on the others, which is called a *rescue*. A summary at the end shows what each link contributed. A download that's cut off can be resumed from what the client already holds.

## Running it

Build the server, and start it on a folder of files:

    stet build
    mkdir -p tmp/files && echo hello > tmp/files/hello.txt
    tmp/main --listen 127.0.0.1:9000 --folder tmp/files

Anyone who can reach the port can read every file in that folder, and nothing is encrypted. There's no limit for each caller, so one caller can take every connection, and the others then get `error server full`. Keep the port from strangers.

## Fetching a file over two links

examples/fetch.py is a whole client, for Python 3.10 or later. In another bash, make a file and fetch it over two links, named dsl and lte:

    head -c 20000000 /dev/urandom > tmp/files/survey.bin
    python3 examples/fetch.py 127.0.0.1:9000 survey.bin tmp/survey.copy dsl lte
    cmp tmp/files/survey.bin tmp/survey.copy && echo identical

That prints how many bytes each link brought. The shares differ from run to run:

    link dsl useful 10485760 duplicate 0 unconfirmed 0
    link lte useful 9514240 duplicate 0 unconfirmed 0
    identical

Here both links go through the same machine. To send each over its own internet connection, give it a local address that's routed that way, as in `dsl=192.168.1.2 lte=192.168.8.2`.

## The protocol

The client opens one connection on each of its links. Lines end in LF, and numbers are decimal counts of bytes. A line may have up to 8,192 bytes before its LF. One that's too long gets `error bad request`, or `error bad buffer` if it's a `buffer` line.

| From | Line | Meaning |
|-|-|-|
| client | `get LINK BUFFER PATH` | The first line on the first link. BUFFER is how much the client can hold, counted from the first byte that it's missing |
| client | `resume LINK BUFFER HAVE DIGEST PATH` | In place of `get`, when the client holds the file's first HAVE bytes. DIGEST is their SHA-256, as 64 hex digits in either case |
| client | `join LINK ID` | The first line on each other link, at any time during the download |
| server | `checking N` | Sent about once a second, after the first, while a resume is compared with the file. N bytes have been checked |
| server | `download ID SIZE` | The answer to any of those first lines. SIZE is the whole file's |
| server | `piece OFFSET LENGTH` | That many bytes of the file follow. OFFSET counts from the file's start, and a resume's pieces begin at HAVE |
| client | `got OFFSET` | Confirms a whole piece. Confirm every piece, even a duplicate, in order and on the link that brought it |
| client | `buffer N` | Makes N the whole download's BUFFER. Send it on any link that's been answered with `download`, before or between confirmations |
| server | `buffer N` | The answer to each of those, in order and on that link alone. It comes between pieces, and before any on that link that the change makes room for |
| server | `held HAVE` | Begins the summary of a resumed download, on every link |
| server | `link LINK useful N duplicate N unconfirmed N` | One line of the summary, which every open link gets once the whole file is confirmed |
| server | `done` | Ends the summary and the connection |
| server | `error REASON` | Ends this connection. The download goes on over any others |

LINK is the client's name for the link: 1 to 64 letters, digits or `-_.:`. To reconnect, join with the same name, which replaces the old connection and keeps its credit. Discard a piece that a closed connection cuts short.

A link's bytes are *useful* if it was the first to confirm them, *duplicate* if it confirmed them later, and *unconfirmed* if they were sent on it but hadn't been confirmed there by the end. Held bytes are credited to no link, so they and the useful bytes add up to SIZE.

### Errors

REASON is `bad request`, `bad confirmation`, `bad buffer`, `no such file`, `no such download`, `too many links`, `replaced`, `file changed`, `file differs`, `can't read file`, `timed out`, `server full` or `shutting down`.

If a line is refused, read on. The pieces that are on their way come first, each whole, then any answers to `buffer` lines, then the error and a clean close. That link leaves the download at once, so those pieces earn it nothing and the other links don't wait for it. A client that doesn't read them within 4 minutes may be reset.

### The buffer

To use every link fully, make BUFFER more than the links' combined speed times the longest round trip. With less, a slow link is given little, since it would hold up the others. If a link slows down and holds up the rest, its pieces are sent again on the others, so it costs little more than one that stops.

The buffer can be changed at any time and as often as you like, and the last change that the server hears stands, whichever links come and go. Pieces keep the size that they began with, and at most 1,024 are out at once. So a download that began with 64 KiB has pieces of 2 KiB, and can use up to 2 MiB. A `buffer` line gets `error bad buffer` if it's malformed, or if N is too small for the first piece that's still missing, and the buffer then stays as it was. The line confirms nothing, and is ignored once the whole file is confirmed.

A smaller buffer can't recall the pieces that were already sent, so keep room for those and confirm them as usual. On the link that asked, they all come before the answer. On the others they may come after it.

### Trying it by hand

With the server running as above, this fetches a file of one piece over one link:

    exec 3<>/dev/tcp/127.0.0.1/9000
    echo 'get dsl 65536 hello.txt' >&3; sleep 1; echo 'got 0' >&3; cat <&3

That prints this, with a different id:

    download 6f1c0c5e9a3b4d7f8e2a1b0c9d8e7f60 6
    piece 0 6
    hello
    link dsl useful 6 duplicate 0 unconfirmed 0
    done

## Resuming and checking

To resume, send the size and the SHA-256 of what you hold. If a client left holes in its copy, cut that at the first one.

A resume goes ahead if the file's first HAVE bytes, as they are now, have that digest. Contents alone decide, so it works after a restart, and on a file that's been touched, republished or added to. It starts a new download with a new id. Keep both directions of the connection open during the check, since closing either ends it.

This bash function resumes a copy over one link, on which pieces arrive in order:

    resume() {  # resume COPY PATH
      exec 3<>/dev/tcp/127.0.0.1/9000
      echo "resume dsl 65536 $(wc -c <"$1") $(sha256sum <"$1" | cut -c1-64) $2" >&3
      while read -r word first rest <&3; do
        echo $word $first $rest
        if [ "$word" = piece ]; then head -c "$rest" <&3 >>"$1" && echo "got $first" >&3; fi
      done
      exec 3<&-
    }

With the server running as above, make a partial copy and resume it:

    printf hel > tmp/hello.copy
    resume tmp/hello.copy hello.txt

That completes the copy, and prints:

    download 0d4e7b1a52c94f36a8e1c7d09b3f5a62 6
    piece 3 3
    held 3
    link dsl useful 3 duplicate 0 unconfirmed 0
    done

To check a finished file, resume it again:

    resume tmp/hello.copy hello.txt

It's the same as the server's if all of its size is held, with no pieces:

    download 9b27e0c4d1f84a5386c2f7a10e5d3b48 6
    held 6
    link dsl useful 0 duplicate 0 unconfirmed 0
    done

A copy that isn't the start of the server's file gets `error file differs`, and has to be fetched again from byte 0.

## Moving a file that's being downloaded

Open links finish if all that happens is that the file is moved once, replaced by a rename or removed, or that a folder above it is moved. Anything more, other than reading it, may end the download with `error file changed`, since a move can't always be told from an edit. For example, `mv sub/f f` is safe, but `mv sub/f f; rmdir sub` and `touch -a sub/f` aren't. The client should then resume, by the path that the file has now.

## What's proved, and what's only tested

NOTES.md lists twelve rules that must always hold. This is how far each is proved:

| Rule | How far it's proved |
|-|-|
| 1. You're sent no more than your buffer holds | It's proved |
| 2. You get the whole file while one link survives | It's proved that nothing is lost, but only tested that the download finishes |
| 3. Each byte is credited once | It's proved |
| 4. Each piece goes to the link that should deliver it soonest | The choice is proved, but the predictions behind it are only tested |
| 5. All pieces come from one version of the file | It's proved that every read is checked, but that check misses a few kinds of edit |
| 6. Nobody reads outside the folder, or joins without the id | The id is proved, and the path is checked at each open |
| 7. A resume needs the start of that very version | It's proved, but for the edits that rule 5 misses |
| 8. You're sent no byte that you hold | It's proved |
| 9. Changing your buffer affects nobody else | It's proved of their downloads' records, but only tested of their speed |
| 10. A link that slows costs little more than one that stops | It's only tested |
| 11. A buffer that keeps changing costs little | It's only tested |
| 12. A refused line gets whole pieces, your answers and then the error | It's only tested |

The proofs hold for any order of joins, losses, confirmations and changes of buffer, but they share three limits. They're mostly about the server's record of a download, so it's only tested that each of your lines reaches that record just as you sent it, and that the replies reach you. They take the record's word for which connections have been replaced, so it's only tested that reconnecting does replace the old one. And they don't show that the code never panics, since they're about the calls that return.

### Rule by rule

**Your buffer (rules 1 and 8).** A connection only starts on a piece that has no byte that you held, and that fits in your current buffer, counted from the first byte that you're missing. It writes that piece at most once, as its header and the bytes that were read for it. Between pieces it writes only answers to `buffer` lines, and it sends no more pieces once a write has failed. At most 1,024 pieces may be out at once, but it's only tested that as many as fit are allowed.

**Changing it (rules 1, 9 and 12).** An accepted change becomes your download's buffer until the next, and alters no other download, no credit, no piece that's already sent, and neither HAVE nor the size of the pieces. A change that reaches the record is only refused if the first missing piece wouldn't fit, or its link has timed out. One that's refused, or that comes after the file is complete or the connection is replaced, leaves the download as it was. Each accepted change queues one answer on its own connection, in order, and that connection starts on no further piece until those are written. The proof allows them to be lost if it ends first, so it's only tested that they come before the summary or an error. It's also only tested that new room is used at once, and that a flood of changes takes little memory and shares the one core like any other busy caller.

**Losing a link (rule 2).** A piece only counts as delivered when a link that carries it confirms it, and the download is complete exactly when every piece is. Only the loss of its last link removes a download, and until then it keeps all that's been delivered and credited. Every missing piece that may be sent is offered to the links, unless one that's neither lost nor being rescued carries it. An unfinished download always has a piece assigned to a link that isn't lost, but that link may be stalled, so this doesn't prove that it finishes. A link only times out once it has had a piece for 60 s, and the record shows no confirmation in that time. It's only tested that each confirmation restarts that clock, that `buffer` lines don't, and that no other limit closes a slow link.

**Credit (rule 3).** A piece is credited to the first link that confirms it, a later copy only adds to its own link's duplicates, and nothing else alters a credit. A connection that's lost or replaced earns nothing more. The summary has those counts for every link, and says what was held exactly when the download was resumed. Its held and useful bytes add up to the file's size. Each link's three counts are never negative, and add up to all that was handed to its connections, through any reconnects.

**Choosing links (rule 4).** The waiting pieces are taken in order, and each goes to the link that's predicted to deliver it soonest, or waits if that link is full. Links that are being rescued are left out, and the last piece may instead go to a link that's due to be measured. No link is given a piece that's been delivered, or that's carried by a link that's neither lost nor being rescued. A link is rescued exactly when the rule in NOTES.md says so, and never if it's the last working one. These proofs take as given the measured round trips, the predicted arrivals, how many pieces a link may hold and when it's due to be measured, all of which are only tested.

**One version of the file (rule 5).** A read only returns bytes if the file's identity, size and modification time, looked up afterward, are those that the link opened. Its change time has to match too, except once when the file is found moved and once when it's found removed. Telling a move from an edit, or from a move of the folder, is only tested. A link can only join if it has opened the same version as the others.

Versions aren't told apart by their contents, so the server misses an edit that leaves the times alone. That's one within a tick of the disk's clock after the last change, a write that was under way when the file was opened, or one through a memory mapping. It also misses one that keeps the size and puts the modification time back, if the file loses its name too. Such an edit can also slip past a resume's check. A download that misses one ends in `done` with a mixed file, and checking the finished file reveals that.

**Access (rule 6).** A link only joins with a download's exact id, which is 16 fresh bytes from the system's random source. Every served file is opened through Stet's `io.Folder`. That checks at each open that the path stays inside the folder, and follows no symbolic link.

**Resuming (rule 7).** A resume only starts a download once its check has matched the HAVE and DIGEST that were parsed from its line, and starting one changes no download with another id. The download is of the version that was checked, and its first link reads on from the same open file. If the file's contents stay the same throughout, a check that finishes matches exactly when the file has HAVE bytes and their SHA-256 is DIGEST. The `checking` lines are only tested, and so are a check's memory, that it leaves room for other callers, and that it stops on a close or a shutdown.

**Speed (rules 10 and 11).** In the tests, "little" means within 10% plus 3 s, on generated links and buffers. It's proved that no change of buffer alters the record of when a link was last measured, but nothing is proved about how long a download takes. No real slow link has been tried.

**Refusals (rule 12).** The tests also show that a refusal holds up neither the other links nor a shutdown. Only a simulated network is used for that shutdown.

All else between the record and the network is only tested too. That's reading and wording lines, matching each connection to its download, link and open file, noticing a lost or silent link, waking a link that has something to send, getting the last line to a slow link, and answering new callers under load.

### Running the checks

    stet prove --thorough
    stet test --thorough --scripts

The tests in src/ use a simulated network, disk and clock. They include modeled links that stall, slow, pause and close, and generated joins, losses, reconnects and changes of buffer. The scripts in test/ run the built server on real sockets and a real disk, with up to 1 GiB over 32 links, a check of 5 GiB, and 200 checks at once. They also run this page's examples.
