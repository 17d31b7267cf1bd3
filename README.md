# One Download, Several Links

A TCP server that stripes one file across a caller's fast and slow connections. It measures each link, gives every piece to the one that should deliver it soonest, and sends a stalled link's pieces again when they hold up the rest. A summary shows what each link contributed.

## Running it

    stet build
    mkdir -p tmp/files && echo hello > tmp/files/hello.txt
    tmp/main --listen 127.0.0.1:9000 --folder tmp/files

Anyone who can reach the port can read every file in that folder, and nothing is encrypted. To try it, in another bash:

    exec 3<>/dev/tcp/127.0.0.1/9000
    echo 'get dsl 65536 hello.txt' >&3; sleep 1; echo 'got 0' >&3; cat <&3

That prints this, with a different id:

    download 6f1c0c5e9a3b4d7f8e2a1b0c9d8e7f60 6
    piece 0 6
    hello
    link dsl useful 6 duplicate 0 unconfirmed 0
    done

## The protocol

The client opens one connection on each of its links. Lines end in LF, and numbers are decimal counts of bytes. test/run.py has a whole client.

| From | Line | Meaning |
|-|-|-|
| client | `get LINK BUFFER PATH` | The first line on the first link. BUFFER is how much the client can hold, counted from the first byte that it's missing |
| client | `join LINK ID` | The first line on each other link, at any time during the download |
| server | `download ID SIZE` | The answer to either |
| server | `piece OFFSET LENGTH` | That many bytes of the file follow |
| client | `got OFFSET` | Confirms a whole piece. Confirm every piece, even a duplicate, in order and on the link that brought it |
| server | `link LINK useful N duplicate N unconfirmed N` | One line of the summary, which every open link gets once the whole file is confirmed |
| server | `done` | Ends the summary and the connection |
| server | `error REASON` | Ends this connection. The download goes on over any others |

LINK is the client's name for the link: 1 to 64 letters, digits or `-_.:`. To reconnect, join with the same name, which replaces the old connection and keeps its credit. Discard a piece that a closed connection cuts short.

A link's bytes are *useful* if it was the first to confirm them, *duplicate* if it confirmed them later, and *unconfirmed* if they were sent on it but hadn't been confirmed there by the end.

REASON is `bad request`, `bad confirmation`, `no such file`, `no such download`, `too many links`, `replaced`, `file changed`, `can't read file`, `timed out`, `server full` or `shutting down`.

To use every link fully, make BUFFER more than the links' combined speed times the longest round trip. With less, a slow link is given little, since it would hold up the others.

## What's proved

These are proved of the record that the server keeps for a download (src/download.stet), for any order of joins, losses and confirmations:

- Every range that's handed out ends within BUFFER bytes of the first unconfirmed byte.
- A piece only counts as delivered when a link that carries it confirms it, and the download is complete exactly when every piece is. Losing a link changes neither what's delivered nor anyone's credit.
- Every undelivered piece in the window is offered to the scheduler, unless a link that's neither lost nor stalled carries it. After scheduling, an unfinished download that has a link always has a piece out on one.
- A piece is credited to the first link that confirms it, and a later copy only adds to its link's duplicates. The summary has those counts, and its useful bytes add up to the file's size.

## What's only tested

- Measuring links, predicting arrivals, choosing a link and deciding when to rescue, and so that a download does finish, and how fast. These run against modeled links that stall, pause and close (src/schedule.tests).
- The count of unconfirmed bytes.
- All that's between that record and the network: reading and writing lines, sending the right bytes, noticing a lost link and scheduling after it, and joining by id. These run on a simulated network (src/main.tests) and on real sockets (test/run.py, up to 1 GiB over 32 links).

At run time, each open checks that the path stays inside the folder, and each read and join checks that it's the same file, with the same size, modification time and change time. The code isn't proved free of panics.
