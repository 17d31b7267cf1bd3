# Reviews

## 2027-01-06, at f195251
Two bugs, both seen on the built server over loopback. Neither gave a wrong byte or a wrong credit.

### 1. A client that often changes its buffer can make its download 3 to 4 times slower
**Input.** One link fetches a 64 MiB file with `get a 8388608 FILE`. The client delays each `got` as a 4 MiB/s link would, with a round trip of 20 ms for the first 2 s and 600 ms from then on. After each `got` it sends `buffer 8404992` and `buffer 8388608` by turns, as a client that reports its free memory might.

**Right answer.** About 26 s, which is what it takes with no `buffer` lines, or with `buffer 8388608` every time. The buffer is never smaller than at the start, and is always over three times what README.md says the link needs. NOTES.md says that a busy link is measured again every 10 s, and that new room puts that off for 10 s. It doesn't say that the link may stay slow for as long as the changes go on.

**What it did.** It took 115 s. With 32 MiB at 1 MiB/s and a 4 MiB buffer, where no changes take 41 s:

| `buffer` lines | Time |
|-|-|
| a random 4 to 8 MiB after each `got` | 128 s |
| 16 KiB more after each `got` | 105 s |
| a random 4 to 8 MiB, once a second | 65 s |

Changes once a second don't always hit it: one such run of the first case took 26 s. On a link whose round trip is 600 ms throughout, the changes cost nothing.

### 2. On a busy link, a refused `buffer` line gets a reset, with no error and no earlier answers
**Input.** Send `get a 16777216 FILE` for a 4 GiB file, and confirm 1,000 pieces as fast as they come. Stop reading for 0.2 s, as a machine that's short of memory might. Send `buffer 8192`, which is less than a piece, wait 0.2 s, and read to the end. Or send `buffer 65536` and `buffer 2k` in its place.

**Right answer.** The pieces that are on their way, then `buffer 65536` in the second case, and then `error bad buffer`. The ticket says that each line gets its own answer, and that a refused one gets that error. NOTES.md says that an accepted change is answered before an error, and that an error follows the pieces on their way.

**What it did.** It reset the connection, with no `buffer` or `error` line, in 10 of 10 runs of each. So the client can't tell a refusal from a dead link, or learn that its first change stands. A client that never pauses, but slows to a piece every 5 ms, was reset in 10 of 10 runs too. A wrong `got` loses its `error bad confirmation` in the same way. After only 50 pieces, all the lines arrive. The server logged "A write returned closed and sent nothing".

### For the owner to decide
These are deliberate, or named as gaps, but could hurt a user.
- **Asking for less than one piece ends the link,** and the download too if that's its only link. After `get a 1024 f.bin`, `buffer 1023` gets `error bad buffer`. A download that began with 512 KiB or more can't go below 16 KiB. This is the open question in NOTES.md.
- **Some edits end in `done` with a mixed file,** as README.md warns. I saw it with a write through a memory mapping, and with an edit that put the modification time back and then renamed the file. Only checking the finished file reveals it.
- **One caller can take every connection.** With 256 file descriptors, one address opened 96 downloads and confirmed nothing, and further connections got `error server full`. There's no sign-in either, so the port has to be kept from strangers.

### Tried, and found right
- Malformed, overlong, huge and pipelined `buffer` lines, ones sent a byte at a time, and ones just before and after the last `got`.
- 4,000 bursts of up to 3,000 changes, each followed by a bad line or a half close, on a link that wasn't busy. Each change was answered once, in order.
- 40 downloads over four links that changed the buffer at random while three kept reconnecting. Each file was exact, and the credits added up.
- Growing and shrinking over three emulated links of different speeds, and shrinking just after one had stalled. Growing from 64 KiB cut 14.3 s to 10.5 s, against 9.7 s with a large buffer from the start.
- A silent link that keeps sending changes, a shutdown, and a join after a restart.
- Resumes at and past the file's end, and a file that's edited, cut short, added to, replaced or removed just before a change.
- Paths that leave the folder, a symbolic link, a FIFO, a folder, an empty file and odd names.

## 2027-01-06, second review, at 9237ee3
This one looked at links whose speed changes, moves of folders, and what the server holds on to. It found two more bugs, both on the built server over loopback. Neither gave a wrong byte or a wrong credit.

### 1. A link that slows down holds up the rest, and makes a download 6 times slower than if it had died
**Input.** Fetch a 32 MiB file with `get lte 8388608 FILE`, and join `sat` at once. The client sends no `buffer` lines, and delays each `got` as these links would:
- `lte` has a round trip of 150 ms. It runs at 4 MiB/s for 3 s, and then at 16 KiB/s, as a mobile link might once its data allowance is spent.
- `sat` has a round trip of 600 ms, and runs at 2 MiB/s throughout.

**Right answer.** About 17 s, as when `lte` stops altogether at 3 s. `sat` alone takes 20 s. SPEC.md says that the server "duplicates a stalled range when it holds up the rest", and the buffer is over twice what README.md asks for. The threshold for a rescue in NOTES.md allows this case, so that rule is at fault too: a second link shouldn't make a download five times slower than going without it.

**What it did.** It took 103 to 106 s in 3 of 3 runs, and duplicated nothing. From 15 s to 45 s, `sat` carried 36 pieces, which is 1% of what it can. Other speeds and links do it too:

| The link that slows | The other | Time | If it stops instead |
|-|-|-|-|
| `lte`, to 32 KiB/s | `sat` | 57 s | 17 s |
| `lte`, to 64 KiB/s | `sat` | 34 s | 17 s |
| `lte`, to 64 KiB/s, with a 4 MiB buffer | 2 MiB/s, 60 ms | 32 s in one run, 13 s in another | 13 s |
| 4 MiB/s, 600 ms, to 80 KiB/s at 8 s, with a 64 MiB file | 2 MiB/s, 60 ms | 62 s | 23 s |

If `lte` drops further, to 8 KiB/s, it's rescued, and the first case takes 15 s. If it's at 16 KiB/s from the start, that takes 20 s.

### 2. Moving a file and then removing or moving its old folder ends its download
**Input.** Send `get a 1024 sub/f` for a file of 10,000 bytes, and read the first piece. In the served folder, run `mv sub/f f; rmdir sub`. Then send `got 0`.

**Right answer.** The rest of the file, and `done`, as after the `mv` alone or after `rm -r sub`. Nothing was edited, and NOTES.md says that open links finish a file that's moved or removed, or whose folder is moved. Its exceptions don't cover this, since the file is moved just once, and before anything happens to its folder.

**What it did.** It sent `error file changed`, in 3 of 3 runs, which ended the download. These did the same, each run between two pieces:
- `mv sub/f sub/g; mv sub old`
- `rm -r sub`, if the file already had a hard link elsewhere, as in a snapshot. With `rm sub/f` in its place, that download finishes.

### For the owner to decide
- **Housekeeping that leaves a file's contents alone can end its downloads.** Removing another hard link to it, as pruning a snapshot does, got `error file changed`, as NOTES.md says. So did `touch -a`, which NOTES.md doesn't list.

### Tried, and found right
- Emulated links with jitter, with confirmations in batches, that speed up, that pause for 45 s or all pause together, and a rescuer that's lost. Also a dead link that reconnects each second, five that crawl, and 31 that stall at once. Each file was exact and stayed within the buffer, and the credits added up.
- A link that confirms every 58 s, one that always has half a line pending for over 2 minutes, and silent ones, which got `error timed out` at 60 s.
- The summary on a link that's a minute behind, and `error replaced` and `error file changed` on a busy link.
- Checks of a 200 GiB file that are closed or half closed, with and without an unread line. All stopped.
- 3,200 links at once, which took 86 MB and didn't hold up another caller, and 12,000 downloads that were abandoned after a reconnect. They left no file open, and memory didn't keep growing.
- Moving or removing the served folder, and putting a folder or a symbolic link in a moved file's place.
- CRLF, a NUL or control characters in a path, very long paths, odd numbers and digests, a 1-byte buffer, and a file that looks like the protocol's lines.
