# Notes

## Open questions
None.

## Rules that must always hold
1. I'm never sent more ahead of a gap than my buffer holds. Once the server has heard a change, it starts on no piece that the new buffer has no room for.
2. If I lose a link, or one stalls, I still get the whole file as long as another survives.
3. Each byte of the file is either held or credited to exactly one of my links, and duplicates are counted separately.
4. Each range goes to the link that's expected to deliver it soonest, and is only duplicated when its link holds up the rest.
5. The pieces that I'm sent all come from one version of the file that I asked for.
6. Nobody can read a file outside the served folder, or join my download without its id.
7. A resume only goes ahead if what I hold is the start of the very version that I'm then sent.
8. I'm never sent a byte that I said I hold.
9. Changing my buffer affects nobody else's download.
10. A link that slows down delays my download little more than if it had stopped.
11. Changing my buffer, however often, makes my download little slower than keeping the smallest of those buffers.
12. If a line of mine is refused and I read on in time, I get whole pieces, every answer that I'm owed, and then the error.

## Other rules
The *gap* is the first piece that's still missing.

**Downloads**
- A download is forgotten with its last link. It has at most 32 link names. A finished one can't be joined, so a small file's later links may get `no such download`.
- A piece is a 32nd of the buffer that the download began with, from 1 to 16 KiB, and never more than that buffer. Only the file's last may be shorter. As many may be out as fit in the current buffer, counting the one at the gap.
- A piece counts as sent, and so as unconfirmed, once its connection starts on it, even if it's then cut short or can't be read. It arrives when the server hears its confirmation, so that also decides which of two copies gets the credit.
- A shutdown ends checks and downloads at once.

**Choosing links**
- The one exception to rule 4 is that a link that's new, or has been sent nothing for 10 s, gets the least urgent piece, so that it can be measured. A busy link empties once every 10 s, from its next confirmation on, to have its round trip measured again.
- A link that carries the gap is rescued when it holds up the rest and a rescue is worthwhile. All its pieces are then offered to the others, and it's given no more until it confirms one.
  - It holds up the rest when nothing else can be sent, or it has slowed and another link has room for all the pieces that are waiting.
  - A rescue is worthwhile if the gap should take over twice as long as on another link plus 200 ms, or is 5 s late while another link is idle, or if the link has slowed and its last piece should come over 200 ms after another link's next one.
  - It has slowed if, at its last confirmation, its next piece had been out for over four round trips plus 200 ms, going by its round trip when it was given that piece.

**Changing the buffer**
- New room is scheduled at once, by rule 4. So a link takes no more while it has all that its measured speed allows, or has begun to empty so that it can be measured. Under a smaller buffer, pieces that were only planned wait until there's room.
- A `buffer` line is one whose first word is `buffer`. An N over 63 bits is malformed, and an answer leaves out any leading zeros.
- A link that's owed 1,024 answers isn't read until it takes some, so its confirmations wait too.

**How a link ends**
- A link that has a piece to confirm, and confirms nothing for 60 s, is closed, however many `buffer` lines it sends.
- A link that closes its sending side drops out of its download at once, like one whose line is refused. Whatever follows a refused line is ignored.
- However a link ends, the pieces on their way and its answers come before the summary or an error. The server waits at least 4 minutes for those while the link confirms one each minute, and a link that needs longer may be reset. One that times out, or meets a shutdown, while a write is waiting for it is reset.

**Files**
- Symbolic links, folders and files that the server may not read all get `no such file`. Names that start with a dot are served, and so is a file that's open for writing. A name that isn't UTF-8 gets `bad request`.
- If the file is edited, each link ends with `file changed` at its next piece. A change of its permissions, owner, times or hard links counts as an edit. After a move or a removal that README.md allows, open links get the version that they opened, and no more can join. A check and the download after it count as one, so an edit ends either, and a move in each is a second move. Rules 5 and 7 miss the edits that README.md lists.

**Checks**
- A check has no time limit, and its time counts neither as the link's silence nor toward its measured speed. Its memory doesn't grow with HAVE, and other callers are served meanwhile. It stops within 5 s of the client closing its connection.
- HAVE has no upper limit. One that's past the file's end gets `file differs` at once, however many digits it has.
