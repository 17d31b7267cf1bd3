# Notes

## Open questions
None.

## Rules that must always hold
1. I'm never sent more ahead of a gap than my buffer holds. Once the server has heard a change, it starts on no piece that the new buffer has no room for.
2. If I lose a link, or one stalls, I still get the whole file as long as another survives.
3. Each byte of the file is either held or credited to exactly one of my links, and duplicates are counted separately.
4. Each range goes to the link that's expected to deliver it soonest, and is only duplicated when its link holds up the rest.
5. The pieces that I'm sent all come from one version of the file that I asked for.
6. Nobody can read a file outside the served folder, or join my download without its id.
7. A resume only goes ahead if what I hold is the start of the very version that I'm then sent.
8. I'm never sent a byte that I said I hold.
9. Changing my buffer affects nobody else's download.
10. A link that slows down delays my download little more than if it had stopped.
11. Changing my buffer, however often, makes my download little slower than keeping the smallest of those buffers.
12. If a line of mine is refused and I read on in time, I get whole pieces, every answer that I'm owed, and then the error.

## Other rules
- There's no sign-in or encryption. Anyone who can reach the port may fetch or check any file in the served folder.
- A download is forgotten with its last link. Resuming is the way back, and starts a new download that affects no other.
- One rename doesn't end a download, and a file that's open for writing is served. So rules 5 and 7 miss the edits that README.md lists.
- The piece at the gap counts against the buffer too. A piece is a 32nd of the buffer that the download began with, from 1 to 16 KiB, and never more than that buffer. Pieces are cut from the first byte that the client doesn't hold. The window is as many pieces as fit in the current buffer, up to 1,024 (16 MiB at most).
- A new buffer has to hold the first piece that's still missing. That's a full piece, unless only the file's last is left. Pieces aren't cut again to fit a smaller one.
- After a change to a smaller buffer, pieces that were already sent still have to be confirmed, and are credited as usual. Those that were only planned wait until there's room.
- New room is scheduled at once, by rule 4, so a link that already has all that its measured speed allows takes no more until it confirms. Nor does one that has begun to empty so that it can be measured, until it's empty.
- A `buffer` line is one whose first word is `buffer`. If it's malformed, too long or has an N over 63 bits, it gets `bad buffer`. Its answer leaves out any leading zeros.
- Each change that's accepted is answered on its own connection, before the summary or an error. A link that's owed 1,024 answers isn't read until it takes some, so its confirmations wait too.
- Arrival is measured by when the server hears the confirmation, so that also decides which of two copies gets the credit.
- The one exception to rule 4: a link that's new, or has been sent nothing for 10 s, gets the least urgent piece, so that it can be measured. A busy link empties once every 10 s, from its next confirmation on, to have its round trip measured again.
- A link holds up the rest when it carries the gap and nothing else can be sent. It's rescued if its piece should take over twice as long as on another link plus 200 ms, or is 5 s late while another link is idle. All its pieces are then offered to the others, and it's given no more until it confirms one.
- A link has slowed if, at its last confirmation, its next piece had been out for over four round trips plus 200 ms, going by its round trip when it was given that piece. If it carries the gap, it also holds up the rest when another link has room for all the pieces that are waiting. And it's also rescued when its last piece should come over 200 ms after another link's next one.
- A link that has a piece to confirm, and confirms nothing for 60 s, is closed, however many `buffer` lines it sends.
- The summary, or an error, follows the pieces that are already on their way down a link. The server waits at least 4 minutes for those while the link confirms one each minute, and a link that needs longer may be reset.
- A link whose line is refused, or that closes its sending side, drops out of its download at once, and whatever else it sends is ignored. It still gets the pieces on their way and its answers, within the same 4 minutes. One that times out, or meets a shutdown, while a write is waiting for it is reset.
- A piece counts as sent, and so as unconfirmed, once its connection starts on it, even if it's then cut short or can't be read.
- A download has at most 32 link names. A finished one can't be joined, so a small file's later links may get `no such download`.
- Symbolic links aren't followed. They, folders and files that the server may not read all get `no such file`. Names that start with a dot are served. A name that isn't UTF-8 gets `bad request`.
- If the file is edited during a download, each link ends with `file changed` at its next piece. A change of its permissions, owner, times or hard links counts as an edit.
- Open links finish if all that happens is that the file is moved once, replaced by a rename or removed, or that a folder above it is moved. They get the version that they opened, and no more can join. Anything more, other than reading it, may end the download with `file changed`, and the client should then resume.
- A change to the file during a check counts as one during a download. The check and the download after it count as one, so a move in each is a second move.
- A check has no time limit, and its time counts neither as the link's silence nor toward its measured speed. Its memory doesn't grow with HAVE, and other callers are served meanwhile.
- A check stops within 5 s of the client closing its connection. As in a download, closing just the sending side counts.
- HAVE has no upper limit. One that's past the file's end gets `file differs` at once, however many digits it has.
- A shutdown ends checks and downloads at once.
