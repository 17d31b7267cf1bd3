"""The checks' two clients, which share no code with the server."""
import asyncio
import hashlib
import os
import socket
import time

from harness import PORT


class Link:
    """One blocking link, so that a check decides what's sent and when it's read."""

    def __init__(self, request, timeout=30):
        self.socket = socket.create_connection(("127.0.0.1", PORT), timeout)
        self.input = self.socket.makefile("rb")
        self.send(request)

    def close(self):
        self.input.close()
        self.socket.close()

    def send(self, lines):
        self.socket.sendall(f"{lines}\n".encode())

    def line(self):
        """Returns the next line without its LF, or None after a clean close."""
        line = self.input.readline().decode()
        assert not line or line.endswith("\n"), line
        return line[:-1] if line else None

    def greeting(self):
        """Returns the download's id."""
        word, download_id, _ = self.line().split()
        assert word == "download"
        return download_id

    def piece(self):
        """Returns the next piece's offset and contents, and doesn't confirm it."""
        word, offset, size = self.line().split()
        assert word == "piece"
        return int(offset), self.input.read(int(size))

    def last_lines(self):
        return list(iter(self.line, None))

    def confirm(self, count=None):
        """Confirms so many pieces, or all that come before another line. Returns them."""
        pieces = []
        while len(pieces) != count and self.input.peek().startswith(b"p"):
            pieces.append(self.piece())
            self.send(f"got {pieces[-1][0]}")
        return pieces


def seconds_to_get_hello():
    start = time.monotonic()
    link = Link("get dsl 65536 hello.txt")
    link.greeting()
    assert link.piece() == (0, b"hello\n")
    link.close()
    return time.monotonic() - start


class Download:
    """A download over several links, which checks each piece against the file and the buffer."""

    def __init__(self, name, buffer, held=None):
        self.name, self.buffer, self.held = name, buffer, held
        self.file = open(f"files/{name}", "rb")
        self.size = os.path.getsize(f"files/{name}")
        self.id = asyncio.Future()
        self.gap, self.early, self.answers = held or 0, {}, 0

    def first_line(self, link):
        if self.held is None:
            return f"get {link} {self.buffer} {self.name}"
        digest = hashlib.sha256(self.file.read(self.held)).hexdigest()
        return f"resume {link} {self.buffer} {self.held} {digest} {self.name}"

    def next_buffer(self, count):
        """The buffer that a link asks for before it confirms its piece number `count`, if any."""
        return None

    def receive(self, offset, contents):
        assert contents == os.pread(self.file.fileno(), len(contents), offset)
        assert offset >= (self.held or 0)
        assert offset + len(contents) <= self.gap + self.buffer
        if offset >= self.gap:
            self.early[offset] = len(contents)
        while self.gap in self.early:
            self.gap += self.early.pop(self.gap)

    async def link(self, name, is_first, rate=None, stall_after=None, drop_after=None, barrier=None):
        """Returns each link's (useful, duplicate, unconfirmed), or waits until it's canceled."""
        request = self.first_line(name) if is_first else f"join {name} {await self.id}"
        reader, writer = await asyncio.open_connection("127.0.0.1", PORT)
        writer.write(f"{request}\n".encode())
        summary, count, held, asked = {}, 0, None, []
        try:
            while True:
                match (await reader.readline()).decode().split():
                    case ["download", download_id, size]:
                        assert int(size) == self.size
                        if is_first:
                            self.id.set_result(download_id)
                        if barrier:
                            await barrier.wait()
                    case ["piece", offset, size]:
                        if count == drop_after:
                            writer.transport.abort()
                        if count in (stall_after, drop_after):
                            await asyncio.Future()
                        if rate:
                            await asyncio.sleep(int(size) / rate)
                        self.receive(int(offset), await reader.readexactly(int(size)))
                        if buffer := self.next_buffer(count):
                            asked.append(buffer)
                            writer.write(f"buffer {buffer}\n".encode())
                        writer.write(f"got {offset}\n".encode())
                        count += 1
                    case ["buffer", buffer] if asked and int(buffer) == asked[0]:
                        asked.pop(0)
                        self.answers += 1
                    case ["link", link, "useful", useful, "duplicate", duplicate, "unconfirmed", rest]:
                        summary[link] = (int(useful), int(duplicate), int(rest))
                    case ["checking", _] if self.held and not self.id.done():
                        pass
                    case ["held", size] if not summary:
                        held = int(size)
                    case ["done"]:
                        assert held == self.held
                        return summary
                    case other:
                        raise AssertionError(f"{name} was sent {other}")
        finally:
            writer.close()


async def fetch(name, buffer, **links):
    download = Download(name, buffer)
    tasks = [
        asyncio.create_task(download.link(link, index == 0, **behavior))
        for index, (link, behavior) in enumerate(links.items())
    ]
    finished, pending = await asyncio.wait(tasks, return_when=asyncio.FIRST_COMPLETED)
    for task in pending:
        task.cancel()
    summary, *others = [task.result() for task in finished]
    assert all(other == summary for other in others)
    assert download.gap == download.size == sum(counts[0] for counts in summary.values())
    return summary
