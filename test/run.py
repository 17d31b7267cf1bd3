#!/usr/bin/env python3
"""Runs the built server over real sockets, against a client that shares no code with it."""
import asyncio
import contextlib
import hashlib
import os
import random
import selectors
import shutil
import socket
import subprocess
import time

PORT = int(os.environ["PORT"])
MB = 1 << 20


class Download:
    """Checks each piece against the file and the buffer as it arrives."""

    def __init__(self, name, buffer, held=None):
        self.name, self.buffer, self.held = name, buffer, held
        self.file = open(f"files/{name}", "rb")
        self.size = os.path.getsize(f"files/{name}")
        self.id = asyncio.Future()
        self.gap, self.early, self.answers = held or 0, {}, 0

    def first_line(self, link):
        if self.held is None:
            return f"get {link} {self.buffer} {self.name}"
        digest = hashlib.sha256(self.file.read(self.held)).hexdigest()
        return f"resume {link} {self.buffer} {self.held} {digest} {self.name}"

    def next_buffer(self, count):
        """The buffer that a link asks for before it confirms its piece number `count`, if any."""
        return None

    def receive(self, offset, contents):
        assert contents == os.pread(self.file.fileno(), len(contents), offset)
        assert offset >= (self.held or 0)
        assert offset + len(contents) <= self.gap + self.buffer
        if offset >= self.gap:
            self.early[offset] = len(contents)
        while self.gap in self.early:
            self.gap += self.early.pop(self.gap)

    async def link(self, name, is_first, rate=None, stall_after=None, drop_after=None, barrier=None):
        """Returns each link's (useful, duplicate, unconfirmed), or waits until it's canceled."""
        request = self.first_line(name) if is_first else f"join {name} {await self.id}"
        reader, writer = await asyncio.open_connection("127.0.0.1", PORT)
        writer.write(f"{request}\n".encode())
        summary, count, held, asked = {}, 0, None, []
        try:
            while True:
                match (await reader.readline()).decode().split():
                    case ["download", download_id, size]:
                        assert int(size) == self.size
                        if is_first:
                            self.id.set_result(download_id)
                        if barrier:
                            await barrier.wait()
                    case ["piece", offset, size]:
                        if count == drop_after:
                            writer.transport.abort()
                        if count in (stall_after, drop_after):
                            await asyncio.Future()
                        if rate:
                            await asyncio.sleep(int(size) / rate)
                        self.receive(int(offset), await reader.readexactly(int(size)))
                        if buffer := self.next_buffer(count):
                            asked.append(buffer)
                            writer.write(f"buffer {buffer}\n".encode())
                        writer.write(f"got {offset}\n".encode())
                        count += 1
                    case ["buffer", buffer] if asked and int(buffer) == asked[0]:
                        asked.pop(0)
                        self.answers += 1
                    case ["link", link, "useful", useful, "duplicate", duplicate, "unconfirmed", rest]:
                        summary[link] = (int(useful), int(duplicate), int(rest))
                    case ["checking", _] if self.held and not self.id.done():
                        pass
                    case ["held", size] if not summary:
                        held = int(size)
                    case ["done"]:
                        assert held == self.held
                        return summary
                    case other:
                        raise AssertionError(f"{name} was sent {other}")
        finally:
            writer.close()


async def fetch(name, buffer, **links):
    download = Download(name, buffer)
    tasks = [
        asyncio.create_task(download.link(link, index == 0, **behavior))
        for index, (link, behavior) in enumerate(links.items())
    ]
    finished, pending = await asyncio.wait(tasks, return_when=asyncio.FIRST_COMPLETED)
    for task in pending:
        task.cancel()
    summary, *others = [task.result() for task in finished]
    assert all(other == summary for other in others)
    assert download.gap == download.size == sum(counts[0] for counts in summary.values())
    return summary


async def unequal_links():
    summary = await fetch("medium", MB // 4, dsl={"rate": 2 * MB}, lte={"rate": MB}, sat={"rate": MB // 4})
    assert summary["dsl"][0] > summary["lte"][0] > summary["sat"][0] > 0, summary
    return summary


async def one_drops_and_one_stalls():
    summary = await fetch(
        "medium",
        MB // 4,
        dsl={"rate": 4 * MB, "drop_after": 20},
        lte={"rate": 4 * MB, "stall_after": 40},
        sat={"rate": 4 * MB},
    )
    assert summary["dsl"][2] > 0 and summary["lte"][2] > 0, summary
    return summary


async def large_file_with_the_most_links():
    # Nothing is confirmed until all have joined, so that the first links can't finish without the rest.
    barrier = asyncio.Barrier(32)
    summary = await fetch("large", (1 << 63) - 1, **{f"link{n}": {"barrier": barrier} for n in range(32)})
    assert len(summary) == 32, summary


async def many_downloads_at_once():
    await asyncio.gather(*(fetch("small", 1 << 16, dsl={}) for _ in range(200)))


def confirm_by_count(link, progress, scratch):
    """Confirms the large file's pieces without looking at them, to outrun the server."""
    progress["unread"] += link.recv_into(scratch, len(scratch), socket.MSG_TRUNC)
    lines = ""
    while progress["unread"] >= (size := len(f"piece {progress['offset']} 16384\n") + 16384):
        lines += f"got {progress['offset']}\n"
        progress["unread"] -= size
        progress["offset"] += 16384
    link.sendall(lines.encode())


async def new_callers_are_answered_while_others_download_flat_out():
    greeting = f"download {'0' * 32} {os.path.getsize('files/large')}\n"
    links, answered, scratch = [], set(), bytearray(MB)
    deadline = time.monotonic() + 8
    with selectors.DefaultSelector() as selector:
        while len(answered) < 100:
            assert time.monotonic() < deadline, f"only {len(answered)} of 100 were answered"
            if len(links) < 100:
                links.append(socket.create_connection(("127.0.0.1", PORT)))
                links[-1].sendall(f"get dsl {16 * MB} large\n".encode())
                selector.register(links[-1], selectors.EVENT_READ, {"unread": -len(greeting), "offset": 0})
            for key, _ in selector.select(0.01):
                if key.fileobj not in answered:
                    assert key.fileobj.recv(9, socket.MSG_PEEK) == b"download "
                    answered.add(key.fileobj)
                confirm_by_count(key.fileobj, key.data, scratch)
    for link in links:
        link.close()


async def symbolic_links_are_refused():
    for path in ["to_secret", "to_parent/secret"]:
        reader, writer = await asyncio.open_connection("127.0.0.1", PORT)
        writer.write(f"get dsl 100 {path}\n".encode())
        assert await reader.read() == b"error no such file\n"
        writer.close()


async def change_during_download(change):
    """Calls `change` after the first of two pieces. Returns what a new link and the old one get."""
    with open("files/changing", "wb") as file:
        file.write(b"old1old2")
    await asyncio.sleep(0.05)  # A disk's clock only ticks every few milliseconds.
    reader, writer = await asyncio.open_connection("127.0.0.1", PORT)
    writer.write(b"get dsl 4 changing\n")
    download_id = (await reader.readuntil(b"old1")).split()[1]
    change("files/changing")

    late_reader, late_writer = await asyncio.open_connection("127.0.0.1", PORT)
    late_writer.write(b"join lte " + download_id + b"\n")
    to_late_link = await late_reader.readline()
    late_writer.close()

    writer.write(b"got 0\n")
    to_open_link = await reader.readline()
    if to_open_link.startswith(b"piece"):
        writer.write(b"got 4\n")
    to_open_link += await reader.read()
    writer.close()
    return to_late_link, to_open_link


def edit_and_put_time_back(path):
    before = os.stat(path)
    with open(path, "r+b") as file:
        file.write(b"new1new2")
    os.utime(path, ns=(before.st_atime_ns, before.st_mtime_ns))


def rename_over(path):
    """The new file has the old one's size and modification time."""
    shutil.copy2(path, "files/draft")
    edit_and_put_time_back("files/draft")
    os.replace("files/draft", path)


def move_aside_and_replace(path):
    os.rename(path, "files/backup")
    shutil.copy2("files/backup", path)
    edit_and_put_time_back(path)


async def a_hidden_edit_is_noticed():
    replies = await change_during_download(edit_and_put_time_back)
    assert replies == (b"error file changed\n", b"error file changed\n"), replies


async def a_replaced_file_is_finished():
    rest = b"piece 4 4\nold2link dsl useful 8 duplicate 0 unconfirmed 0\ndone\n"
    for change in [rename_over, move_aside_and_replace]:
        replies = await change_during_download(change)
        assert replies == (b"error file changed\n", rest), replies


def make_files():
    os.mkdir("files")
    for name, size in [("files/small", 200_001), ("files/medium", 8 * MB + 1), ("secret", 10)]:
        with open(name, "wb") as file:
            file.write(random.Random(size).randbytes(size))
    with open("files/large", "wb") as file:
        file.seek(1024 * MB)
        file.write(b"end")
    os.symlink("../secret", "files/to_secret")
    os.symlink("..", "files/to_parent")


@contextlib.contextmanager
def running_server():
    command = [os.environ["PROGRAM"], "--listen", f"127.0.0.1:{PORT}", "--folder", "files"]
    server = subprocess.Popen(command, stdout=subprocess.PIPE)
    try:
        assert server.stdout.readline().startswith(b"listening on ")
        yield server
        server.terminate()
        assert server.wait(10) == 0
    finally:
        server.kill()


def main():
    make_files()
    with running_server():
        for check in [
            unequal_links,
            one_drops_and_one_stalls,
            large_file_with_the_most_links,
            many_downloads_at_once,
            new_callers_are_answered_while_others_download_flat_out,
            symbolic_links_are_refused,
            a_replaced_file_is_finished,
            a_hidden_edit_is_noticed,
        ]:
            start = time.monotonic()
            # This is less than the minute after which a stalled link is closed, so it takes a rescue.
            result = asyncio.run(asyncio.wait_for(check(), 55))
            print(f"{check.__name__}: {time.monotonic() - start:.1f} s", result or "")


if __name__ == "__main__":
    main()
