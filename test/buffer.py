#!/usr/bin/env python3
"""Changes the buffer of downloads on the built server, over real sockets."""
import asyncio
import itertools
import os
import random
import socket
import time

from resume import make_zeros, seconds_to_get_hello, status
from run import MB, PORT, Download, fetch, running_server

PIECE = 16 << 10
LARGEST = (1 << 63) - 1


class ChangingDownload(Download):
    """Each link asks for the next of `buffers` after every tenth piece."""

    def __init__(self, name, buffer, buffers):
        super().__init__(name, buffer)
        self.buffers = itertools.cycle(buffers)

    def next_buffer(self, count):
        if count % 10:
            return None
        buffer = next(self.buffers)
        self.buffer = max(self.buffer, buffer)  # Other links may have pieces from before any change.
        return buffer


async def fetch_while_changing(name, buffer, buffers, links):
    download, barrier = ChangingDownload(name, buffer, buffers), asyncio.Barrier(links)
    summaries = await asyncio.gather(*(download.link(f"link{n}", n == 0, barrier=barrier) for n in range(links)))
    assert all(summary == summaries[0] for summary in summaries)
    assert download.gap == download.size == sum(counts[0] for counts in summaries[0].values())
    assert download.answers > download.size // PIECE // 20


def the_most_links_swing_between_the_smallest_and_largest_buffers(_server):
    asyncio.run(asyncio.wait_for(fetch_while_changing("large", MB, [PIECE, LARGEST, MB], 32), 55))


def no_piece_after_an_answer_is_beyond_its_buffer(_server):
    rng, size = random.Random(1), os.path.getsize("files/medium")
    with socket.create_connection(("127.0.0.1", PORT), timeout=30) as link, open("files/medium", "rb") as file:
        link.sendall(f"get dsl {MB} medium\n".encode())
        lines, asked, buffer, confirmed, unconfirmed = link.makefile("rb"), [], MB, 0, []
        assert lines.readline().startswith(b"download ")
        while (words := lines.readline().split())[0] != b"link":
            if words[0] == b"buffer":
                buffer = asked.pop(0)
                assert int(words[1]) == buffer
                reply = "".join(f"got {offset}\n" for offset in unconfirmed)
                confirmed, unconfirmed = confirmed + PIECE * len(unconfirmed), []
            else:
                offset, length = int(words[1]), int(words[2])
                assert length == min(PIECE, size - offset) and offset + length <= confirmed + buffer
                assert offset == file.tell() and lines.read(length) == file.read(length)
                unconfirmed.append(offset)
                if asked:
                    continue
                asked.append(rng.choice([PIECE, 3 * PIECE + 1, MB]))
                reply = f"buffer {asked[0]}\n"
            link.sendall(reply.encode())
        assert int(words[3]) == size and lines.read() == b"done\n"


def a_flood_that_is_never_read_leaves_others_alone(server):
    seconds_to_get_hello()
    peak_kib = status(server, "status", "VmHWM")
    with socket.create_connection(("127.0.0.1", PORT), timeout=2) as link:
        link.sendall(f"get dsl {MB} large\n".encode())
        try:
            for _ in range(1000):
                link.sendall(f"buffer {PIECE}\n".encode() * 10_000)
            raise AssertionError("the server never stopped reading")
        except TimeoutError:
            pass
        assert status(server, "status", "VmHWM") - peak_kib < 4 * 1024
        assert seconds_to_get_hello() < 1
        asyncio.run(asyncio.wait_for(fetch("medium", 1 << 16, dsl={}, lte={}), 30))
        server.terminate()
        assert server.wait(1) == 0


class Link:
    """A blocking link, so that the test decides when it's read."""

    def __init__(self, request):
        self.socket = socket.create_connection(("127.0.0.1", PORT), timeout=30)
        self.input = self.socket.makefile("rb")
        self.send(request)
        self.id = self.input.readline().split()[1].decode()

    def send(self, lines):
        self.socket.sendall(f"{lines}\n".encode())

    def read(self, pieces=None):
        """Confirms so many pieces, or all up to a clean close. Returns the lines after them."""
        count, lines = 0, []
        while count != pieces and (line := self.input.readline().decode()):
            if line.startswith("piece "):
                assert not lines and self.input.read(PIECE) == bytes(PIECE)
                self.send(f"got {line.split()[1]}")
                count += 1
            else:
                lines.append(line.removesuffix("\n"))
        return lines


def busy_link():
    link = Link(f"get a {16 * MB} zeros")
    assert link.read(1000) == []
    time.sleep(0.2)
    return link


def a_busy_link_is_told_why_it_was_refused(_server):
    for lines, replies in [
        ("buffer 8192", ["error bad buffer"]),
        ("buffer 65536\nbuffer 2k", ["buffer 65536", "error bad buffer"]),
        ("got 1", ["error bad confirmation"]),
        ("got " + "0" * 64 * MB, ["error bad request"]),
    ]:
        link = busy_link()
        link.send(lines)
        time.sleep(0.2)
        assert link.read() == replies


def another_link_finishes_before_a_refused_one_is_read(_server):
    a = busy_link()
    b = Link(f"join b {a.id}")
    a.send("buffer 8192")
    *summary, last = b.read()
    assert [line.split()[1:4] for line in summary] == [["a", "useful", "16384000"], ["b", "useful", "50724864"]]
    assert last == "done" and a.read() == ["error bad buffer"]


def main():
    os.mkdir("files")
    for name, contents in [("hello.txt", b"hello\n"), ("medium", random.Random(1).randbytes(8 * MB + 1))]:
        with open(f"files/{name}", "wb") as file:
            file.write(contents)
    make_zeros("large", 512 * MB + 1)
    make_zeros("zeros", 64 * MB)
    for check in [
        the_most_links_swing_between_the_smallest_and_largest_buffers,
        no_piece_after_an_answer_is_beyond_its_buffer,
        a_flood_that_is_never_read_leaves_others_alone,
        a_busy_link_is_told_why_it_was_refused,
        another_link_finishes_before_a_refused_one_is_read,
    ]:
        start = time.monotonic()
        with running_server() as server:
            check(server)
        print(f"{check.__name__}: {time.monotonic() - start:.1f} s")


if __name__ == "__main__":
    main()
