#!/usr/bin/env python3
"""Changes the buffer of downloads on the built server."""
import asyncio
import itertools
import random

from clients import Download, Link, fetch, seconds_to_get_hello
from harness import MB, finish, make_file, make_zeros, noise, run_checks, status

PIECE = 16 << 10
LARGEST = (1 << 63) - 1
MEDIUM = noise(8 * MB + 1)


class ChangingDownload(Download):
    """Each link asks for the next of `buffers` after every tenth piece."""

    def __init__(self, name, buffer, buffers):
        super().__init__(name, buffer)
        self.buffers = itertools.cycle(buffers)

    def next_buffer(self, count):
        if count % 10:
            return None
        buffer = next(self.buffers)
        self.buffer = max(self.buffer, buffer)  # Other links may have pieces from before any change.
        return buffer


async def the_most_links_swing_between_the_smallest_and_largest_buffers(_server):
    download, barrier = ChangingDownload("large", MB, [PIECE, LARGEST, MB]), asyncio.Barrier(32)
    summaries = await asyncio.gather(*(download.link(f"link{n}", n == 0, barrier=barrier) for n in range(32)))
    assert all(summary == summaries[0] for summary in summaries)
    assert download.gap == download.size == sum(counts[0] for counts in summaries[0].values())
    assert download.answers > download.size // PIECE // 20


def no_piece_after_an_answer_is_beyond_its_buffer(_server):
    rng, link = random.Random(1), Link(f"get dsl {MB} medium")
    asked, buffer, received, confirmed, unconfirmed = [], MB, 0, 0, []
    link.greeting()
    while (words := link.line().split())[0] != "link":
        if words[0] == "buffer":
            buffer = asked.pop(0)
            assert int(words[1]) == buffer
            link.send("\n".join(f"got {offset}" for offset in unconfirmed))
            confirmed, unconfirmed = confirmed + PIECE * len(unconfirmed), []
        else:
            offset, length = int(words[1]), int(words[2])
            assert length == min(PIECE, len(MEDIUM) - offset) and offset + length <= confirmed + buffer
            assert offset == received and link.input.read(length) == MEDIUM[offset : offset + length]
            received += length
            unconfirmed.append(offset)
            if not asked:
                asked.append(rng.choice([PIECE, 3 * PIECE + 1, MB]))
                link.send(f"buffer {asked[0]}")
    assert int(words[3]) == len(MEDIUM) and link.last_lines() == ["done"]


def a_flood_that_is_never_read_leaves_others_alone(server):
    seconds_to_get_hello()
    peak_kib = status(server, "status", "VmHWM")
    link = Link(f"get dsl {MB} large", timeout=2)
    try:
        for _ in range(1000):
            link.send("\n".join([f"buffer {PIECE}"] * 10_000))
        raise AssertionError("the server never stopped reading")
    except TimeoutError:
        pass
    assert status(server, "status", "VmHWM") - peak_kib < 4 * 1024
    assert seconds_to_get_hello() < 1
    finish(fetch("medium", 1 << 16, dsl={}, lte={}), 30)
    server.terminate()
    assert server.wait(1) == 0


make_file("medium", MEDIUM)
make_zeros("large", 512 * MB + 1)
run_checks(
    the_most_links_swing_between_the_smallest_and_largest_buffers,
    no_piece_after_an_answer_is_beyond_its_buffer,
    a_flood_that_is_never_read_leaves_others_alone,
)
