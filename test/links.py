#!/usr/bin/env python3
"""Downloads over several links, and under load, on the built server."""
import asyncio
import os
import selectors
import socket
import time

from clients import Link, fetch, seconds_to_get_hello
from harness import MB, make_file, make_zeros, noise, run_checks


async def unequal_links(_server):
    summary = await fetch("medium", MB // 4, dsl={"rate": 2 * MB}, lte={"rate": MB}, sat={"rate": MB // 4})
    assert summary["dsl"][0] > summary["lte"][0] > summary["sat"][0] > 0, summary
    return summary


async def one_drops_and_one_stalls(_server):
    summary = await fetch(
        "medium",
        MB // 4,
        dsl={"rate": 4 * MB, "drop_after": 20},
        lte={"rate": 4 * MB, "stall_after": 40},
        sat={"rate": 4 * MB},
    )
    assert summary["dsl"][2] > 0 and summary["lte"][2] > 0, summary
    return summary


async def large_file_with_the_most_links(_server):
    # Nothing is confirmed until all have joined, so that the first links can't finish without the rest.
    barrier = asyncio.Barrier(32)
    summary = await fetch("large", (1 << 63) - 1, **{f"link{n}": {"barrier": barrier} for n in range(32)})
    assert len(summary) == 32, summary


async def many_downloads_at_once(_server):
    await asyncio.gather(*(fetch("small", 1 << 16, dsl={}) for _ in range(200)))


def confirm_by_count(link, progress, scratch):
    """Confirms the large file's pieces without looking at them, to outrun the server."""
    progress["unread"] += link.recv_into(scratch, len(scratch), socket.MSG_TRUNC)
    lines = ""
    while progress["unread"] >= (size := len(f"piece {progress['offset']} 16384\n") + 16384):
        lines += f"got {progress['offset']}\n"
        progress["unread"] -= size
        progress["offset"] += 16384
    link.sendall(lines.encode())


def new_callers_are_answered_while_others_download_flat_out(_server):
    greeting = f"download {'0' * 32} {os.path.getsize('files/large')}\n"
    links, answered, scratch = [], set(), bytearray(MB)
    deadline = time.monotonic() + 8
    with selectors.DefaultSelector() as selector:
        while len(answered) < 100:
            assert time.monotonic() < deadline, f"only {len(answered)} of 100 were answered"
            if len(links) < 100:
                links.append(Link(f"get dsl {16 * MB} large"))
                selector.register(links[-1].socket, selectors.EVENT_READ, {"unread": -len(greeting), "offset": 0})
            for key, _ in selector.select(0.01):
                if key.fileobj not in answered:
                    assert key.fileobj.recv(9, socket.MSG_PEEK) == b"download "
                    answered.add(key.fileobj)
                confirm_by_count(key.fileobj, key.data, scratch)
    for link in links:
        link.close()
    seconds_to_get_hello()


make_file("small", noise(200_001))
make_file("medium", noise(8 * MB + 1))
make_zeros("large", 1024 * MB, end=b"end")
run_checks(
    unequal_links,
    one_drops_and_one_stalls,
    large_file_with_the_most_links,
    many_downloads_at_once,
    new_callers_are_answered_while_others_download_flat_out,
)
