#!/usr/bin/env python3
"""Resumes downloads and checks large files on the built server."""
import asyncio
import os
import shutil
import time

from clients import Download, Link, fetch, seconds_to_get_hello
from harness import GIB, MB, finish, make_file, make_zeros, noise, run_checks, running_server, status

DIGEST_OF_5_GIB_OF_ZEROS = "7f06c62352aebd8125b2a1841e2b9e1ffcbed602f381c3dcb3200200e383d1d5"


def start_endless_check(name="endless"):
    return Link(f"resume dsl 65536 {1024 * GIB} {'0' * 64} {name}")


def answer(link):
    return [line for line in link.last_lines() if not line.startswith("checking ")]


async def fetch_half_and_stop(server):
    download = Download("survey", MB)
    links = [asyncio.create_task(download.link(name, name == "dsl", rate=8 * MB)) for name in ["dsl", "lte", "sat"]]
    while download.gap < download.size // 2:
        assert not any(link.done() for link in links)
        await asyncio.sleep(0.01)
    server.terminate()
    await asyncio.gather(*links, return_exceptions=True)
    assert server.wait(10) == 0
    return download.id.result(), download.gap


async def finish_without_the_first_link(held):
    download, barrier = Download("survey", MB, held), asyncio.Barrier(3)
    first = asyncio.create_task(download.link("dsl", True, drop_after=1, barrier=barrier))
    lte, sat = await asyncio.gather(*(download.link(name, False, barrier=barrier) for name in ["lte", "sat"]))
    first.cancel()
    assert lte == sat and sorted(lte) == ["dsl", "lte", "sat"], (lte, sat)
    assert download.gap == 40_000_000 == held + sum(counts[0] for counts in lte.values())


def a_download_is_resumed_after_a_restart(server):
    old_id, held = finish(fetch_half_and_stop(server))
    assert held < 40_000_000
    shutil.copy("files/survey", "files/draft")
    os.replace("files/draft", "files/survey")
    with running_server():
        assert Link(f"join lte {old_id}").last_lines() == ["error no such download"]
        finish(finish_without_the_first_link(held))


def a_large_file_is_checked_in_little_memory(server):
    size = 5 * GIB
    make_zeros("zeros", size)
    seconds_to_get_hello()
    peak_kib = status(server, "status", "VmHWM")
    times, counts = [time.monotonic()], []
    link = Link(f"resume dsl 65536 {size} {DIGEST_OF_5_GIB_OF_ZEROS} zeros")
    while (words := link.line().split())[0] == "checking":
        times.append(time.monotonic())
        counts.append(int(words[1]))
        assert seconds_to_get_hello() < 1
    assert counts and counts == sorted(counts) and counts[-1] <= size, counts
    assert times[1] - times[0] >= 1 and 1 <= (times[-1] - times[0]) / len(counts) < 2, times
    assert (words[0], int(words[2])) == ("download", size), words
    assert link.last_lines() == [f"held {size}", "link dsl useful 0 duplicate 0 unconfirmed 0", "done"]
    assert status(server, "status", "VmHWM") - peak_kib < 8 * 1024


def an_edit_ends_a_check(_server):
    make_zeros("edited", 1024 * GIB)
    link = start_endless_check("edited")
    assert link.line().startswith("checking ")
    with open("files/edited", "r+b") as file:
        file.write(b"x")
    assert answer(link) == ["error file changed"]


def many_checks_leave_room_for_others_and_stop_when_closed(server):
    links = [start_endless_check() for _ in range(200)]
    assert all(link.line().startswith("checking ") for link in links)
    assert seconds_to_get_hello() < 1
    finish(fetch("small", 1 << 16, dsl={}, lte={}), 30)
    for link in links:
        link.close()
    time.sleep(4)
    bytes_read = status(server, "io", "rchar")
    time.sleep(1)
    assert status(server, "io", "rchar") - bytes_read < 64 << 10


def a_shutdown_ends_checks_at_once(server):
    reported = start_endless_check()
    assert reported.line().startswith("checking ")
    new = start_endless_check()
    time.sleep(0.2)
    start = time.monotonic()
    server.terminate()
    assert answer(reported) == answer(new) == ["error shutting down"]
    assert time.monotonic() - start < 1
    assert server.wait(10) == 0


make_file("small", noise(200_001))
make_file("survey", noise(40_000_000))
make_zeros("endless", 1024 * GIB)
run_checks(
    a_download_is_resumed_after_a_restart,
    a_large_file_is_checked_in_little_memory,
    an_edit_ends_a_check,
    many_checks_leave_room_for_others_and_stop_when_closed,
    a_shutdown_ends_checks_at_once,
)
