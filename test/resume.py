#!/usr/bin/env python3
"""Resumes downloads and checks large files on the built server, with run.py's client."""
import asyncio
import hashlib
import os
import random
import re
import shutil
import socket
import subprocess
import textwrap
import time

from run import MB, PORT, Download, fetch, running_server

GIB = 1 << 30
DIGEST_OF_5_GIB_OF_ZEROS = "7f06c62352aebd8125b2a1841e2b9e1ffcbed602f381c3dcb3200200e383d1d5"


def make_zeros(name, size):
    with open(f"files/{name}", "wb") as file:
        file.truncate(size)


def connect(request):
    """Returns the connection as a file, and closing that closes it."""
    with socket.create_connection(("127.0.0.1", PORT), timeout=30) as link:
        link.sendall(f"{request}\n".encode())
        return link.makefile("rb")


def start_endless_check(name="endless"):
    return connect(f"resume dsl 65536 {1024 * GIB} {'0' * 64} {name}")


def answer(link):
    return b"".join(line for line in link if not line.startswith(b"checking "))


def seconds_to_get_hello():
    start = time.monotonic()
    with connect("get dsl 65536 hello.txt") as link:
        assert link.readline().startswith(b"download ")
        assert link.readline() + link.readline() == b"piece 0 6\nhello\n"
    return time.monotonic() - start


def status(server, table, field):
    with open(f"/proc/{server.pid}/{table}") as lines:
        return next(int(line.split()[1]) for line in lines if line.startswith(field))


async def fetch_half_and_stop(server):
    download = Download("survey", MB)
    links = [asyncio.create_task(download.link(name, name == "dsl", rate=8 * MB)) for name in ["dsl", "lte", "sat"]]
    while download.gap < download.size // 2:
        assert not any(link.done() for link in links)
        await asyncio.sleep(0.01)
    server.terminate()
    await asyncio.gather(*links, return_exceptions=True)
    assert server.wait(10) == 0
    return download.id.result(), download.gap


async def finish_without_the_first_link(held):
    download, barrier = Download("survey", MB, held), asyncio.Barrier(3)
    first = asyncio.create_task(download.link("dsl", True, drop_after=1, barrier=barrier))
    lte, sat = await asyncio.gather(*(download.link(name, False, barrier=barrier) for name in ["lte", "sat"]))
    first.cancel()
    assert lte == sat and sorted(lte) == ["dsl", "lte", "sat"], (lte, sat)
    assert download.gap == 40_000_000 == held + sum(counts[0] for counts in lte.values())


def a_download_is_resumed_after_a_restart(server):
    old_id, held = asyncio.run(asyncio.wait_for(fetch_half_and_stop(server), 55))
    assert held < 40_000_000
    shutil.copy("files/survey", "files/draft")
    os.replace("files/draft", "files/survey")
    with running_server():
        assert connect(f"join lte {old_id}").read() == b"error no such download\n"
        asyncio.run(asyncio.wait_for(finish_without_the_first_link(held), 55))


def a_large_file_is_checked_in_little_memory(server):
    size = 5 * GIB
    make_zeros("zeros", size)
    seconds_to_get_hello()
    peak_kib = status(server, "status", "VmHWM")
    times, counts = [time.monotonic()], []
    link = connect(f"resume dsl 65536 {size} {DIGEST_OF_5_GIB_OF_ZEROS} zeros")
    while (words := link.readline().split())[0] == b"checking":
        times.append(time.monotonic())
        counts.append(int(words[1]))
        assert seconds_to_get_hello() < 1
    assert counts and counts == sorted(counts) and counts[-1] <= size, counts
    assert times[1] - times[0] >= 1 and 1 <= (times[-1] - times[0]) / len(counts) < 2, times
    assert (words[0], int(words[2])) == (b"download", size), words
    assert link.read() == f"held {size}\nlink dsl useful 0 duplicate 0 unconfirmed 0\ndone\n".encode()
    assert status(server, "status", "VmHWM") - peak_kib < 8 * 1024


def an_edit_ends_a_check(_server):
    make_zeros("edited", 1024 * GIB)
    link = start_endless_check("edited")
    assert link.readline().startswith(b"checking ")
    with open("files/edited", "r+b") as file:
        file.write(b"x")
    assert answer(link) == b"error file changed\n"


def many_checks_leave_room_for_others_and_stop_when_closed(server):
    links = [start_endless_check() for _ in range(200)]
    assert all(link.readline().startswith(b"checking ") for link in links)
    assert seconds_to_get_hello() < 1
    asyncio.run(asyncio.wait_for(fetch("small", 1 << 16, dsl={}, lte={}), 30))
    for link in links:
        link.close()
    time.sleep(4)
    bytes_read = status(server, "io", "rchar")
    time.sleep(1)
    assert status(server, "io", "rchar") - bytes_read < 64 << 10


def a_shutdown_ends_checks_at_once(server):
    reported = start_endless_check()
    assert reported.readline().startswith(b"checking ")
    new = start_endless_check()
    time.sleep(0.2)
    start = time.monotonic()
    server.terminate()
    assert answer(reported) == answer(new) == b"error shutting down\n"
    assert time.monotonic() - start < 1
    assert server.wait(10) == 0


def confirm_to_the_end(link, lines):
    """Returns the pieces' bytes, in the order that they came, and the other lines."""
    contents, ending = b"", b""
    for line in lines:
        if line.startswith(b"piece "):
            _, offset, size = line.split()
            contents += lines.read(int(size))
            link.sendall(b"got " + offset + b"\n")
        else:
            ending += line
    return contents, ending


def tidy_during_download(commands, before=":"):
    """Runs `commands` after the first piece of sub/f. Returns its contents, the bytes received and the ending."""
    contents = random.Random(1).randbytes(10_000)
    subprocess.run(f"rm -rf sub old f g; mkdir sub; touch sub/f; {before}", shell=True, cwd="files", check=True)
    with open("files/sub/f", "wb") as file:
        file.write(contents)
    time.sleep(0.05)  # A disk's clock only ticks every few milliseconds.
    with socket.create_connection(("127.0.0.1", PORT), timeout=30) as link, link.makefile("rb") as lines:
        link.sendall(b"get a 1024 sub/f\n")
        assert lines.readline().startswith(b"download ") and lines.readline() == b"piece 0 1024\n"
        first = lines.read(1024)
        subprocess.run(commands, shell=True, cwd="files", check=True)
        link.sendall(b"got 0\n")
        rest, ending = confirm_to_the_end(link, lines)
    return contents, first + rest, ending


def one_move_or_removal_lets_a_download_finish(_server):
    singles = ["mv sub/f f", "mv sub/f sub/g", "mv sub old", "echo new >f; mv f sub/f", "rm sub/f", "cksum sub/f >f"]
    cases = [(commands, before) for commands in singles for before in [":", "ln sub/f g"]]
    for commands, before in cases + [("rm -r sub", ":")]:
        contents, received, ending = tidy_during_download(commands, before)
        assert received == contents, (commands, before)
        assert ending == b"link a useful 10000 duplicate 0 unconfirmed 0\ndone\n", (commands, before)


def more_tidying_ends_a_download_and_a_resume_finishes_it(_server):
    for commands, before, path in [
        ("mv sub/f f; rmdir sub", ":", "f"),
        ("mv sub/f sub/g; mv sub old", ":", "old/g"),
        ("touch -a sub/f", ":", "sub/f"),
        ("rm -r sub", "ln sub/f g", "g"),
    ]:
        contents, held, ending = tidy_during_download(commands, before)
        assert (held, ending) == (contents[:1024], b"error file changed\n"), commands
        with socket.create_connection(("127.0.0.1", PORT), timeout=30) as link, link.makefile("rb") as lines:
            link.sendall(f"resume a 1024 1024 {hashlib.sha256(held).hexdigest()} {path}\n".encode())
            assert lines.readline().startswith(b"download ") and lines.peek().startswith(b"piece 1024 1024\n")
            rest, ending = confirm_to_the_end(link, lines)
        assert held + rest == contents, commands
        assert ending == b"held 1024\nlink a useful 8976 duplicate 0 unconfirmed 0\ndone\n", commands


def the_readme_runs_as_shown(_server):
    with open(os.path.join(os.path.dirname(__file__), "../README.md")) as readme:
        section = readme.read().split("## Resuming and checking")[1].split("\n## ")[0]
    function, *examples = map(textwrap.dedent, re.findall(r"(?m)(?:^    .*\n)+", section))
    assert len(examples) == 4
    os.mkdir("tmp")
    for commands, shown in zip(examples[::2], examples[1::2]):
        script = function.replace("/9000", f"/{PORT}") + commands
        printed = subprocess.check_output(["bash", "-c", script], text=True, timeout=30)
        assert re.sub("[0-9a-f]{32}", "ID", printed) == re.sub("[0-9a-f]{32}", "ID", shown), printed
        with open("tmp/hello.copy") as copy:
            assert copy.read() == "hello\n"


def main():
    os.mkdir("files")
    noise = random.Random(1).randbytes(40_000_000)
    for name, contents in [("hello.txt", b"hello\n"), ("small", noise[:200_001]), ("survey", noise)]:
        with open(f"files/{name}", "wb") as file:
            file.write(contents)
    make_zeros("endless", 1024 * GIB)
    for check in [
        a_download_is_resumed_after_a_restart,
        a_large_file_is_checked_in_little_memory,
        an_edit_ends_a_check,
        many_checks_leave_room_for_others_and_stop_when_closed,
        a_shutdown_ends_checks_at_once,
        one_move_or_removal_lets_a_download_finish,
        more_tidying_ends_a_download_and_a_resume_finishes_it,
        the_readme_runs_as_shown,
    ]:
        start = time.monotonic()
        with running_server() as server:
            check(server)
        print(f"{check.__name__}: {time.monotonic() - start:.1f} s")


if __name__ == "__main__":
    main()
