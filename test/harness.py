"""Makes the files that the scripts serve, and runs their checks on the built server."""
import asyncio
import contextlib
import inspect
import os
import random
import subprocess
import time

PORT = int(os.environ["PORT"])
MB = 1 << 20
GIB = 1 << 30


def make_file(name, contents):
    os.makedirs("files", exist_ok=True)
    with open(f"files/{name}", "wb") as file:
        file.write(contents)


def noise(size):
    return random.Random(size).randbytes(size)


def make_zeros(name, size, end=b""):
    """The zeros take no room on the disk."""
    make_file(name, b"")
    with open(f"files/{name}", "ab") as file:
        file.truncate(size)
        file.write(end)


@contextlib.contextmanager
def running_server():
    command = [os.environ["PROGRAM"], "--listen", f"127.0.0.1:{PORT}", "--folder", "files"]
    server = subprocess.Popen(command, stdout=subprocess.PIPE)
    try:
        assert server.stdout.readline().startswith(b"listening on ")
        yield server
        server.terminate()
        assert server.wait(10) == 0
    finally:
        server.kill()


def status(server, table, field):
    with open(f"/proc/{server.pid}/{table}") as lines:
        return next(int(line.split()[1]) for line in lines if line.startswith(field))


def finish(work, seconds=55):
    """The limit is less than the minute after which a stalled link is closed, so it takes a rescue."""
    return asyncio.run(asyncio.wait_for(work, seconds))


def run_checks(*checks):
    """Gives each check, which may be async, a server of its own. They can all fetch hello.txt."""
    make_file("hello.txt", b"hello\n")
    for check in checks:
        start = time.monotonic()
        with running_server() as server:
            result = finish(check(server)) if inspect.iscoroutinefunction(check) else check(server)
        print(f"{check.__name__}: {time.monotonic() - start:.1f} s", result or "")
