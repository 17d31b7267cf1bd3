#!/usr/bin/env python3
"""A whole client, which fetches one file over several links and prints the summary.

Usage: fetch.py HOST:PORT PATH COPY LINK...
Each LINK is a name, such as dsl, or a name and the local address to connect from, as in dsl=192.168.1.2.
"""
import asyncio
import sys

BUFFER = 4 << 20


async def run_link(server, link, path, download_id, copy, is_first):
    """Stores and confirms each piece that this link brings. Returns the summary, or None if the link is lost."""
    host, _, port = server.rpartition(":")
    name, _, address = link.partition("=")
    request = f"get {name} {BUFFER} {path}" if is_first else f"join {name} {await download_id}"
    summary = ""
    try:
        reader, writer = await asyncio.open_connection(host, port, local_addr=(address, 0) if address else None)
        writer.write(f"{request}\n".encode())
        while True:
            line = (await reader.readuntil(b"\n")).decode()
            match line.split():
                case ["download", given_id, _] if is_first:
                    download_id.set_result(given_id)
                case ["piece", offset, length]:
                    contents = await reader.readexactly(int(length))
                    copy.seek(int(offset))
                    copy.write(contents)
                    writer.write(f"got {offset}\n".encode())
                case ["link", *_]:
                    summary += line
                case ["done"]:
                    return summary
                case ["error", *_]:
                    raise ConnectionError(line.strip())
    except (OSError, asyncio.IncompleteReadError) as failure:
        print(f"{name}: {failure}", file=sys.stderr)
        return None


async def fetch(server, path, copy_path, *links):
    download_id = asyncio.Future()
    with open(copy_path, "wb") as copy:
        tasks = [run_link(server, link, path, download_id, copy, n == 0) for n, link in enumerate(links)]

        # Every link gets the same summary, so there's no need to wait for a slow or stalled one.
        for ending in asyncio.as_completed(tasks):
            if summary := await ending:
                return summary
            if not download_id.done():
                break
    sys.exit("the download didn't finish")


if len(sys.argv) < 5:
    sys.exit(__doc__)
print(asyncio.run(fetch(*sys.argv[1:])), end="")
