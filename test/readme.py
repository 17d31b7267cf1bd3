#!/usr/bin/env python3
"""Runs README.md's examples on the built server, and compares what they print with what it shows."""
import os
import pathlib
import re
import subprocess
import textwrap

from harness import PORT, run_checks

PROJECT = pathlib.Path(__file__).resolve().parent.parent


def blocks_under(heading):
    section = (PROJECT / "README.md").read_text().split(f"## {heading}\n")[1].split("\n## ")[0]
    return [textwrap.dedent(block) for block in re.findall(r"(?m)(?:^    .*\n)+", section)]


def run_as_shown(commands, shown, varying="[0-9a-f]{32}"):
    """Returns what the commands print, which may only differ from `shown` where `varying` matches."""
    script = commands.replace("9000", str(PORT))
    printed = subprocess.check_output(["bash", "-c", script], text=True, timeout=30)
    assert re.sub(varying, "?", printed) == re.sub(varying, "?", shown), printed
    return printed


def a_file_is_fetched_over_two_links(_server):
    commands, shown = blocks_under("Fetching a file over two links")
    with_an_address = commands.replace("dsl lte", "dsl lte=127.0.0.1")
    assert with_an_address != commands
    for script in [commands, with_an_address]:
        printed = run_as_shown(script, shown, varying=r"\d+")
        shares = [int(count) for count in re.findall(r"useful (\d+)", printed)]
        assert sum(shares) == 20_000_000 and min(shares) > 0, printed


def one_link_is_played_by_hand(_server):
    run_as_shown(*blocks_under("The protocol"))


def a_copy_is_resumed_and_checked(_server):
    function, *examples = blocks_under("Resuming and checking")
    assert len(examples) == 4
    for commands, shown in zip(examples[::2], examples[1::2]):
        run_as_shown(function + commands, shown)
        assert pathlib.Path("tmp/hello.copy").read_text() == "hello\n"


# The examples run from the project's top, and serve tmp/files.
os.mkdir("tmp")
os.symlink("../files", "tmp/files")
os.symlink(PROJECT / "examples", "examples")
run_checks(a_file_is_fetched_over_two_links, one_link_is_played_by_hand, a_copy_is_resumed_and_checked)
