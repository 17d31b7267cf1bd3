#!/usr/bin/env python3
"""Edits, moves and links to the files that the built server sends, on a real disk."""
import hashlib
import os
import shutil
import subprocess
import time

from clients import Link
from harness import make_file, noise, run_checks


def symbolic_links_are_refused(_server):
    with open("secret", "wb") as file:
        file.write(b"hidden")
    os.symlink("../secret", "files/to_secret")
    os.symlink("..", "files/to_parent")
    for path in ["to_secret", "to_parent/secret"]:
        assert Link(f"get dsl 100 {path}").last_lines() == ["error no such file"]


def change_during_download(change):
    """Calls `change` after the first of two pieces. Returns a new link's lines, and the old one's pieces and lines."""
    make_file("changing", b"old1old2")
    time.sleep(0.05)  # A disk's clock only ticks every few milliseconds.
    link = Link("get dsl 4 changing")
    download_id = link.greeting()
    assert link.piece() == (0, b"old1")
    change("files/changing")
    to_late_link = Link(f"join lte {download_id}").last_lines()
    link.send("got 0")
    return to_late_link, link.confirm(), link.last_lines()


def edit_and_put_time_back(path):
    before = os.stat(path)
    with open(path, "r+b") as file:
        file.write(b"new1new2")
    os.utime(path, ns=(before.st_atime_ns, before.st_mtime_ns))


def rename_over(path):
    """The new file has the old one's size and modification time."""
    shutil.copy2(path, "files/draft")
    edit_and_put_time_back("files/draft")
    os.replace("files/draft", path)


def move_aside_and_replace(path):
    os.rename(path, "files/backup")
    shutil.copy2("files/backup", path)
    edit_and_put_time_back(path)


def a_hidden_edit_is_noticed(_server):
    replies = change_during_download(edit_and_put_time_back)
    assert replies == (["error file changed"], [], ["error file changed"]), replies


def a_replaced_file_is_finished(_server):
    summary = ["link dsl useful 8 duplicate 0 unconfirmed 0", "done"]
    for change in [rename_over, move_aside_and_replace]:
        replies = change_during_download(change)
        assert replies == (["error file changed"], [(4, b"old2")], summary), replies


def contents_of(pieces):
    return b"".join(contents for _, contents in pieces)


def tidy_during_download(commands, before):
    """Runs `commands` after the first piece of sub/f. Returns its contents, the bytes received and the last lines."""
    contents = noise(10_000)
    subprocess.run(f"rm -rf sub old f g; mkdir sub; touch sub/f; {before}", shell=True, cwd="files", check=True)
    make_file("sub/f", contents)
    time.sleep(0.05)  # A disk's clock only ticks every few milliseconds.
    link = Link("get a 1024 sub/f")
    link.greeting()
    first = link.piece()
    assert first == (0, contents[:1024])
    subprocess.run(commands, shell=True, cwd="files", check=True)
    link.send("got 0")
    return contents, contents_of([first] + link.confirm()), link.last_lines()


def one_move_or_removal_lets_a_download_finish(_server):
    singles = ["mv sub/f f", "mv sub/f sub/g", "mv sub old", "echo new >f; mv f sub/f", "rm sub/f", "cksum sub/f >f"]
    cases = [(commands, before) for commands in singles for before in [":", "ln sub/f g"]]
    for commands, before in cases + [("rm -r sub", ":")]:
        contents, received, ending = tidy_during_download(commands, before)
        assert received == contents, (commands, before)
        assert ending == ["link a useful 10000 duplicate 0 unconfirmed 0", "done"], (commands, before)


def more_tidying_ends_a_download_and_a_resume_finishes_it(_server):
    for commands, before, path in [
        ("mv sub/f f; rmdir sub", ":", "f"),
        ("mv sub/f sub/g; mv sub old", ":", "old/g"),
        ("touch -a sub/f", ":", "sub/f"),
        ("rm -r sub", "ln sub/f g", "g"),
    ]:
        contents, held, ending = tidy_during_download(commands, before)
        assert (held, ending) == (contents[:1024], ["error file changed"]), commands
        link = Link(f"resume a 1024 1024 {hashlib.sha256(held).hexdigest()} {path}")
        link.greeting()
        pieces = link.confirm()
        assert pieces[0] == (1024, contents[1024:2048]) and held + contents_of(pieces) == contents, commands
        assert link.last_lines() == ["held 1024", "link a useful 8976 duplicate 0 unconfirmed 0", "done"], commands


run_checks(
    symbolic_links_are_refused,
    a_hidden_edit_is_noticed,
    a_replaced_file_is_finished,
    one_move_or_removal_lets_a_download_finish,
    more_tidying_ends_a_download_and_a_resume_finishes_it,
)
