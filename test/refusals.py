#!/usr/bin/env python3
"""Has the built server refuse a line on a busy link."""
import time

from clients import Link
from harness import MB, make_zeros, run_checks


def confirm_zeros(link, count=None):
    """Returns how many pieces came, each of which has to be whole."""
    pieces = link.confirm(count)
    assert all(contents == bytes(16 << 10) for _, contents in pieces)
    return len(pieces)


def busy_link():
    """Returns a link that has stopped reading while many pieces are on their way, and its download's id."""
    link = Link(f"get a {16 * MB} zeros")
    download_id = link.greeting()
    assert confirm_zeros(link, 1000) == 1000
    time.sleep(0.2)
    return link, download_id


def a_busy_link_is_told_why_it_was_refused(_server):
    for lines, replies in [
        ("buffer 8192", ["error bad buffer"]),
        ("buffer 65536\nbuffer 2k", ["buffer 65536", "error bad buffer"]),
        ("got 1", ["error bad confirmation"]),
        ("got " + "0" * 64 * MB, ["error bad request"]),
    ]:
        link, _ = busy_link()
        link.send(lines)
        time.sleep(0.2)
        confirm_zeros(link)
        assert link.last_lines() == replies


def another_link_finishes_before_a_refused_one_is_read(_server):
    a, download_id = busy_link()
    b = Link(f"join b {download_id}")
    b.greeting()
    a.send("buffer 8192")
    confirm_zeros(b)
    *summary, last = b.last_lines()
    assert [line.split()[1:4] for line in summary] == [["a", "useful", "16384000"], ["b", "useful", "50724864"]]
    confirm_zeros(a)
    assert last == "done" and a.last_lines() == ["error bad buffer"]


make_zeros("zeros", 64 * MB)
run_checks(
    a_busy_link_is_told_why_it_was_refused,
    another_link_finishes_before_a_refused_one_is_read,
)
