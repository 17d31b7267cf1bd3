#!/usr/bin/env python3
"""Runs README.md's examples on the built server."""
import os
import re
import subprocess
import textwrap

from harness import PORT, run_checks


def the_readme_runs_as_shown(_server):
    with open(os.path.join(os.path.dirname(__file__), "../README.md")) as readme:
        section = readme.read().split("## Resuming and checking")[1].split("\n## ")[0]
    function, *examples = map(textwrap.dedent, re.findall(r"(?m)(?:^    .*\n)+", section))
    assert len(examples) == 4
    os.mkdir("tmp")
    for commands, shown in zip(examples[::2], examples[1::2]):
        script = function.replace("/9000", f"/{PORT}") + commands
        printed = subprocess.check_output(["bash", "-c", script], text=True, timeout=30)
        assert re.sub("[0-9a-f]{32}", "ID", printed) == re.sub("[0-9a-f]{32}", "ID", shown), printed
        with open("tmp/hello.copy") as copy:
            assert copy.read() == "hello\n"


run_checks(
    the_readme_runs_as_shown,
)
