#!/usr/bin/env python3
"""Types README.md's "Running it" into a shell, and checks that it prints what's shown there."""
import contextlib
import os
import re
import signal
import subprocess
import sys

sys.dont_write_bytecode = True
from harness import PROJECT

section = (PROJECT / "README.md").read_text().split("\n## Running it\n")[1].split("\n## ")[0]
build, *blocks = re.findall(r"```(sh|text)\n(.*?)```", section.replace("7400", os.environ["PORT"]), re.DOTALL)
assert build == ("sh", "stet build\n") and blocks[-1][0] == "text"

# This folder stands for the project's top, after that build.
os.mkdir("tmp")
os.symlink(os.environ["PROGRAM"], "tmp/main")
os.symlink(PROJECT / "examples", "examples")
os.environ["PYTHONDONTWRITEBYTECODE"] = "1"

# A relay in the background keeps the output open, so a line that's missing would be waited for for good.
signal.signal(signal.SIGALRM, lambda *_: sys.exit("the example didn't finish"))
signal.alarm(60)

pipe = subprocess.PIPE
with subprocess.Popen(["sh", "-e"], stdin=pipe, stdout=pipe, text=True, start_new_session=True) as shell:
    try:
        for kind, text in blocks:
            if kind == "sh":
                print(text, file=shell.stdin, flush=True)
            else:
                printed = "".join(shell.stdout.readline() for _ in text.splitlines())
                assert printed == text, printed
        rest, _ = shell.communicate()
        assert (rest, shell.returncode) == ("", 0), (rest, shell.returncode)
    finally:
        with contextlib.suppress(ProcessLookupError):
            os.killpg(shell.pid, signal.SIGTERM)
