#!/usr/bin/env python3
"""Narrows three of 500 patterns to 20,000 branches, which should cost little extra time.

The listing has 200,000 files, or as many as the first argument says.
"""
import os
import subprocess
import sys
import time

file_count = int(sys.argv[1]) if len(sys.argv) > 1 else 200_000
BRANCHES = 20_000
JUNK = ["o", "log", "tmp"]
KINDS = JUNK + ["c", "h", "txt", "md", "py", "rs", "go"]

unmatched = [f"old-thing-{n}" for n in range(497)]
mail = [f"/home/ann/mail/odd.{kind}" for kind in JUNK]
paths = [f"/home/user{n % BRANCHES}/src/{n}.{KINDS[n // BRANCHES % 10]}" for n in range(file_count)]
patterns = [f"*.{kind}" for kind in JUNK] + unmatched
for name, lines in [("list", patterns), ("listing", mail + paths), ("protected", ["/home/ann/mail"])]:
    with open(name, "w") as file:
        file.write("\n".join(lines))


def timed_run(*options):
    command = [os.environ["PROGRAM"], "list", "listing", "protected", "-o", "new", *options]
    start = time.monotonic()
    run = subprocess.run(command, stdout=subprocess.PIPE, text=True)
    assert run.returncode == 1
    return time.monotonic() - start, run.stdout


seconds_before, _ = timed_run()
seconds, report = timed_run("--narrow")
picks = [f"/home/user{user}/*.{kind}" for kind in JUNK for user in range(BRANCHES)]
with open("new") as file:
    assert file.read().splitlines() == picks + unmatched
assert report.splitlines()[2] == "It also has 60,000 new lines."
assert [line.split()[2] for line in report.splitlines() if "replaced by" in line] == picks
assert [line.split()[0] for line in report.partition("\nNow saved")[2].splitlines()[1:]] == mail

# Trying every offer on every path would take 60 times as long as a plain run. One of those is timed
# on each side, and the limit is loose, so that a machine that gets busy doesn't matter.
seconds_after, _ = timed_run()
assert seconds < 4 * max(seconds_before, seconds_after), (seconds_before, seconds, seconds_after)
