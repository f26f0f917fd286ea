#!/usr/bin/env python3
"""Narrows three of 500 patterns to 20,000 branches, which should cost little extra time.

The listing has 200,000 files, or as many as the first argument says.
"""
import sys
import time

from harness import now_saved, picks_in, prune, read_lines, write_inputs

file_count = int(sys.argv[1]) if len(sys.argv) > 1 else 200_000
BRANCHES = 20_000
JUNK = ["o", "log", "tmp"]
KINDS = JUNK + ["c", "h", "txt", "md", "py", "rs", "go"]

unmatched = [f"old-thing-{n}" for n in range(497)]
mail = [f"/home/ann/mail/odd.{kind}" for kind in JUNK]
paths = [f"/home/user{n % BRANCHES}/src/{n}.{KINDS[n // BRANCHES % 10]}" for n in range(file_count)]
patterns = [f"*.{kind}" for kind in JUNK] + unmatched
write_inputs(patterns, mail + paths, ["/home/ann/mail"])


def timed_run(*options):
    start = time.monotonic()
    run = prune("-o", "new", *options)
    assert run.returncode == 1
    return time.monotonic() - start, run.stdout


seconds_before, _ = timed_run()
seconds, report = timed_run("--narrow")
picks = [f"/home/user{user}/*.{kind}" for kind in JUNK for user in range(BRANCHES)]
assert read_lines("new") == picks + unmatched
assert report.splitlines()[2] == b"It also has 60,000 new lines."
assert [line for _, line, _ in picks_in(report)] == picks
assert now_saved(report) == mail

# Trying every offer on every path would take 60 times as long as a plain run. One of those is timed
# on each side, and the limit is loose, so that a machine that gets busy doesn't matter.
seconds_after, _ = timed_run()
assert seconds < 4 * max(seconds_before, seconds_after), (seconds_before, seconds, seconds_after)
