#!/usr/bin/env python3
"""Prunes 500 patterns against a large listing, where the right answer is known by construction.

The listing has 200,000 files, or as many as the first argument says.
"""
import sys

from harness import now_saved, prune, read_lines, write_inputs

file_count = int(sys.argv[1]) if len(sys.argv) > 1 else 200_000
KINDS = ["cache", "documents", "mail", "projects"]


def path_of(n):
    return f"/home/user{n % 100}/{KINDS[n // 100 % 4]}/folder{n // 4000}/report-{n}.v{n // 400 % 100}"


needed = [f"/home/user{user}/cache" for user in range(100)]
redundant = [f"user{user}/cache/folder*/report-*" for user in range(100)]
redundant += [f"*/cache/*.v{version}" for version in range(100)]
unmatched = [f"old-thing-{n}" for n in range(199)]
paths = [path_of(n) for n in range(file_count)]

write_inputs(needed + redundant + ["mail"] + unmatched, paths, ["/home/user7/mail"])
run = prune("-o", "new")
assert run.returncode == 1
assert run.stdout.startswith(b"The proposed list has 299 of 500 patterns: 1 set aside, 200 dropped.")
assert read_lines("new") == needed + unmatched
assert now_saved(run.stdout) == [path for path in paths if "/mail/" in path]
