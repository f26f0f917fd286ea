#!/usr/bin/env python3
"""Checks that more copies of a line cost about as little as lines that match nothing."""
import math
import os
import subprocess

from harness import command, expect_summary, time_limit, write_inputs, write_lines


def measure(patterns, options, max_seconds):
    """Returns processor time, which a busy machine doesn't change, and MB. Neither counts fnmatch."""
    write_lines("list", patterns)
    with open("report", "w") as report:
        run = subprocess.Popen(command(*options), stdout=report, preexec_fn=time_limit(max_seconds))
    _, status, usage = os.wait4(run.pid, 0)
    assert os.waitstatus_to_exitcode(status) in (0, 1), f"{patterns[-1]!r}: no report in {max_seconds} s"
    return usage.ru_utime + usage.ru_stime, usage.ru_maxrss // 1024


def check(lines, copies, options=()):
    """Adds the copies to the lines, and leaves their report in its file."""
    seconds, memory = measure(lines + [f"*.bak{n}" for n in range(len(copies))], options, 300)

    # The limit only stops a run that's far too slow. It's loose, as fnmatch's process is under it too.
    cost = measure(lines + copies, options, math.ceil(10 * seconds) + 5)
    assert cost[0] < 2 * seconds + 1 and cost[1] < 1.5 * memory, (copies[0], cost, (seconds, memory))


def report_on(lines, copies, options=()):
    check(lines, copies, options)
    with open("report") as report:
        return report.read()


def list_files(count, path_of):
    write_lines("listing", (path_of(n) if n < count else "/etc/passwd" for n in range(count + 1)))


write_lines("protected", ["/etc/passwd"])

# A job has added one line 730 times.
list_files(400_000, lambda n: f"/var/cache/p{n % 200}/{n}.tmp")
assert report_on(["*.tmp"], ["*.tmp"] * 729) == (
    "The proposed list has 1 of 730 patterns: 0 set aside, 729 dropped.\n"
    "It changes the fate of 0 of 400,001 listed paths.\n"
    "\nDropped, because kept patterns exclude the same paths:\n"
    + "".join(f"  line {n}: *.tmp  (400,000 paths)\n    covered by line 1: *.tmp\n" for n in range(2, 731))
    + "\nKept:\n  line 1: *.tmp  (400,000 paths)\n"
)

# It takes 200 pinned lines to cover each of 100 copies.
list_files(1_000_000, lambda n: f"/home/u{n % 200}/.cache/{n}")
caches = [f"/home/u{user}/.cache" for user in range(200)]
labels = [f"line {at + 1}: {line}" for at, line in enumerate(caches)]
covers = "".join(f"    covered by {label}\n" for label in labels)
assert report_on(caches + [".cache"], [".cache"] * 99, [f"--keep={line}" for line in caches]) == (
    "The proposed list has 200 of 300 patterns: 0 set aside, 100 dropped.\n"
    "It changes the fate of 0 of 1,000,001 listed paths.\n"
    "\nDropped, because kept patterns exclude the same paths:\n"
    + "".join(f"  line {n}: .cache  (1,000,000 paths)\n{covers}" for n in range(201, 301))
    + "\nKept:\n"
    + "".join(f"  {label}  (5,000 paths, pinned)\n" for label in labels)
)

# The same goes for a line of any kind, however its copies end, and whatever is between them.
list_files(100_000, lambda n: f"/home/u{n % 200}/.cache/{n}.{'tmp' if n % 3 else 'key'}")
write_lines("protected", ["/home/u0/.cache/0.key", "/home/u1"])
caches = caches[2:]
for lines, line, options in [
    ([], "/home/u[2-9]*.tmp", []),  # kept
    (["/home/u[2-9]*"], "/home/u[2-9]*.tmp", ["--keep=/home/u[2-9]*.tmp"]),  # pinned, and covered
    (caches, "/home/u[2-9]*.tmp", []),  # dropped for many lines
    (caches, "*.key", []),  # set aside
    ([], "/home/u[!1]*.key", ["--narrow"]),  # set aside, and replaced
    (caches, "./*.tmp", []),  # set aside, with no effect
    ([], "./home/u[2-9]*", []),  # kept for review, with no effect
]:
    check(lines + [line], [line + " " * (n % 250) + "\r" * (n % 2) for n in range(1000)], options)
check(caches + ["*/u[2-9]*.tmp", "*/u[2-9]*.key"], ["*/u[2-9]*.tmp", "*/u[2-9]*.key"] * 500)

# "Now saved" names each copy beside each path, so this report is 150 MB. It mustn't be held whole.
list_files(100_000, lambda n: f"/home/u1/{n}.tmp")
write_lines("protected", ["/home/u1"])
check(["*.tmp"], ["*.tmp"] * 299)
cause = f"  (protected, was excluded by lines {', '.join(str(n) for n in range(1, 301))})\n"
with open("report") as report:
    assert "Now saved, because only dangerous patterns excluded them:\n" in report
    for n in range(100_000):
        assert report.readline() == f"  /home/u1/{n}.tmp{cause}"
    assert report.read() == ""

# Lists that are mostly copies get the same time as those in overlap.py, which have none.
MAX_SECONDS = 15
modules = [f"/home/ann/node_modules/package{n // 100}/{n}.js" for n in range(14_000)]
write_inputs(["node_modules"] * 730, modules + ["/etc"], ["/etc"])
expect_summary("one line, repeated", ": 0 set aside, 729 dropped.", MAX_SECONDS)

# Thousands of copies exclude a path, by its folder, its own name or both. Each file has its own line too.
logs = [f"/var/{n}.log" for n in range(400)]
files = [f"/srv/cache/{n}.tmp" for n in range(400)] + logs
for line in ["cache", "*.tmp", "*cache*"]:
    write_inputs([line] * 12_000 + files, files + ["/etc"], ["/etc"])
    expect_summary(f"harmless {line}", ": 0 set aside, 12,399 dropped.", MAX_SECONDS)
    write_lines("protected", ["/srv"])
    expect_summary(f"dangerous {line}", ": 12,400 set aside, 0 dropped.", MAX_SECONDS)

# Thousands of pinned lines exclude the same paths, and each has a copy.
spellings = [f"*.tm[p{n}]" for n in range(6_000)]
write_inputs(spellings * 2 + files, files + ["/etc"], ["/etc"])
expect_summary("pinned", ": 0 set aside, 6,400 dropped.", MAX_SECONDS, pinned=spellings + logs)
