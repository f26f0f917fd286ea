#!/usr/bin/env python3
"""Prunes lists whose patterns overlap. The time should still only grow with patterns × paths."""
import os
import resource
import subprocess

# Each case has about ten million pairs of a pattern and a path, which take a second or so. The
# limit is on processor time, so that a busy machine doesn't matter.
MAX_SECONDS = 15


def limit_time():
    resource.setrlimit(resource.RLIMIT_CPU, (MAX_SECONDS, MAX_SECONDS))


def check(case, patterns, paths, protected, summary, pinned=()):
    for name, lines in [("list", patterns), ("listing", paths), ("protected", [protected])]:
        with open(name, "w") as file:
            file.write("\n".join(lines))

    command = [os.environ["PROGRAM"], "list", "listing", "protected"]
    command += [f"--keep={line}" for line in pinned]
    run = subprocess.run(command, stdout=subprocess.PIPE, text=True, preexec_fn=limit_time)
    assert run.returncode >= 0, f"{case}: killed after {MAX_SECONDS} s"
    assert run.stdout.partition("\n")[0].endswith(summary), (case, run.stdout[:200])


# A nightly job has added the same line for two years.
modules = [f"/home/ann/node_modules/package{n // 100}/{n}.js" for n in range(14_000)] + ["/etc"]
check("one line, repeated", ["node_modules"] * 730, modules, "/etc", ": 0 set aside, 729 dropped.")

# Thousands of patterns exclude a path, by its folder, its own name or both, and are dropped or set
# aside. Each file also has a line to itself, so no two files have the same patterns.
caches = [f"/srv/cache/{n}.tmp" for n in range(400)]
logs = [f"/var/{n}.log" for n in range(400)]
paths = caches + logs + ["/etc"]
# Copies of a line are only matched once, so each is also tried with 12,000 different spellings.
for spelling in ["cache", "*.tmp", "*cache*", "cach[eN]", "*.tm[pN]", "*cach[eN]*"]:
    patterns = [spelling.replace("N", str(n)) for n in range(12_000)] + caches + logs
    check(f"harmless {spelling}", patterns, paths, "/etc", ": 0 set aside, 12,399 dropped.")
    check(f"dangerous {spelling}", patterns, paths, "/srv", ": 12,400 set aside, 0 dropped.")

# Thousands of pinned lines exclude the same paths, and 400 more have a path each.
spellings = [f"*.tm[p{n}]" for n in range(6_000)]
check("pinned", spellings * 2 + caches + logs, paths, "/etc", ": 0 set aside, 6,400 dropped.", spellings + logs)
others = [f"*.t[m{n}]p" for n in range(6_000)]
check("pinned, no copies", spellings + others + caches + logs, paths, "/etc", " 6,400 dropped.", spellings + logs)
