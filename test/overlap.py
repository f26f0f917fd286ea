#!/usr/bin/env python3
"""Prunes lists whose patterns overlap. The time should still only grow with patterns × paths."""
from harness import expect_summary, write_inputs

# Each case has about ten million pairs of a pattern and a path, which take a second or so.
MAX_SECONDS = 15


def check(case, patterns, paths, protected, summary, pinned=()):
    write_inputs(patterns, paths, [protected])
    expect_summary(case, summary, MAX_SECONDS, pinned)


# A nightly job has added the same line for two years.
modules = [f"/home/ann/node_modules/package{n // 100}/{n}.js" for n in range(14_000)] + ["/etc"]
check("one line, repeated", ["node_modules"] * 730, modules, "/etc", ": 0 set aside, 729 dropped.")

# Thousands of patterns exclude a path, by its folder, its own name or both, and are dropped or set
# aside. Each file also has a line to itself, so no two files have the same patterns.
caches = [f"/srv/cache/{n}.tmp" for n in range(400)]
logs = [f"/var/{n}.log" for n in range(400)]
paths = caches + logs + ["/etc"]
# Copies of a line are only matched once, so each is also tried with 12,000 different spellings.
for spelling in ["cache", "*.tmp", "*cache*", "cach[eN]", "*.tm[pN]", "*cach[eN]*"]:
    patterns = [spelling.replace("N", str(n)) for n in range(12_000)] + caches + logs
    check(f"harmless {spelling}", patterns, paths, "/etc", ": 0 set aside, 12,399 dropped.")
    check(f"dangerous {spelling}", patterns, paths, "/srv", ": 12,400 set aside, 0 dropped.")

# Thousands of pinned lines exclude the same paths, and 400 more have a path each.
spellings = [f"*.tm[p{n}]" for n in range(6_000)]
check("pinned", spellings * 2 + caches + logs, paths, "/etc", ": 0 set aside, 6,400 dropped.", spellings + logs)
others = [f"*.t[m{n}]p" for n in range(6_000)]
check("pinned, no copies", spellings + others + caches + logs, paths, "/etc", " 6,400 dropped.", spellings + logs)
