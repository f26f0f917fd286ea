#!/usr/bin/env python3
"""Prunes lists whose patterns overlap. The time should still only grow with patterns × paths.

No two lines here are the same. Copies are only matched once, and are the subject of copies.py.
"""
from harness import expect_summary, write_inputs

# Each case has about ten million pairs of a pattern and a path, which take a second or so.
MAX_SECONDS = 15


def check(case, patterns, paths, protected, summary, pinned=()):
    write_inputs(patterns, paths, [protected])
    expect_summary(case, summary, MAX_SECONDS, pinned)


# Thousands of patterns exclude a path, by its folder, its own name or both, and are dropped or set
# aside. Each file also has a line to itself, so no two files have the same patterns.
caches = [f"/srv/cache/{n}.tmp" for n in range(400)]
logs = [f"/var/{n}.log" for n in range(400)]
paths = caches + logs + ["/etc"]
for spelling in ["cach[eN]", "*.tm[pN]", "*cach[eN]*"]:
    patterns = [spelling.replace("N", str(n)) for n in range(12_000)] + caches + logs
    check(f"harmless {spelling}", patterns, paths, "/etc", ": 0 set aside, 12,399 dropped.")
    check(f"dangerous {spelling}", patterns, paths, "/srv", ": 12,400 set aside, 0 dropped.")

# Thousands of pinned lines exclude the same paths, and 400 more have a path each.
spellings = [f"*.tm[p{n}]" for n in range(6_000)]
others = [f"*.t[m{n}]p" for n in range(6_000)]
check("pinned", spellings + others + caches + logs, paths, "/etc", " 6,400 dropped.", spellings + logs)
