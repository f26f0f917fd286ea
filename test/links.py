#!/usr/bin/env python3
"""Makes listings with the find command that README.md gives, of a tree that has links."""
import os
import pathlib
import re
import subprocess

from harness import README, prune, write_lines

[FIND] = re.findall(r"^    \$ find (?:/\S+ )+(.*)$", README.read_text(encoding="utf-8"), re.MULTILINE)
top = os.path.abspath("machine")


def make_listing():
    subprocess.run(["sh", "-c", f'find "$0" {FIND}', top], stderr=subprocess.DEVNULL)
    return pathlib.Path("listing").read_text().split("\0")[:-1]


def run_protecting(path):
    write_lines("list", ["*.db"])
    write_lines("protected", [path])
    return prune("-0", text=True)


def is_reported_empty(path):
    run = run_protecting(path)
    return run.returncode == 1 and f"listed with nothing inside (check the listing):\n  {path}\n" in run.stdout


os.makedirs(f"{top}/home")
os.makedirs(f"{top}/data/ann")
open(f"{top}/data/ann/books.db", "w").close()
os.symlink(f"{top}/data/ann", f"{top}/home/ann")
make_listing()
assert is_reported_empty(f"{top}/home/ann")

# README.md says to protect the folder that the link leads to.
assert f"catches {top}/data/ann/books.db\n" in run_protecting(f"{top}/data/ann").stdout

# However a protected name leads to a folder, it never passes unchecked. Whatever else a link leads
# to, it's listed as a file, and nothing is listed through it.
os.mkdir(f"{top}/empty")
os.mkfifo(f"{top}/pipe")
targets = [f"{top}/data/ann", "../data/ann/", "ann", "../home/ann/..", ".", "..", "../empty", "/"]
targets += ["../data/ann/books.db", "../data/ann/books.db/x", "../pipe", "/dev/null", "missing", "loop"]
os.symlink("loop", f"{top}/home/loop")
for number, target in enumerate(targets):
    os.symlink(target, f"{top}/home/link {number}\t*")
    os.symlink(f"link {number}\t*", f"{top}/home/chain{number}")

paths = [top] + [f"{folder}/{name}" for folder, folders, files in os.walk(top) for name in folders + files]
expected = {path + "/" if os.path.isdir(path) else path for path in paths}
listing = make_listing()
assert sorted(listing) == sorted(expected), sorted(expected ^ set(listing))[:1]
for number in range(len(targets)):
    link = f"{top}/home/chain{number}"
    assert is_reported_empty(link) == os.path.isdir(link), link
