#!/usr/bin/env python3
"""Makes listings with the find command that README.md gives, of a tree that has links."""
import os
import pathlib
import re
import subprocess

README = pathlib.Path(__file__).parent.parent / "README.md"
[FIND] = re.findall(r"^    find /srv (.*)$", README.read_text(), re.MULTILINE)
top = os.path.abspath("machine")


def make_listing():
    subprocess.run(["sh", "-c", f'find "$0" {FIND}', top], stderr=subprocess.DEVNULL)
    return pathlib.Path("listing").read_text().split("\0")[:-1]


def prune(protected):
    pathlib.Path("list").write_text("*.db\n")
    pathlib.Path("protected").write_text(protected + "\n")
    command = [os.environ["PROGRAM"], "list", "listing", "protected", "-0"]
    return subprocess.run(command, stdout=subprocess.PIPE, text=True)


def is_reported_empty(path):
    run = prune(path)
    return run.returncode == 1 and f"listed with nothing inside (check the listing):\n  {path}\n" in run.stdout


os.makedirs(f"{top}/home")
os.makedirs(f"{top}/data/ann")
open(f"{top}/data/ann/books.db", "w").close()
os.symlink(f"{top}/data/ann", f"{top}/home/ann")
make_listing()
assert is_reported_empty(f"{top}/home/ann")

# README.md says to protect the folder that the link leads to.
assert f"catches {top}/data/ann/books.db\n" in prune(f"{top}/data/ann").stdout
