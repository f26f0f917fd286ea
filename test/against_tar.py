#!/usr/bin/env python3
"""Makes real backups with GNU tar, by the old list and the proposed one, and compares them."""
import os
import random
import shutil
import subprocess
import sys

if not shutil.which("tar") or b"GNU tar" not in subprocess.check_output(["tar", "--version"]):
    with open(os.environ["SKIP_FILE"], "w") as reason:
        reason.write("GNU tar isn't installed")
    sys.exit(0)

FOLDERS = ["home", "cache", ".cache", "café", "my docs"]
FILES = ["core", "x.o", "y.log", ".z.swp", "#draft#", "é.o", "s*r"]
# A final slash is left out, since tar doesn't take it to mean a folder.
PIECES = FOLDERS + FILES + ["*", "*.o", "*.log", "caf?", "?.o", "[xé].*", ".*.swp", "#*#", r"s\*r", "none"]


def write_lines(name, lines):
    with open(name, "w", encoding="utf-8") as file:
        file.writelines(line + "\n" for line in lines)


def backup(top, patterns):
    """Returns the paths that tar saves."""
    write_lines("for-tar", patterns)
    command = ["tar", "-cvPf", "/dev/null", "--quoting-style=literal", "-X", "for-tar", top]
    names = subprocess.check_output(command, env={**os.environ, "LC_ALL": "C.UTF-8"})
    return {name.rstrip("/") for name in names.decode().splitlines()}


def make_tree(rng, top):
    for _ in range(40):
        folder = os.path.join(top, *rng.choices(FOLDERS, k=rng.randint(0, 3)))
        os.makedirs(folder, exist_ok=True)
        open(os.path.join(folder, rng.choice(FILES)), "w").close()


def check(seed):
    rng = random.Random(seed)
    top = os.path.abspath(f"machine{seed}")
    make_tree(rng, top)
    listing = sorted(backup(top, []))
    named = rng.sample(listing[1:], 2)
    protected = {path for path in listing for name in named if (path + "/").startswith(name + "/")}
    old = [
        rng.choice(["", "", top + "/"]) + "/".join(rng.choices(PIECES, k=rng.randint(1, 2)))
        for _ in range(15)
    ]

    write_lines("old", old)
    write_lines("listing", listing)
    write_lines("protected", named)
    command = [os.environ["PROGRAM"], "old", "listing", "protected", "-o", "new"]
    run = subprocess.run(command, stdout=subprocess.PIPE, encoding="utf-8")
    with open("new", encoding="utf-8") as file:
        saved = backup(top, file.read().splitlines())

    harmless = [pattern for pattern in old if protected <= backup(top, [pattern])]
    changes = run.stdout.partition("\nNow saved")[2].splitlines()[1:]
    assert run.returncode == (0 if harmless == old else 1), seed
    assert protected <= saved, seed
    assert saved == backup(top, harmless), seed
    assert {line.split("  ")[1] for line in changes} == saved ^ backup(top, old), seed

    # The proposed list is safe, and can't be pruned again.
    again = subprocess.run([command[0], "new", "listing", "protected"], stdout=subprocess.PIPE)
    assert again.returncode == 0 and b": 0 set aside, 0 dropped." in again.stdout, seed


for seed in range(60):
    check(seed)
