#!/usr/bin/env python3
"""Makes real backups with GNU tar, by the old list and the proposed one, and compares them."""
import itertools
import os
import random
import re
import subprocess

from harness import BYTES, now_saved, picks_in, prune, read_lines, skip_without_gnu_tar, write_lines

skip_without_gnu_tar()

FOLDERS = ["home", "cache", ".cache", "café", "my docs", "caf\udce9"]
FILES = ["core", "x.o", "y.log", ".z.swp", "#draft#", "é.o", "s*r", "\udce9.o"]
PIECES = FOLDERS + FILES + ["*", "*.o", "*.log", "caf?", "?.o", "[xé].*", ".*.swp", "#*#", r"s\*r", "none"]
PIECES += ["*[é].o", "??.o"]
BYTE_ORDER_MARK = "\ufeff"
MARKED_NAME = BYTE_ORDER_MARK + "marked"
PLAIN_NAMES = ["kept", "other", MARKED_NAME]


def backup(top, patterns):
    """Returns the paths from top down that tar saves, in a backup that starts at /."""
    write_lines("for-tar", patterns)
    command = ["tar", "-cvPf", "/dev/null", "--quoting-style=literal", "-X", "for-tar"]
    command += ["--no-recursion", "/", "--recursion", top]
    output = subprocess.check_output(command, env={**os.environ, "LC_ALL": "C.UTF-8"})
    names = output.decode(**BYTES).split("\n")[:-1]
    return {name.rstrip("/") for name in names[1:]} if names[:1] == ["/"] else set()


def is_dangerous(top, line, protected):
    """Whether tar leaves out a protected path for this line, as it stands or once it's mended."""
    mended = re.sub(r"^\.(/|$)", "/", line.removeprefix(BYTE_ORDER_MARK).rstrip())
    at_risk = protected
    if mended.endswith("/"):
        mended = mended.rstrip("/") or "/"
        at_risk = {path if os.path.isdir(path.encode(**BYTES)) else os.path.dirname(path) for path in protected}
    return not protected <= backup(top, [line]) or (mended != line and not at_risk <= backup(top, [mended]))


def make_files(folder, names):
    """Makes empty files in a new folder, with any folders that they're in. Returns its path."""
    top = os.path.abspath(folder)
    for name in names:
        path = f"{top}/{name}".encode(**BYTES)
        os.makedirs(os.path.dirname(path), exist_ok=True)
        open(path, "w").close()
    return top


def strings(characters, size):
    """Returns every string of up to this many of the characters."""
    return ["".join(each) for each in itertools.product(["", *characters], repeat=size)]


def prune_list(exclusions, listing, *options):
    """Runs the program. A name only keeps a final carriage return with -0, as README.md says."""
    needs_zero = any(path.endswith("\r") for path in listing)
    write_lines("listing", sorted(listing), "\0" if needs_zero else "\n")
    options += ("-0",) if needs_zero else ()
    return prune(*options, inputs=[exclusions, "listing", "protected"])


def check(top, old, named, unannounced=frozenset()):
    """Checks a run without --narrow and one with it. Returns what the second says is now saved."""
    listing = backup(top, [])
    protected = {path for path in listing for name in named if (path + "/").startswith(name + "/")}
    write_lines("old", old)
    write_lines("protected", named)
    run = prune_list("old", listing, "-o", "new")
    saved = backup(top, read_lines("new"))

    harmless = [pattern for pattern in old if not is_dangerous(top, pattern, protected)]
    case = (top, old, named)
    assert run.returncode == (0 if harmless == old else 1), case
    assert protected <= saved, case
    assert saved == backup(top, harmless), case
    assert set(now_saved(run.stdout)) == (saved ^ backup(top, old)) - unannounced, case

    # The proposed list is safe, and can't be pruned again.
    again = prune_list("new", listing)
    assert again.returncode == 0 and b": 0 set aside, 0 dropped." in again.stdout, case

    # With --narrow, the same lines stay, and the report is still true.
    narrowed = prune_list("old", listing, "--narrow", "-o", "narrowed")
    picks = list(picks_in(narrowed.stdout))
    saved = backup(top, read_lines("narrowed"))
    assert narrowed.returncode == run.returncode, case
    assert sorted(read_lines("narrowed")) == sorted(read_lines("new") + [pick[1] for pick in picks]), case
    assert protected <= saved, case
    assert set(now_saved(narrowed.stdout)) == (saved ^ backup(top, old)) - unannounced, case
    for origin, line, count in picks:
        skipped = listing - backup(top, [line])
        assert len(skipped) == count and not skipped & backup(top, [old[origin]]), (case, line)

    # New lines spare what's in a protected folder, even if they were made before it was listed.
    early = prune_list("old", listing - protected, "--narrow")
    assert early.returncode == 1, case
    assert protected <= backup(top, [line for _, line, _ in picks_in(early.stdout)]), case
    return set(now_saved(narrowed.stdout))


ODD_NAMES = ["q" + ending for ending in strings("\\[* ", 2)]


def random_lists():
    """Random lines on random trees, and then the same lines among other spellings of them."""
    for seed in range(60):
        rng = random.Random(seed)
        files = ["/".join(rng.choices(FOLDERS, k=rng.randint(0, 3)) + [rng.choice(FILES)]) for _ in range(40)]
        top = make_files(f"machine{seed}", files)
        named = rng.sample(sorted(backup(top, []))[1:], 2)
        old = [
            rng.choice(["", "", top + "/"]) + "/".join(rng.choices(PIECES, k=rng.randint(1, 2)))
            for _ in range(15)
        ]
        check(top, old, named)

        respelled = [
            rng.choice(["", "", BYTE_ORDER_MARK])
            + rng.choice([line, line, "./" + line.lstrip("/")])
            + rng.choice(["", "", "/", "//", "/ "])
            for line in old
        ]
        check(top, rng.sample(old + respelled, 20), named)


def special_characters():
    """Every short pattern of the characters that tar or fnmatch treats specially, against such names."""
    top = make_files("odd", ODD_NAMES)
    for ending in strings("\\[* \v\f", 2):
        check(top, ["q" + ending], [top])


def special_characters_in_new_lines():
    """Such a pattern means the same after a branch's escaped name, so only protected files are now saved."""
    top = make_files("twice", [f"{folder}/{name}" for folder in ["kept", "b*["] for name in ODD_NAMES])
    for line in ODD_NAMES:
        changed = check(top, [line], [top + "/kept"])
        assert all(path.startswith(top + "/kept/") for path in changed), line


def special_characters_in_branches():
    """Branches with such names, each next to protected ones that its name would match as a pattern."""
    top = make_files("branches", [f"q{ending}/x.o" for ending in strings("\\[]*? \rxé\udce9", 2)])
    named = [f"{top}/{name}" for name in ["q", "qx", "qxx"]]
    objects = {name + "/x.o" for name in named}
    assert check(top, [top + "/q*"], named) == objects | set(named)
    assert check(top, ["x.[/o]"], named) == objects


def offer_that_excludes_too_much():
    """Only the offer /café/*.o, and not the line itself, matches the name that isn't UTF-8."""
    top = make_files("mixed", ["cafe/key.o", "café/x.o", "café/\udce9.o"])
    check(top, [top + "/caf?/*.o"], [top + "/cafe"])


def old_encodings():
    """Each byte that could start a character, then as many more as one could have.

    The folders' names are ASCII, Latin-1 and GB2312.
    """
    folders = [b"cafe", b"caf\xe9", b"caf\xe9/\xf5\xa1\xb0\xa1", b"\xf5\xa1\xb0\xa1/caf\xe9"]
    firsts = b"\xc1\xc2\xe0\xed" + bytes(range(0xF0, 0x100))
    files = [
        b"%s/%c%c%s.db" % (folder, first, second, b"\x80" * more)
        for folder, first, second, more in itertools.product(folders, firsts, b"\x80\x90\xa0", range(5))
    ]
    top = make_files("encodings", [file.decode(**BYTES) for file in files])
    for line in ["?.db", "??.db", "?/?.db", "[! -~].db", "*/[!é].db"]:
        check(top, [line], [top + "/cafe"])
        check(top, [line], [top + "/caf\udce9"])


def lines_that_match_the_top():
    """Every short line that might match / itself, next to a line that's set aside."""
    top = make_files("plain", PLAIN_NAMES)
    for line in sorted(set(strings("/*\\.", 3))):
        check(top, [line, "kept"], [top + "/kept"])


def name_with_a_byte_order_mark():
    """tar takes a byte-order mark as part of the pattern, and a name can start with one too.

    The file has to be saved, though such a line plays no part in "Now saved". README.md gives that limit.
    """
    top = make_files("with-mark", PLAIN_NAMES)
    check(top, [MARKED_NAME, "kept"], [top], unannounced={f"{top}/{MARKED_NAME}"})


random_lists()
special_characters()
special_characters_in_new_lines()
special_characters_in_branches()
offer_that_excludes_too_much()
old_encodings()
lines_that_match_the_top()
name_with_a_byte_order_mark()
