#!/usr/bin/env python3
"""Gives one source as two or three of the inputs, in every way. Each must see all of it, or the run is refused."""
import itertools
import os
import socket
import subprocess

from harness import prune

# As any of the three inputs, this gives another report than an empty file does.
TEXT = b"/home/a\n"
with open("file", "wb") as file:
    file.write(TEXT)
os.mkfifo("fifo")
os.symlink("fifo", "link")


def run(inputs, **options):
    """Returns the exit code, the report and the proposed list."""
    done = prune("-o", "new", inputs=inputs, stderr=subprocess.DEVNULL, timeout=60, **options)
    if not os.path.exists("new"):
        return done.returncode, done.stdout, None
    with open("new", "rb") as file:
        proposed = file.read()
    os.remove("new")
    return done.returncode, done.stdout, proposed


def filled_pipe():
    reader, writer = os.pipe()
    os.write(writer, TEXT)
    os.close(writer)
    return reader


def filled_socket():
    reader, writer = socket.socketpair()
    writer.sendall(TEXT)
    writer.close()
    return reader.detach()


def run_on(stdin, inputs):
    with open(stdin) as file:
        return run(inputs, stdin=file)


COMPLETE = run(["file"] * 3)
REFUSED = (2, b"", None)
assert COMPLETE[0] == 1 and COMPLETE[2] == b""

for inputs in itertools.product(["file", "/dev/stdin", "/dev/fd/0"], repeat=3):
    is_shared = inputs.count("file") < 2
    assert run_on("file", inputs) == COMPLETE, inputs
    assert run_on(filled_pipe(), inputs) == (REFUSED if is_shared else COMPLETE), inputs
    if is_shared:
        assert run_on(filled_socket(), inputs) == REFUSED, inputs

# Nothing writes to this pipe, so reading it would never end.
for inputs in itertools.product(["file", "fifo", "link"], repeat=3):
    if inputs.count("file") < 2:
        assert run(inputs) == REFUSED, inputs

# Separate pipes are fine, and so is /dev/null, which is as empty the first time as the second.
pipes = [filled_pipe() for _ in range(3)]
assert run([f"/dev/fd/{pipe}" for pipe in pipes], pass_fds=pipes) == COMPLETE
open("empty", "w").close()
assert run(["/dev/null"] * 3) == run(["empty"] * 3)
assert run(["/dev/null"] * 3)[0] == 1
