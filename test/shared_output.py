#!/usr/bin/env python3
"""Sends the report to each kind of place, and gives -o each name for that place, and for others.

Either the report arrives whole and by itself, or the run is refused and nothing is written.
"""
import contextlib
import fcntl
import itertools
import os
import socket
import subprocess
import termios
import tty

from harness import command, prune, write_inputs

write_inputs(["*.o"], ["/a.o", "/b.c"], ["/b.c"])
REPORT = prune(check=True).stdout

open("file", "w").close()
os.link("file", "hard-link")
os.symlink("file", "file-link")
os.mkfifo("fifo")
os.symlink("/dev/stdout", "stdout-link")


# Each of these returns the end that's written, the end that's read, and the place's own names.
def new_file():
    names = ["file", "./file", os.path.abspath("file"), "file-link", "hard-link"]
    return os.open("file", os.O_WRONLY | os.O_TRUNC), os.open("file", os.O_RDONLY), names


def appended_file():
    with open("file", "w") as file:
        file.write("an earlier report\n")
    reader = os.open("file", os.O_RDONLY)
    os.lseek(reader, 0, os.SEEK_END)
    return os.open("file", os.O_WRONLY | os.O_APPEND), reader, ["file"]


def pipe():
    reader, writer = os.pipe()
    return writer, reader, []


def named_pipe():
    reader = os.open("fifo", os.O_RDONLY | os.O_NONBLOCK)
    return os.open("fifo", os.O_WRONLY), reader, ["fifo"]


def connection():
    writer, reader = socket.socketpair()
    return writer.detach(), reader.detach(), []


def terminal():
    reader, writer = os.openpty()
    tty.setraw(writer)
    return writer, reader, [os.ttyname(writer), "/dev/tty"]


def take_terminal():
    if os.isatty(1):
        os.setsid()
        fcntl.ioctl(1, termios.TIOCSCTTY, 0)


def run(writer, reader, out):
    """Returns the exit code, what arrived in the report's place, and the message."""
    done = prune(
        "-o",
        out,
        stdout=writer,
        stderr=subprocess.PIPE,
        pass_fds=[writer],
        preexec_fn=take_terminal,
        timeout=60,
    )
    os.close(writer)
    arrived = b""
    with contextlib.suppress(OSError):  # A terminal ends with an error.
        while chunk := os.read(reader, 4096):
            arrived += chunk
    os.close(reader)
    return done.returncode, arrived, done.stderr


for place in [new_file, appended_file, pipe, named_pipe, connection, terminal]:
    for at in itertools.count():
        writer, reader, names = place()
        names += ["/dev/stdout", "/dev/fd/1", "/proc/self/fd/1", "stdout-link", f"/dev/fd/{writer}"]
        code, arrived, message = run(writer, reader, names[at])
        assert (code, arrived) == (2, b"") and b"report" in message, (place.__name__, names[at], code)
        assert os.path.samefile("file", "hard-link")
        if at + 1 == len(names):
            break

    for out, message in [("new", b""), ("/dev/null", b""), ("/dev/stderr", b"*.o\n")]:
        writer, reader, _ = place()
        assert run(writer, reader, out) == (0, REPORT, message), (place.__name__, out)

# /dev/null is allowed even when the report goes there, or it's an input.
for exclusions in ["list", "/dev/null"]:
    inputs = [exclusions, "listing", "protected"]
    assert prune("-o", "/dev/null", inputs=inputs, stdout=subprocess.DEVNULL).returncode == 0, exclusions

# Exit 0 isn't given for a report that couldn't be written.
for redirection in [">&-", "> /dev/full", "1< file"]:
    shell = ["sh", "-c", f'"$@" {redirection}', "sh", *command("-o", "new")]
    assert subprocess.run(shell, stderr=subprocess.DEVNULL).returncode == 2, redirection
