#!/bin/sh
# Tests the output and exit codes of the built program, $PROGRAM. It runs in an empty folder.
set -eu

# Runs a command, saves what it prints in the files out and err, and checks its exit code.
expect_exit() {
  expected_code=$1
  shift
  code=0
  "$@" > out 2> err || code=$?
  if [ "$code" != "$expected_code" ]; then
    echo "$*: expected exit code $expected_code, but got $code: $(cat err)"
    exit 1
  fi
}

expect_text() {
  grep -qF -- "$2" "$1" || { echo "expected '$2' in $1, but got: $(cat "$1")"; exit 1; }
}

printf '/tmp\n*.o\n' > list
printf '/tmp/a.o\n/tmp/b\n/home/c\n' > listing
printf '/home\n' > protected
expect_exit 0 "$PROGRAM" list listing protected -o new
expect_text out 'covered by line 1: /tmp'
printf '/tmp\n' | cmp - new

# An input isn't overwritten under another name either.
ln -s list link
ln listing hard-link
for name in link hard-link ./protected; do
  expect_exit 2 "$PROGRAM" list listing protected -o "$name"
  expect_text err 'is one of the inputs'
done
expect_exit 2 "$PROGRAM" list /dev/stdin protected -o listing < listing
expect_text err 'is one of the inputs'
expect_exit 2 "$PROGRAM" list listing protected -o missing/../list
printf '/tmp\n*.o\n' | cmp - list
printf '/tmp/a.o\n/tmp/b\n/home/c\n' | cmp - listing
printf '/home\n' | cmp - protected

expect_exit 2 "$PROGRAM" list listing protected -o missing/new
expect_text err 'no such file or folder'

# The list can't go where the report does, which is the file out.
for name in out /dev/stdout; do
  expect_exit 2 "$PROGRAM" list listing protected -o "$name"
  expect_text err report
  cmp /dev/null out
done

# The listing can come from a pipe.
printf '/home/c.o\0' | expect_exit 1 "$PROGRAM" -0 list /dev/stdin protected
expect_text out 'catches /home/c.o'

# A pipe can't be two of the inputs, since the second would find it empty.
printf '/home/c.o\n' | expect_exit 2 "$PROGRAM" list /dev/stdin /dev/stdin
expect_text err 'are the same pipe'

# The user's settings don't change what matches. POSIXLY_CORRECT would make ^ a plain character.
printf 'caf[^e]\n' > accented
printf '/home/café\n' | expect_exit 1 env LANG=C LC_ALL=C POSIXLY_CORRECT=1 "$PROGRAM" accented /dev/stdin protected
expect_text out 'catches /home/café'

# A line that isn't UTF-8 can be pinned.
printf '/tmp\ncaf\351\n' > latin
printf '/tmp/caf\351\n/tmp/b\n/home/c\n' | expect_exit 0 "$PROGRAM" latin /dev/stdin protected --keep "$(printf 'caf\351')" -o new
expect_text out 'line 2: caf\xe9  (1 path, pinned)'
cmp latin new

expect_exit 2 "$PROGRAM" list missing protected
expect_text err 'no such file or folder'

expect_exit 2 "$PROGRAM" list listing
expect_exit 0 "$PROGRAM" --help
expect_text out usage
