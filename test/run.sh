#!/bin/sh
# Tests the output and exit codes of the built program, $PROGRAM. It runs in an empty folder.
set -eu

# Runs a command, saves what it prints in the files out and err, and checks its exit code.
expect_exit() {
  expected_code=$1
  shift
  code=0
  "$@" > out 2> err || code=$?
  if [ "$code" != "$expected_code" ]; then
    echo "$*: expected exit code $expected_code, but got $code: $(cat err)"
    exit 1
  fi
}

expect_text() {
  grep -qF -- "$2" "$1" || { echo "expected '$2' in $1, but got: $(cat "$1")"; exit 1; }
}

echo 'fffff last' > list

# The largest image is accepted, and one more word isn't.
head -c 4194304 /dev/zero > rom
expect_exit 0 "$PROGRAM" rom list
expect_text out '0xfffff last'

# A jr or a callr, whose top bytes are R and S, may go anywhere in the ROM. None of that returns.
printf '0 first\n0 -> 0-fffff\n' > everywhere
for opcode in R S; do
  { printf '\0\0\0%s' "$opcode"; head -c 4194300 /dev/zero; } > rom
  expect_exit 0 "$PROGRAM" rom everywhere
  expect_text out '0x00000 first(r0)'
  expect_text out 'rests on the targets given for 0x00000'
done
expect_text out '0xfffff sub_fffff()'

head -c 4194308 /dev/zero > rom
expect_exit 1 "$PROGRAM" rom list
expect_text err "larger than the processor's ROM"

expect_exit 2 "$PROGRAM" missing list
expect_text err 'no such file or folder'
