#!/bin/sh
# Plays the built program, $PROGRAM. It runs in an empty folder.
set -eu

expect_text() {
  grep -qF -- "$1" out || { echo "expected '$1', but got: $(tail -n 20 out)"; exit 1; }
}

printf 'g a, w a, paint a\nw a, paint a\nw a, paint a\nw a, paint a\nw a, paint a\n' | "$PROGRAM" > out
expect_text "It can't be done with less."

printf '\377\376\n' | "$PROGRAM" > out
expect_text "I don't know that command."
