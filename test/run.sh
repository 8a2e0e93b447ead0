#!/bin/sh
# Runs the built program, $PROGRAM, in an empty folder.
set -eu

printf 'a\nb\na\n' | "$PROGRAM" - 2> log
grep -qx '2 items' log
