#!/bin/sh
# Runs the examples in README.md as they're shown, apart from the build.
. "$(dirname "$0")/helpers.sh"
trap '[ $? = 0 ] || tail log' EXIT

mkdir tmp
ln -s "$PROGRAM" tmp/rush
sed -n '/^```sh$/,/^```$/p' "$(dirname "$0")/../README.md" | grep -v -e '^```' -e '^stet ' > examples

# They keep the processors busy, and other scripts are timing their jobs meanwhile.
TMPDIR=$PWD nice timeout 300 sh -e examples > out 2> log
[ "$(grep -c 'done: 200 succeeded, 0 failed' log)" = 2 ]
grep -qx 150 out
grep -q 'journal: 200 succeeded, 0 failed, 0 unfinished, 0 waiting' log
[ "$(grep -o 'cap: .*' out | xargs)" = 'cap: 4 workers cap: lifted' ]
