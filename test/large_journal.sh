#!/bin/sh
# Has rush open a journal of a million items.
. "$(dirname "$0")/helpers.sh"
command -v python3 > /dev/null || { echo 'it needs python3' > "$SKIP_FILE"; exit 0; }

# A million real jobs would take too long, so this writes their records.
seq -f 'photos/holiday-sale/product-%07.0f.jpg' 1000000 > list
python3 - <<'END'
import zlib
with open('j', 'wb') as journal:
    journal.write(b'\x7frush journal 1\n')
    for path in open('list', 'rb').read().split():
        for body in (b'unfinished ' + path, b'succeeded ' + path):
            journal.write(b'%08x %s\0' % (zlib.crc32(body), body))
END

timeout 30 "$PROGRAM" --journal j --show succeeded list | cmp - list
echo new >> list
[ "$(timeout 30 "$PROGRAM" --journal j list echo 2> log)" = new ]
grep -q 'journal: 1000001 succeeded, 0 failed, 0 unfinished, 0 waiting' log
