#!/bin/sh
# Exports the demo, and has other tools judge the result: grep for the terms, and a C compiler for
# the includes.
set -eu
demo=$(dirname "$0")/../demo

"$PROGRAM" export "$demo/policy" "$demo/client" clean > report 2> warnings
[ ! -s warnings ]
find clean -type f | LC_ALL=C sort > files
diff - files <<'END'
clean/include/toolbox/log.h
clean/include/toolbox/ring.h
clean/lib/AUTHORS
clean/lib/backoff.h
clean/lib/net/retry.c
clean/lib/ring.c
END

if grep -rqiE 'acme|blue heron' clean; then echo 'a term was exported'; exit 1; fi
grep -q toolbox_ring_next clean/lib/ring.c
for file in $(grep '\.[ch]$' files); do head -n 3 "$file" | cmp - "$demo/policy/notice.txt"; done

if ! command -v cc > /dev/null; then echo 'there is no C compiler' > "$SKIP_FILE"; exit 0; fi
cc -fsyntax-only -Werror -Iclean/include clean/lib/*.c clean/lib/net/*.c
