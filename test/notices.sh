#!/bin/sh
# Asks a C compiler whether a notice swallows the line below it. Each notice is one comment, with
# one of many endings. One that does has to be refused, and one that doesn't has to be accepted.
set -eu
export LC_ALL=C
if ! command -v cc > /dev/null; then echo 'there is no C compiler' > "$SKIP_FILE"; exit 0; fi

mkdir policy app
printf 'owner us *\npermit us\nterm acme\nshare *\nnotice notice.txt a.c\n' > policy/rules.txt
printf '#include "b.h"\n/* one */\n' > app/a.c
touch app/b.h

wrong=0
for start in '// MIT' '\357\273\277/* MIT' '/*' '/* MIT\n */'; do
  for mark in '' '/' '\\' '\\ \t' '\\\f' '??/' '\\x'; do
    for ending in '' '\n' '\r' '\r\n' '\n\n'; do
      printf "$start$mark$ending" > policy/notice.txt
      code=0
      "$PROGRAM" status policy app > out 2> err || code=$?

      { cat policy/notice.txt; case "$ending" in *n) ;; *) echo ;; esac; cat app/a.c; } > noticed.c
      if cc -std=c11 -Iapp -MM noticed.c 2> /dev/null | grep -q b.h; then right=0; else right=2; fi

      # After a closed comment, a last backslash is refused too, though it only joins two lines.
      case "$start|$mark|$ending" in
        *'|\\x|'* | *'|\n\n') ;;
        *'*/|'[\\?]*) right=2 ;;
      esac

      if [ "$code" != "$right" ]; then
        printf 'exit code %s, and not %s, for %s\n' "$code" "$right" "$start$mark$ending"
        wrong=1
      fi
    done
  done
done

exit "$wrong"
