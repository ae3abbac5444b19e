#!/bin/sh
# Has a C compiler judge where includes lead, among links and folders that aren't there. Each
# folder has its own x.h, and an exported file has to get the same one as it did in the project.
set -eu
export LC_ALL=C
if ! command -v cc > /dev/null; then echo 'there is no C compiler' > "$SKIP_FILE"; exit 0; fi

mkdir -p policy app/src/sub app/inc/only app/client/deep app/client/sub public
for folder in . src src/sub inc inc/only client client/deep client/sub; do
  echo "the header of $folder" > "app/$folder/x.h"
done
echo 'the header of client' > app/client/public.h
echo 'the public header' > public/public.h
ln -s ../client/deep app/src/only
ln -s ../client app/src/link
ln -s client app/link
public=$PWD/public

count=0
steps='. .. sub only deep link'
for first in $steps; do for second in $steps; do for header in x.h public.h; do
  name=$(echo "$first/$second/$header" | sed 's|^\(\./\)*||')
  for written in "\"$name\"" "<$name>"; do
    count=$((count + 1))
    printf 'file %s\n#include %s\n' "$count" "$written" > "app/src/$count.c"
  done
done; done; done

# Prints a line for each file, with its number and the header that it got.
headers() {
  (cd "$1" && xargs cc -E -P $flags -I"$public" < ../files 2> /dev/null || true) |
    awk '/^file/ { if (NR > 1) print "" } NF { printf "%s ", $0 } END { print "" }'
}

exported=0
for search in inc 'client inc' 'link inc' 'link/sub inc' 'gone inc/only' '. inc'; do
  printf 'owner us /src /inc /x.h\npermit us\nterm acme\nshare *.c\npublic public.h\n' \
    > policy/rules.txt
  echo "search $search" >> policy/rules.txt
  rm -rf clean
  "$PROGRAM" export policy app clean > report 2> warnings
  (cd clean && ls src/*.c) > files
  exported=$((exported + $(wc -l < files)))
  flags=$(printf ' -I%s' $search)
  headers app > before
  headers clean > after
  if ! diff before after; then echo "those differ with: search $search"; exit 1; fi
  [ "$(grep -c ' header ' after)" -eq "$(wc -l < files)" ]
done

if [ "$exported" -lt 50 ]; then echo "$exported files left, which is too few to show much"; exit 1; fi
