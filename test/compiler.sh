#!/bin/sh
# The scanner can't be its own judge, so this asks a C compiler. It spells an include of the private
# p.h in thousands of ways, and no file that leads the compiler to p.h may be ready.
set -eu
export LC_ALL=C
if ! command -v cc > /dev/null; then echo 'there is no C compiler' > "$SKIP_FILE"; exit 0; fi

mkdir policy app
printf 'owner us *\nowner client p.h\npermit us\nterm acme\nshare *\nsearch .\npublic stddef.h\n' \
  > policy/rules.txt
touch app/p.h

# Each piece goes at each place in each line. Then several go into a line at random places.
awk 'function save(text) { file = "app/" (++count) ".c"; print text > file; close(file) }
function insert(text, at, piece) { return substr(text, 1, at) piece substr(text, at + 1) }
function below(limit) { seed = seed * 16807 % 2147483647; return seed % limit }
BEGIN {
  lines = split("#include \"p.h\"|#import <p.h>|%:include \"p.h\"|??=import \"p.h\"|" \
    "#include_next <p.h>|#include MACRO|#import MACRO|#include EMPTY MACRO|#include MACRO more",
    line, "|")
  pieces = split(" |\t|\f|\v|\n|\r|\\\n|\\\r\n|\\\r|\\ \t\n|??/\n|/**/|/* a\n b */|/*/*/|" \
    "/\\\n* *\\\n/|/* *??/\n/|/*|*/|//|\357\273\277|/*\n#include <stddef.h> */|" \
    "/*\n#include <a*/|/*\n# */|/* a */ /* b\n */", piece, "|")
  for (l = 1; l <= lines; l++) for (p = 1; p <= pieces; p++)
    for (at = 0; at <= length(line[l]); at++) save(insert(line[l], at, piece[p]))

  seed = 1
  for (round = 0; round < 1500; round++) {
    text = line[1 + below(lines)]
    gap = index(text, " ")
    text = insert(text, gap - below(3), piece[1 + below(pieces)])
    text = insert(text, index(text, "i") - 1 + below(2), piece[1 + below(pieces)])
    save(insert(text, 0, piece[1 + below(pieces)]))
  }
}'

# A compiler takes a zero byte for a blank. These are checked, so only their includes can block them.
echo 'checked zero*.c' >> policy/rules.txt
printf '\0#\0include\0"p.h"\n' > app/zero.c
printf '#\0include\0MACRO\n' > app/zero-macro.c

# It will include a file of any name, too.
for suffix in .h .cc .hpp .m .mm .S .inc .def .h.in .txt .py.h .unheard-of ''; do
  echo '# import MACRO' > "app/import$suffix"
  echo '# include EMPTY MACRO' > "app/include$suffix"
done

"$PROGRAM" status policy app | awk '$1 == "ready" { print $2 }' > ready

# Prints what each of the listed files includes. Many aren't valid C, so complaints are expected.
compile() {
  (cd app && xargs cc -x c -std="$1" -I. -DMACRO='"p.h"' -DEMPTY= -MM -MG 2> /dev/null || true)
}

# Lists those of the files that lead the compiler to p.h. Only the first dialect has trigraphs.
followed() {
  { compile c11 < "$1"; (cd app && xargs grep -lF '??') < "$1" | compile gnu11; } |
    awk '/ p\.h( |$)/ { print $2 }' | sort -u
}

ls app | grep '\.c$' | awk 'NR % 50 == 0' > sample
if [ "$(followed sample | wc -l)" -lt 20 ] || [ "$(wc -l < ready)" -lt 500 ]; then
  echo 'too few of the files are includes, or too few are ready, for this to show anything'
  exit 1
fi

followed ready > missed
if [ -s missed ]; then
  echo "$(wc -l < missed) ready files include p.h, such as:"
  for file in $(head -n 5 missed); do od -An -c "app/$file"; done
  exit 1
fi
