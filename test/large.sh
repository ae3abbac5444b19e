#!/bin/sh
# Runs each command on 20,000 files in two chains of 10,000 includes. One chain ends in 500 private
# headers, and the other in one.
set -eu

mkdir -p policy app/a app/b app/private
awk 'BEGIN {
  for (i = 0; i < 10000; i++) for (chain = 0; chain < 2; chain++) {
    file = "app/" (chain ? "b/" : "a/") i ".h"
    if (i < 9999) print "#include \"" (i + 1) ".h\"" > file
    else if (chain) print "#include <private/one.h>" > file
    else for (p = 0; p < 500; p++) print "#include <private/" p ".h>" > file
    close(file)
  }
  for (p = 0; p < 500; p++) { file = "app/private/" p ".h"; print "" > file; close(file) }
}'
touch app/private/one.h policy/one.h
printf 'owner us a b\npermit us\nterm acme\nshare a b\nsearch .\nmove b lib\n' > policy/rules.txt

"$PROGRAM" status policy app > out
grep -q '^waiting  a/0.h .* and 497 more$' out
"$PROGRAM" blockers policy app > out
sed -n 2p out | grep -q '^ *10,000  10,000  private/one.h '
"$PROGRAM" why policy app b/0.h > out
[ "$(wc -l < out)" -eq 10002 ]

echo 'stand-in private/one.h one.h' >> policy/rules.txt
"$PROGRAM" preview policy app > out
grep -q '^Would export 10,001 files.$' out
"$PROGRAM" export policy app clean > out
[ "$(find clean -type f | wc -l)" -eq 10001 ]

# No run of open comments, closed ones or splices has the scanner go over a file again and again.
mkdir -p odd/a odd/b odd/private
touch odd/private/one.h
yes '# /*' | head -n 400000 > odd/a/open.c
yes '*/ #x' | head -n 400000 | tr '\n' ' ' > odd/a/closed.c
yes '\' | head -n 400000 > odd/b/spliced.c
timeout 20 "$PROGRAM" preview policy odd > out
grep -q '^Would export 3 files.$' out

# Rewording keeps up with every path and include, and with a file of many changed or lost lines.
printf 'reword .h .hpp\nreword acme_ ""\n' >> policy/rules.txt
yes '#include "0.h" // acme_x' | head -n 200000 > app/b/includes.c
yes '#include "0.h"Racme_' | head -n 200000 | tr R '\r' > app/b/lost.c
yes 'acme_x' | head -n 400000 | tr '\n' ' ' > app/b/long.c
timeout 60 "$PROGRAM" export policy app reworded > out
grep -q '^Exported 10,004 files.$' out
[ "$(grep -c 'now reads: #include "0.hpp" // x$' out)" -eq 200000 ]
grep -q 'line 400000 is now blank$' out
[ "$(find reworded -name '*.hpp' | wc -l)" -eq 10001 ]
if grep -rq acme reworded; then echo 'a term was exported'; exit 1; fi

# So do notices, even one of 200,000 includes on a file with as many of its own.
echo '// MIT' > policy/short.txt
yes '#include <time.h>' | head -n 200000 > policy/long.txt
printf 'public time.h\nnotice short.txt *\nnotice long.txt lost.c\n' >> policy/rules.txt
timeout 60 "$PROGRAM" export policy app licensed > out
[ "$(grep -c 'notice added from short.txt$' out)" -eq 10003 ]
cat policy/short.txt reworded/lib/includes.c | cmp - licensed/lib/includes.c
cat policy/long.txt reworded/lib/lost.c | cmp - licensed/lib/lost.c

# The search for a punctuated term keeps up, however long a gap is or often its first word comes.
mkdir gaps gaps-policy
printf 'owner us *\npermit us\nshare *\nterm "(O-Brien)" " Yahoo! "\n' > gaps-policy/rules.txt
{ echo brien o; yes '–  ' | head -n 2000000; echo brien; } > gaps/wide.c
{ echo brien; yes 'o’o ( ' | head -n 2000000; } > gaps/many.c
timeout 20 "$PROGRAM" status gaps-policy gaps > out
grep -q '^ready    many.c$' out
grep -q '^blocked  wide.c  "(O-Brien)" is on line 1$' out
