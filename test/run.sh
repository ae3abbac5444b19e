#!/bin/sh
# Tries the built program, $PROGRAM, on what a simulated disk shows less well: links and pipes.
set -eu

mkdir -p policy app/src elsewhere
printf 'owner us src\npermit us\nshare src\n' > policy/rules.txt
echo 'int secret;' > elsewhere/secret.h
ln -s ../../elsewhere/secret.h app/src/link.h
ln -s ../../elsewhere app/src/folder
mkfifo app/src/pipe
echo '#include "link.h"' > app/src/a.c
echo '#include "folder/secret.h"' > app/src/b.c
echo 'exit 0' > app/src/run.sh

"$PROGRAM" status policy app > out
diff - out <<'END'
waiting  src/a.c     relies on src/link.h
waiting  src/b.c     relies on folder/secret.h
blocked  src/folder  a link or a special file
blocked  src/link.h  a link or a special file
blocked  src/pipe    a link or a special file
ready    src/run.sh
1 of 6 wanted files can leave.
END

umask 022
chmod 700 app/src/run.sh
echo 'notes' > app/src/notes
"$PROGRAM" export policy app clean/ > out
(cd clean && stat -c '%a %n' * src/*) > out
diff - out <<'END'
755 src
644 src/notes
755 src/run.sh
END

# A link doesn't disguise a folder that's inside the project.
ln -s app/src alias
code=0
"$PROGRAM" export policy app alias/clean 2> err || code=$?
[ "$code" = 1 ]
[ ! -e app/src/clean ]

# A large file with every byte in it arrives whole, and only its include's name has changed.
LC_ALL=C awk 'BEGIN { for (i = 0; i < 3000000; i++) printf "%c", 1 + i % 255 }' > body
printf '\0' >> body
{ cat body; printf '\n#include "notes"\r\n'; cat body; } > app/src/data
printf 'move src/notes docs/\nchecked src/data\n' >> policy/rules.txt
"$PROGRAM" export policy app moved > out
{ cat body; printf '\n#include "../docs/notes"\r\n'; cat body; } | cmp - moved/src/data

# A private header that's reached through a link isn't mistaken for a public one, or for one of ours.
mkdir -p linked/client linked/src/compat linked-policy
printf 'owner us src\npermit us\nshare *.c\nsearch inc src/compat\npublic string.h\n' \
  > linked-policy/rules.txt
ln -s client linked/inc
touch linked/client/string.h linked/client/config.h linked/src/compat/config.h
echo '#include <string.h>' > linked/src/a.c
echo '#include <config.h>' > linked/src/b.c
"$PROGRAM" status linked-policy linked > out
diff - out <<'END'
blocked  src/a.c  the include on line 1 can't be followed through inc
blocked  src/b.c  the include on line 1 can't be followed through inc
0 of 2 wanted files can leave.
END

# No name in an older encoding leaves, and none names the export. These are Газпром in Windows-1251,
# 東芝 in Shift JIS and Škoda in Windows-1252. A name that really holds U+FFFD is fine.
mkdir older older-policy
printf 'owner us *\npermit us\nterm Газпром 東芝 Škoda\nshare *\nchecked *\n' > older-policy/rules.txt
for name in '\303\340\347\357\360\356\354' '\223\214\216\305' '\212koda' '\357\277\275'; do
  echo 'int a;' > "older/$(printf "$name").c"
done
"$PROGRAM" export older-policy older newer > out
[ "$(echo newer/*)" = "$(printf 'newer/\357\277\275.c')" ]
"$PROGRAM" status older-policy older > out
[ "$(grep -c "^blocked .* its exported path isn't UTF-8$" out)" -eq 3 ]
code=0
"$PROGRAM" export older-policy older "$(printf '\212koda')" 2> err || code=$?
[ "$code" = 1 ]
[ ! -e "$(printf '\212koda')" ]

# A report that can't be written isn't a success.
code=0
"$PROGRAM" status policy app > /dev/full 2> err || code=$?
[ "$code" = 3 ]
