# Reviews

## 2027-01-08, at e8ef351
Unless a case gives its own, its rules begin with `owner us **`, `permit us` and `share **`.

**Tried, with nothing wrong but what's listed below**
- 12,000 generated projects of odd text, with moves, rewordings and a notice. None panicked, each
  preview matched its export, and each notice's place and note matched a separate model.
- 2,500 generated layouts, with gcc as the judge before and after. Five failed, each by moving a file
  to the path of a folder above a search folder.
- 2,000 patterns, with git as the judge. Five differed, all as odd as `b**//`.
- By hand: bad notice files, notices on stand-ins, odd file names, links, text that looks like an
  include, a policy inside its project, an OUT that exists or is reached through a link, the README's
  limits, and 7,900 real system headers.

### Bugs
**1. A phrase that's listed with its punctuation leaves when it's written with other punctuation.**
- Input: `term "Coca-Cola Company" "Globex, Inc." "St. Jude"`. `coca_cola_company.h` holds
  `#define COCA_COLA_COMPANY_H`, `b.c` holds `// Globex Inc.`, and `c.c` holds `#define ST_JUDE 1`.
- Right answer: all three are blocked. README.md says that a phrase is found "with any spaces, line
  breaks or ASCII punctuation between its words, or none", and no limit says otherwise. Listed as
  `"Coca Cola Company" "Globex Inc" "St Jude"`, the same names are found with their punctuation.
- What it did: exported all three, with exit code 0 and no warning. So listing a client's name just as
  it's properly written protects it less. `term Rolls-Royce` likewise lets out `rolls_royce.c`, holding
  `a@rollsroyce.com Rolls Royce`. (A test does ask that `"C++ Now"` not find `c now`.)

**2. Rules that name files one by one take minutes on a large project.**
- Input: 50,000 one-line files such as `src/mod3/part7/file3350.c`, with `permit us`, `term acme`,
  `share src`, and a line `owner us PATH` for each, as a list made from version control would have.
- Right answer: seconds. With `owner us src` instead, `status` takes 0.7 seconds.
- What it did: `status` took 125 seconds, in a release build. With an `owner` and a `share` line for
  just 5,000 of the files, it took 32 seconds.

### Gaps for the owner to decide
Each was seen, and each could be deliberate. None draws a warning.

**A client's name can still leave**
- In the README's limits: a compressed `checked` file, `M\u00fcller`, `Mueller` and `Blue–Heron`.
- Not in them: `O’Brien` for `term O'Brien`, `RED_FOX` for `term RedFox`, and `Green&nbsp;Owl` or
  `Green%20Owl` for `term "Green Owl"`.
- Rewording part of a term frees the rest. With `term acme_falcon` and `reword acme_ box_`, the code
  name leaves as `box_falcon`. The preview shows the line.
- A policy folder inside a shared part of the project leaves once its terms are reworded, and its
  rules.txt then publishes the private owners and paths. The preview lists it.

**A file can leave without a private file that it needs**
- In the README's limits: Python's and C++'s `import`, `.include`, `# import MACRO` in `table.py`, and
  `"Rates.h"` for rates.h under `public *.h`.
- Under `public *.h`, a notice's `#include "cfg.h"` passes though cfg.h is a private file beside it.

**An export can mean something other than its original**
- `__has_include` doesn't follow a move. With `move cfg.h inc/`, the line `#if __has_include("cfg.h")`
  stays, and the `#include` under it becomes `"inc/cfg.h"`. gcc then leaves the header out, in silence.
- A notice can comment out code. With `// MIT \` as the notice, a file whose first line is
  `#include "b.h"` is ready, and gcc no longer includes b.h. An unclosed `/* MIT` passes too. NOTES.md
  says that a notice which would remove an include blocks its file, but one in a comment still counts.
- A notice goes above `<?php` and Python's `# coding:` line. Rust's `#![…` is taken for a `#!` line, so
  the notice lands inside an attribute that runs over several lines.
- In the README: `reword acme_ ""` makes `acme_open` and `open` one name.

**Lesser**
- A file with CR LF endings that already has the notice gains it again, with LF endings (in NOTES.md).
- Some ordinary lines block their files as includes that can't be followed: `#import-button {` in CSS,
  `# include(CTest)` in CMakeLists.txt, `# include:` in YAML and `#import os` in Python.
- In the README's limits: two folders that each lack their own `"config.h"` share one row of the
  ranking, which promises both releases.

## 2027-01-08, at fdbc350
A second look at the same code, in a release build. The rules begin as above, and nothing from the
review above is repeated.

**Tried, with nothing wrong but what's listed below**
- 3,000 generated projects with cycles, links, moves, rewordings and a notice. Each of the 2,320 ranked
  blockers was given a real stand-in, and released just what its row said. `why` agreed with `holds`,
  and named the right lines. Each of the 2,187 exports, exported again, came out the same.
- On a real disk: exports killed partway and run again, three at once to one OUT, a file swapped for a
  link to a private one during the run, and a build folder that changed during the run.
- Slips in rules.txt, older encodings, and odd spellings of OUT.
- Each under 2 seconds: a chain of 50,000 includes, folders 600 deep, a million reworded lines, and a
  line of 18 MB. Each under 30: 300 search folders, 5,000 blockers that each hold 45,000 files, and
  5,000 phrases or 2,000 rewordings over 107 MB of real headers.

### Bugs
**1. Terms that are parted by a Chinese or Japanese comma protect nothing.**
- Input: `term 华为，中兴`, with the full-width comma U+FF0C, which is written with no space after it.
  `华为.c` holds `// 华为`, and `b.c` holds `// 中兴`.
- Right answer: a bad rule, with exit code 2. NOTES.md says that a term with "a comma or semicolon in
  it" has to be in double quotes. `term 华为,中兴` and `term 华为， 中兴` are both refused.
- What it did: exported both files, with exit code 0 and no warning. So did `华为、中兴` and
  `华为；中兴`, and `term Acme，Globex` lets out both Acme and Globex.

**2. A term leaves in a file's name if that's in an older encoding, with no `checked` rule.**
- Input: `term Газпром 東芝 Škoda`. Three files hold `int a;`, and are named `Газпром.c` in Windows-1251
  (`c3 e0 e7 ef f0 ee ec 2e 63`), `東芝.c` in Shift JIS and `Škoda.c` in Windows-1252, as they can be
  when an archive from Windows is unpacked.
- Right answer: none leaves. SPEC.md and rule 1 of NOTES.md say that no exported path holds a term.
  The README's limit on other encodings is only for a `checked` file. The same bytes inside a file
  block it until it's checked, and `Müller.c` in Latin-1 is blocked by `term Müller`.
- What it did: marked all three ready and exported them, with exit code 0 and no warning. The listing
  shows those bytes as U+FFFD. `ls out | iconv -c -f cp1251` prints `Газпром.c`.
- A file's text can do the same in ISO-2022-JP. `/* 東芝 */` in that encoding left with no `checked`
  rule, and no note in the listing.

**3. A preview takes minutes over files that can't leave.**
- Input: `term acme`, a one-line `src/a.c`, and 40 files `testdata/clipN.mp4`, each of 25 MB of random
  bytes. There's no `checked` rule.
- Right answer: seconds. The 40 stay behind whatever they hold, and a preview only counts them. With
  `owner client testdata` added, the very same preview takes under 0.01 seconds.
- What it did: `preview` took 159 seconds. (The README does give a time for one such file of 50 MB.)

### Gaps for the owner to decide
Each was seen, and each could be deliberate. Only the first draws a warning.

**Private material can leave**
- `permit us // not client` permits the client, whose files are then exported with exit code 0. So does
  `permit us# not client`. The warnings name only the stray words, such as `//` and `not`.
- Copies of a private file go by their own paths. With `owner client /src/secret.c`, these all leave:
  `src/secret.c~`, `src/secret.c.orig`, `src/RCS/secret.c,v`, `src/CVS/Base/secret.c` and quilt's
  `.pc/p/src/secret.c`. The preview lists them.

**A client's name can still leave**
- `Orsted` for `term Ørsted`, and `Lodz` for `term Łódź`. NOTES.md says so, but the README says "with
  any accents".
- `Zorg` for `term "Zorg™"`, and `Umbrella.` for `term "Umbrella "`, with a stray space.
- Both names, for `term Acme/Globex` or `term Initech|Hooli`.
- `"Blue Heron"` in a string as `"Blue\nHeron"`, or wrapped across two of m4's `dnl` comments.
- In the README's limits: `Škoda` in a `checked` file in Windows-1252, the demo's own encoding.

**An export may not build**
- Under `public *.h`, a forgotten `search inc` lets `#include "t.h"` pass, though inc/t.h is private.
  Under `public **/*.h`, so does an absolute name, such as `"/home/x/prj/inc/t.h"`.
- An include line in a C++ raw string, a Python generator's text or a Markdown example is rewritten
  from that file's folder, as `<r.h>` to `"../lib/r.h"`. That changes what a program prints. The
  preview shows it.
- Under `reword acme_ box_`, a `checked` C file in Latin-1 still calls `acme_f`, though its header now
  declares `box_f`. It leaves if `acme` isn't a term (in NOTES.md).
- Moves can put `X.h` and `x.h` in one folder, which a disk that ignores letter case can't hold.

**Lesser**
- `public sys/` and `public boost` cover nothing in those folders, though .gitignore's patterns would.
- A term's line can be wrong in UTF-16. Below a first line of `上上上`, it's given as 5, and not 2.
