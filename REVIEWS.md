# Reviews

## 2027-01-08, at e8ef351
Unless a case gives its own, its rules begin with `owner us **`, `permit us` and `share **`.

**Tried, with nothing wrong but what's listed below**
- 12,000 generated projects of odd text, with moves, rewordings and a notice. None panicked, each
  preview matched its export, and each notice's place and note matched a separate model.
- 2,500 generated layouts, with gcc as the judge before and after. Five failed, each by moving a file
  to the path of a folder above a search folder.
- 2,000 patterns, with git as the judge. Five differed, all as odd as `b**//`.
- By hand: bad notice files, notices on stand-ins, odd file names, links, text that looks like an
  include, a policy inside its project, an OUT that exists or is reached through a link, the README's
  limits, and 7,900 real system headers.

### Bugs
**1. A phrase that's listed with its punctuation leaves when it's written with other punctuation.**
- Input: `term "Coca-Cola Company" "Globex, Inc." "St. Jude"`. `coca_cola_company.h` holds
  `#define COCA_COLA_COMPANY_H`, `b.c` holds `// Globex Inc.`, and `c.c` holds `#define ST_JUDE 1`.
- Right answer: all three are blocked. README.md says that a phrase is found "with any spaces, line
  breaks or ASCII punctuation between its words, or none", and no limit says otherwise. Listed as
  `"Coca Cola Company" "Globex Inc" "St Jude"`, the same names are found with their punctuation.
- What it did: exported all three, with exit code 0 and no warning. So listing a client's name just as
  it's properly written protects it less. `term Rolls-Royce` likewise lets out `rolls_royce.c`, holding
  `a@rollsroyce.com Rolls Royce`. (A test does ask that `"C++ Now"` not find `c now`.)

**2. Rules that name files one by one take minutes on a large project.**
- Input: 50,000 one-line files such as `src/mod3/part7/file3350.c`, with `permit us`, `term acme`,
  `share src`, and a line `owner us PATH` for each, as a list made from version control would have.
- Right answer: seconds. With `owner us src` instead, `status` takes 0.7 seconds.
- What it did: `status` took 125 seconds, in a release build. With an `owner` and a `share` line for
  just 5,000 of the files, it took 32 seconds.

### Gaps for the owner to decide
Each was seen, and each could be deliberate. None draws a warning.

**A client's name can still leave**
- In the README's limits: a compressed `checked` file, `M\u00fcller`, `Mueller` and `Blue–Heron`.
- Not in them: `O’Brien` for `term O'Brien`, `RED_FOX` for `term RedFox`, and `Green&nbsp;Owl` or
  `Green%20Owl` for `term "Green Owl"`.
- Rewording part of a term frees the rest. With `term acme_falcon` and `reword acme_ box_`, the code
  name leaves as `box_falcon`. The preview shows the line.
- A policy folder inside a shared part of the project leaves once its terms are reworded, and its
  rules.txt then publishes the private owners and paths. The preview lists it.

**A file can leave without a private file that it needs**
- In the README's limits: Python's and C++'s `import`, `.include`, `# import MACRO` in `table.py`, and
  `"Rates.h"` for rates.h under `public *.h`.
- Under `public *.h`, a notice's `#include "cfg.h"` passes though cfg.h is a private file beside it.

**An export can mean something other than its original**
- `__has_include` doesn't follow a move. With `move cfg.h inc/`, the line `#if __has_include("cfg.h")`
  stays, and the `#include` under it becomes `"inc/cfg.h"`. gcc then leaves the header out, in silence.
- A notice can comment out code. With `// MIT \` as the notice, a file whose first line is
  `#include "b.h"` is ready, and gcc no longer includes b.h. An unclosed `/* MIT` passes too. NOTES.md
  says that a notice which would remove an include blocks its file, but one in a comment still counts.
- A notice goes above `<?php` and Python's `# coding:` line. Rust's `#![…` is taken for a `#!` line, so
  the notice lands inside an attribute that runs over several lines.
- In the README: `reword acme_ ""` makes `acme_open` and `open` one name.

**Lesser**
- A file with CR LF endings that already has the notice gains it again, with LF endings (in NOTES.md).
- Some ordinary lines block their files as includes that can't be followed: `#import-button {` in CSS,
  `# include(CTest)` in CMakeLists.txt, `# include:` in YAML and `#import os` in Python.
- In the README's limits: two folders that each lack their own `"config.h"` share one row of the
  ranking, which promises both releases.
