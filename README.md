# shareable

Copies the publishable part of a client project into a clean tree, and shows which private
dependencies keep the other files from leaving.

Build it with `stet release -o out/shareable`, and try it on the demo:

    out/shareable status   demo/policy demo/client                 # marks each wanted file
    out/shareable blockers demo/policy demo/client                 # ranks what holds them back
    out/shareable why      demo/policy demo/client src/net/pool.c  # traces one, line by line
    out/shareable preview  demo/policy demo/client                 # lists what would be exported
    out/shareable export   demo/policy demo/client out/clean       # copies that to a new folder

A wanted file is `ready`, `blocked` by a fault of its own, or `waiting` on something that it includes.
The ranking says how many wanted files replacing each blocker `releases` by itself, and how many it
`holds` back in all:

    releases  holds  blocker                why
           1      2  include/acme/tenant.h  private: owned by client
           0      1  generated/region.h     private: no known owner
    4 of 7 wanted files can leave.

The exit code is 0 even if some files stay behind, 1 if a preview or an export is refused, 2 for bad
rules or input that can't be read, and 3 if the export or the report couldn't be written.

## The rules
The policy folder holds `rules.txt` and the stand-ins and notices.
[The demo's](demo/policy/rules.txt) uses every rule. Each goes on one line, a word with spaces goes in
double quotes, and `# ` begins a comment.

| Rule | Meaning |
|-|-|
| `owner NAME PATTERN...` | NAME owns these files. The last rule that covers a file wins. |
| `permit NAME...` | These owners' files may leave. All other files are private. |
| `term TERM...` | Confidential terms. One is found in any letter case and with any accents, even inside a longer word. |
| `share PATTERN...` | The files that you hope to share. What they include goes with them. |
| `checked PATTERN...` | A person has looked at these files. One that isn't UTF-8, or has a zero byte, is blocked until then. |
| `search FOLDER...` | Where includes are looked up, like a compiler's `-I`. The top is `.` |
| `public INCLUDE...` | Includes that the open project supplies, such as `stdio.h` or `boost/**`. |
| `stand-in PATH FILE` | FILE, in the policy folder, is approved to replace the project's PATH. |
| `move FROM TO` | Where a file or folder goes in the export. Include lines are rewritten to match. |
| `reword OLD NEW` | OLD is replaced by NEW in the export's text files and paths. NEW may be `""`. |
| `notice FILE PATTERN...` | The text of FILE, in the policy folder, goes at the top of these files in the export. The last rule that covers a file wins. |

Patterns are as in .gitignore, without `!`. So `util` and `*.h` match at any depth, and `/util` and
`src/util` start at the top.

A term is found with any spaces, line breaks or punctuation between its words, or none, as in
`BLUE_HERON` and `BlueHeron`. Punctuation is ASCII's, and whatever Unicode calls punctuation. Inside a
term it parts words as a space does, and at either end it needn't be found. So `Rolls-Royce` finds
`rollsroyce`, and `"Globex, Inc."` finds `Globex Inc`.

OLD is matched exactly, letter case included, even inside a longer word, so `acme` and `ACME` need a
rule each. Text is read once from left to right, the longest OLD at a place wins, and what's put in
isn't reworded again. An include's name follows its file, and a public one stays. Terms are looked for
afterwards, so a spelling that no rule covers still blocks its file. The project never changes.

**Rewording doesn't understand code.** It can make two names one, or change a string or a copyright
notice. So read the preview, which shows each line that changes, and build the export.

A notice goes in as it's written, comment marks included, with a line feed added if it ends without
one. It isn't reworded. A byte-order mark and a `#!` line stay first. A file gains none if it has just
that notice there already, after rewording, or isn't UTF-8 text. Patterns go by the project's paths,
for stand-ins too. The preview names each file that gains one, and reports keep the original's line
numbers. A FILE that's missing, empty or not text stops any command. So does one whose last line ends
in a backslash, or that begins with `/*` and has no `*/` after that, since it would comment out code.
A notice that would bring in a term, or an include that isn't public, blocks the file.

Read the warnings: they name the rules that have no effect, which are usually slips. If a pattern of
an owner who isn't permitted matches no file, or is overridden for all of its files, `preview` and
`export` are refused. So they are if a permitted name is in no `owner` rule.
[NOTES.md](NOTES.md) has the finer points.

## Limits
- **A term can still hide in a `checked` file,** if it's compressed or in another encoding. So look
  inside each one before you list it. The preview marks them.
- **A term can also hide in text whose encoding passes for UTF-8,** such as ISO-2022-JP. That needs no `checked`
  rule, and isn't marked.
- A name's encoding isn't guessed. A file whose exported path isn't UTF-8 is blocked, whatever
  `checked` says, so rename it.
- A term isn't found in an escape such as `M\u00fcller`, or in a word that's broken across lines. Nor
  is `Mueller` for Müller, or `RED_FOX` for RedFox, which is one word. List those too.
- A term with fewer than five letters and digits, such as `AT&T` or `"C++ Now"`, needs its own
  punctuation, or it would block half of a project. List its other spellings too.
- Only C's include lines are followed. Other languages' imports aren't, and nor are C++'s
  `import "name";` and an assembler's `.include`. A file that uses a private one in those ways leaves
  without it.
- In a script, `# import MACRO` and the like are comments. So they're missed in C code that's named as
  a script is, such as `table.py`.
- Letter case counts in an include's name, so `"Rates.h"` doesn't find rates.h, and `public *.h` would
  pass it.
- A file that wasn't asked for leaves if a wanted one that leaves includes it, and it's permitted.
- `releases` supposes a stand-in with a clean name and no includes, and is exact for files that exist.
  A missing include is ranked by its spelling. So two folders that each lack their own `"config.h"`
  share a row, and `"../a/config.h"` has another.
- A preview doesn't foresee what the disk will refuse. A move or a rewording to a name that's too long
  or has a zero byte passes, and the export then exits with 3 and leaves nothing.
- An OLD or a NEW can't hold a double quote or a line break.
- Nothing checks that a notice is a comment in its file's language, and it goes above any other line
  that has to be first, such as `<?xml`. Outside a script, a line of it such as `# include this text`
  is an include that can't be followed.
- No other open comment in a notice is caught, such as a `/*` that isn't at its very start, or `<!--`.

## How sure it is
The proofs and checks rest on four jobs that are only tested: reading the rules and their notices,
matching patterns, listing the project's files, and recognizing includes and looking them up. So a
term that's misread, or an include that's missed, is outside them.

**Proved**
- No exported path or file, read as UTF-8, holds a term as it's listed, in any letter case. Other
  spellings and encodings are only tested, as below, and so are Turkish `ı` and `İ`.
- Every exported path is UTF-8.
- A project file leaves only if the last `owner` rule that covers it names a permitted owner. So one
  with no known owner never leaves. Where a path has a stand-in, only the stand-in can leave.
- A file that isn't UTF-8, or has a zero byte, leaves only if a `checked` rule covers it. That rule
  lifts nothing else in this list.
- An exported file is a copy of its original or its stand-in. Only the names in its includes can
  differ and, in a text file, the rewordings and the notice.
- A file's text is reworded just as the rules say: from left to right, with the longest OLD first, and
  never inside an include's name.
- Each exported text file that a `notice` rule covers has the last such rule's notice at its top, after
  any byte-order mark and `#!` line. It isn't added if those very bytes are there already, and no other
  file gains one. Adding it changes nothing else, except to end a `#!` line that had no ending.
- Each project file that an exported file's original includes is exported too, or its stand-in is. An
  include that finds no project file is declared public.
- Each wanted file is chosen for the export, unless it's blocked or needs something that is. No other
  file is chosen unless one of those needs it. That no file is blocked without cause is only tested.
- Only `export` writes files.

**Checked on every preview and export,** and it's proved that none is made without these checks
- Each include, as it's exported, finds the file that its line led to in the project. Or it finds
  nothing in the export, and is declared public. If a notice or a rewording shifts a file's lines,
  matching them to the original's is only tested.
- No two files have one path.
- Each pattern of an owner who isn't permitted has the last word on at least one of the project's files.
- Each permitted name is in an `owner` rule.

**Only tested**
- The four jobs above. A C compiler is the judge of thousands of odd spellings of includes, and UTF-16
  and UTF-32 have examples.
- Blocking a file whose include goes through a link or has a backslash.
- What the reports say, including the preview's note on each notice.
- Rewording paths, blocking a file whose includes would be altered, and that the preview shows every
  line that differs. These are compared with slow models, on generated rules and texts.
- Blocking a file for its notice's includes, and that reports don't count a notice's lines. Generated
  files are run with a notice and without.
- Refusing a notice that would comment out the line below it. A C compiler is the judge.
- Finding terms in Latin-1 and UTF-16, past invisible characters, with other accents or none, and with
  other spacing or punctuation, or none, between their words. Every accented letter, kind of space and
  punctuation mark is tried.
- Looking includes up, the reasons for blocking, the new paths and names, the refusals and the
  ranking's numbers. These are compared with a slow model, on generated projects in generated layouts.
  A C compiler judges the lookups that meet links.
- That the export on disk is what the preview shows, overwrites nothing, and is whole or absent after
  a kill, a power cut or a failing disk.

The permitted files that it examines are held in memory. With 50,000 files (264 MB) and 200 terms,
half of them phrases, each command took about 7 seconds and 325 MB. If every file had a letter outside
ASCII, it took about 11 seconds. One file of 50 MB that isn't text took up to 25 seconds and 870 MB,
since it's searched in several encodings.

With two rewordings that changed every path and a third of the lines, `status` took about 8 seconds
and 530 MB, and `export` 14 seconds and 960 MB. With 200 rewordings, `preview` took 19 seconds and 1.2 GB.

A notice on every file added under a second to `preview` and `export`, and no memory.
