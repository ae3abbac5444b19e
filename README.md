# shareable

`shareable` is a command for a consultancy that has permission to give part of a client's project to
an open one. You tell it who owns which files, which terms are confidential, and which files you hope
to share. It follows their C include lines, shows which private files hold them back, and copies the
ones that can leave into a clean folder. It never changes the project.

It's proved that no exported path or file holds a term as you listed it, in any letter case, and that
a file with no known owner never leaves. Reading your rules and recognizing include lines are only
tested. [How sure it is](#how-sure-it-is) has the details. Read the [limits](#limits) before you publish.

## A first run
Run these commands from the top of this repository. They build the program, and write the rules for
the small project in demo/client. The rules go in `rules.txt`, in what's called the policy folder.

```sh
stet build -o tmp/shareable
mkdir -p tmp/policy
cat > tmp/policy/rules.txt <<'END'
owner us      src include
owner client  src/billing include/acme/log.h include/acme/tenant.h
permit us
term Acme "Blue Heron"
share src/util/*.c src/net
search include
public stddef.h
reword acme box
END
```

`status` marks each file that you want to share. It's `ready` to leave, `blocked` by a fault of its
own, or `waiting` on something that it includes.

```console
$ tmp/shareable status tmp/policy demo/client
blocked  src/net/health.c    "Blue Heron" is on line 1
waiting  src/net/pool.c      relies on generated/region.h, include/acme/tenant.h
waiting  src/net/retry.c     relies on include/acme/log.h
waiting  src/net/throttle.c  relies on include/acme/tenant.h
ready    src/util/ring.c
1 of 5 wanted files can leave.
```

`blockers` ranks what holds them back. It says how many wanted files replacing each blocker `releases`
by itself, and how many it `holds` back in all. `why` traces one file, line by line.

```console
$ tmp/shareable blockers tmp/policy demo/client
releases  holds  blocker                why
       1      2  include/acme/tenant.h  private: owned by client
       1      1  include/acme/log.h     private: owned by client
       0      1  generated/region.h     private: no known owner
1 of 5 wanted files can leave.
$ tmp/shareable why tmp/policy demo/client src/net/retry.c
src/net/retry.c is waiting.
It relies on include/acme/log.h (private: owned by client):
  src/net/retry.c:1 includes include/acme/log.h
```

`export` copies the files that can leave to a new folder, and lists every change. To see that list
without writing anything, run `preview`, and leave out the last folder.

```console
$ tmp/shareable export tmp/policy demo/client tmp/clean
path                from
include/box/ring.h  include/acme/ring.h
                      not asked for, but included by another file
                      line 2 now reads: size_t box_ring_next(size_t at, size_t size);
src/util/ring.c     src/util/ring.c
                      line 1: <acme/ring.h> becomes <box/ring.h>
                      line 2 now reads: size_t box_ring_next(size_t at, size_t size) { return (at + 1) % size; }
Search folders: include
1 of 5 wanted files can leave.
Exported 2 files.
```

The exit code is 0 even if some files stay behind. It's 1 if a preview or an export is refused, 2 for
bad rules or input that can't be read, and 3 if the export or the report couldn't be written.

To make a build to ship, run `stet release -o out/shareable`.

## The rules
The policy folder holds `rules.txt`, and any stand-ins and notices.
[The demo's own policy](demo/policy/rules.txt) uses every rule. Each goes on one line, a word with
spaces goes in double quotes, and `# ` begins a comment.

| Rule | Meaning |
|-|-|
| `owner NAME PATTERN...` | NAME owns these files. The last rule that covers a file wins. |
| `permit NAME...` | These owners' files may leave. All other files are private. |
| `term TERM...` | These terms are confidential, so a file that would leave with one is blocked. |
| `share PATTERN...` | You hope to share these files. What they include goes with them. |
| `checked PATTERN...` | A person has looked at these files. One that isn't UTF-8, or has a zero byte, is blocked until then. |
| `search FOLDER...` | Includes are looked up in these folders, as with a compiler's `-I`. Write `.` for the top. |
| `public INCLUDE...` | The open project supplies these includes, such as `stdio.h` or `boost/**`. |
| `stand-in PATH FILE` | FILE, in the policy folder, is approved to replace the project's PATH. |
| `move FROM TO` | The file or folder FROM goes to TO in the export. Include lines are rewritten to match. |
| `reword OLD NEW` | OLD is replaced by NEW in the export's text files and paths. NEW may be `""`. |
| `notice FILE PATTERN...` | The text of FILE, in the policy folder, goes at the top of these files in the export. The last rule that covers a file wins. |

Patterns are as in .gitignore, without `!`. So `util` and `*.h` match at any depth, and `/util` and
`src/util` start at the top.

Read the warnings: they name the rules that have no effect, which are usually slips. If a pattern of
an owner who isn't permitted matches no file, or is overridden for all of its files, `preview` and
`export` are refused. So they are if a permitted name is in no `owner` rule.

### Terms
A term is found in any letter case, even inside a longer word. An accent that Unicode can part from
its letter doesn't count, so `Müller` finds `MULLER`. But `Ø` and `Ł` are letters of their own, so
`Ørsted` doesn't find `Orsted`.

A term is found with any spaces, line breaks or punctuation between its words, or none, as in
`BLUE_HERON` and `BlueHeron`. Punctuation is ASCII's, and whatever Unicode calls punctuation. Inside a
term it parts words as a space does, and at either end it needn't be found. So `Rolls-Royce` finds
`rollsroyce`, and `"Globex, Inc."` finds `Globex Inc`.

### Rewording
OLD is matched exactly, letter case included, even inside a longer word, so `acme` and `ACME` need a
rule each. Text is read once from left to right, the longest OLD at a place wins, and what's put in
isn't reworded again. An include's name follows its file, and a public one stays. Terms are looked for
afterwards, so a spelling that no rule covers still blocks its file.

### Notices
A notice goes in as it's written, comment marks included, with a line feed added if it ends without
one. It isn't reworded. A byte-order mark and a `#!` line stay first. A file gains none if it has just
that notice there already, after rewording, or isn't UTF-8 text. Patterns go by the project's paths,
for stand-ins too. The preview names each file that gains one, and reports keep the original's line
numbers.

A FILE that's missing, empty or not text stops any command. So does one whose last line ends in a
backslash, or that begins with `/*` and has no `*/` after that, since it would comment out code.
A notice that would bring in a term, or an include that isn't public, blocks the file.

[NOTES.md](NOTES.md) has the finer points of every rule.

## Limits
### A private file can leak
- Only `# ` begins a comment. The words of another kind of note are read as part of the rule, so
  `owner us lib (not src yet)` gives us src, with only warnings. In the same way,
  `checked a.png // not b.png` covers b.png.
- Backups of a private file go by their own paths. So `owner client /src/secret.c` doesn't cover
  `src/secret.c~` or `src/secret.c.orig`.
- A policy folder inside the project can leave like any other, and its rules name what's private.
- A file that wasn't asked for leaves if a wanted one that leaves includes it, and it's permitted.

### A term can leak
- **A term can hide in a `checked` file,** if it's compressed or in another encoding. So look inside
  each one before you list it. The preview marks them.
- **A term can also hide in text whose encoding passes for UTF-8,** such as ISO-2022-JP. That needs no
  `checked` rule, and isn't marked.
- Some spellings have to be listed too. `"Zorg™"` doesn't find `Zorg`, `Müller` doesn't find `Mueller`,
  and `RedFox`, which is one word, doesn't find `RED_FOX`.
- A term with fewer than five letters and digits, such as `AT&T` or `"C++ Now"`, needs its own
  punctuation, or it would block half of a project. List its other spellings too.
- A term isn't found in an escape such as `M\u00fcller`, or in a word that's broken across lines. Nor
  is a phrase that's parted by `&nbsp;`, `%20` or a written `\n`.
- Rewording part of a term frees the rest. With `term acme_falcon` and `reword acme_ box_`, the name
  leaves as `box_falcon`.

### A file can leave without a private one that it needs
- Only C's include lines are followed. Other languages' imports aren't, and nor are C++'s
  `import "name";` and an assembler's `.include`.
- In a script, `# import MACRO` and the like are comments. So they're missed in C code that's named as
  a script is, such as `table.py`.
- `public *.h` passes an include of a private header whose `search` folder was forgotten. It also
  passes `"Rates.h"` for rates.h, since letter case counts in an include's name.

### An export can mean something other than its original
- **Rewording doesn't understand code.** It can make two names one, or change a string or a copyright
  notice. So read the preview, which shows each line that changes, and build the export.
- `__has_include` doesn't follow a move, and an include line in a raw string is rewritten.
- Nothing checks that a notice is a comment in its file's language, and it goes above any other line
  that has to be first, such as `<?xml`. A comment that it leaves open is only caught if that's a `/*`
  at its very start.

### A file or a rule can be turned away
- A name's encoding isn't guessed. A file whose exported path isn't UTF-8 is blocked, whatever
  `checked` says, so rename it.
- Outside a script, a notice's line such as `# include this text` is an include that can't be followed.
- An OLD or a NEW can't hold a double quote or a line break.

### A report can promise too much
- `releases` supposes a stand-in with a clean name and no includes, and is exact for files that exist.
  A missing include is ranked by its spelling. So two folders that each lack their own `"config.h"`
  share a row, and `"../a/config.h"` has another.
- A preview doesn't foresee what the disk will refuse. A move or a rewording to a name that's too long
  or has a zero byte passes, and the export then exits with 3 and leaves nothing.

### A run can be slow or large
- An `owner` line for each of 50,000 files takes minutes. Folder patterns avoid that.
- A gigabyte of wanted files that aren't text takes minutes too, since each is searched in several
  encodings. One of 50 MB took up to 25 seconds and 870 MB. A private owner for them avoids that.
- The permitted files that it examines are held in memory. With 50,000 files (264 MB) and 200 terms,
  half of them phrases, each command took about 7 seconds and 325 MB. If every file had a letter
  outside ASCII, it took about 11 seconds. A notice on every file added under a second, and no memory.
- With two rewordings that changed every path and a third of the lines, `status` took about 8 seconds
  and 530 MB, and `export` 14 seconds and 960 MB. With 200 rewordings, `preview` took 19 seconds and
  1.2 GB.

## How sure it is
The proofs and checks rest on four jobs that are only tested: reading the rules and their notices,
matching patterns, listing the project's files, and recognizing includes and looking them up. So a
term that's misread, or an include that's missed, is outside them.

**Proved**
- No exported path or file, read as UTF-8, holds a term as it's listed, in any letter case. Other
  spellings and encodings are only tested, as below, and so are Turkish `ı` and `İ`.
- Every exported path is UTF-8.
- A project file leaves only if the last `owner` rule that covers it names a permitted owner. So one
  with no known owner never leaves. Where a path has a stand-in, only the stand-in can leave.
- A file that isn't UTF-8, or has a zero byte, leaves only if a `checked` rule covers it. That rule
  lifts nothing else in this list.
- An exported file is a copy of its original or its stand-in. Only the names in its includes can
  differ and, in a text file, the rewordings and the notice.
- A file's text is reworded just as the rules say: from left to right, with the longest OLD first, and
  never inside an include's name.
- Each exported text file that a `notice` rule covers has the last such rule's notice at its top, after
  any byte-order mark and `#!` line. It isn't added if those very bytes are there already, and no other
  file gains one. Adding it changes nothing else, except to end a `#!` line that had no ending.
- Each project file that an exported file's original includes is exported too, or its stand-in is. An
  include that finds no project file is declared public.
- Each wanted file is chosen for the export, unless it's blocked or needs something that is. No other
  file is chosen unless one of those needs it. That no file is blocked without cause is only tested.
- Only `export` writes files.

**Checked on every preview and export.** It's proved that none is made without these checks.
- Each include, as it's exported, finds the file that its line led to in the project. Or it finds
  nothing in the export, and is declared public. If a notice or a rewording shifts a file's lines,
  matching them to the original's is only tested.
- No two files have one path.
- Each pattern of an owner who isn't permitted has the last word on at least one of the project's files.
- Each permitted name is in an `owner` rule.

**Only tested**
- The four jobs above have tests. A C compiler is the judge of thousands of odd spellings of includes,
  and UTF-16 and UTF-32 have examples.
- Examples check what the reports say, including the preview's note on each notice, and that a file is
  blocked if its include goes through a link or has a backslash.
- Terms are looked for in Latin-1 and UTF-16, past invisible characters, with other accents or none,
  and with other spacing or punctuation, or none, between their words. Every accent, kind of space and
  punctuation mark is tried.
- A slow model checks the lookup of includes, the reasons for blocking, the new paths and names, the
  refusals and the ranking's numbers, on generated projects in generated layouts. A C compiler judges
  the lookups that meet links.
- Slow models also check that paths are reworded, that a file is blocked if its includes would be
  altered, and that the preview shows every line that differs, on generated rules and texts.
- Generated files are run with a notice and without, to check that a file is blocked for its notice's
  includes, and that reports don't count a notice's lines.
- A C compiler judges which notices would comment out the line below them, and so have to be refused.
- A simulated disk checks that the export is what the preview shows, overwrites nothing, and is whole
  or absent after a kill, a power cut or a failing disk.

## Working on the code
The program is written in Stet. A run goes through these modules in src/, in order.

1. `parsing` reads the rules into a `policy`.
2. `items` gathers the wanted files and all that they include, and `warnings` finds the idle rules.
3. `rewriting` takes each file through `renaming`, `rewording` and `notices`.
4. `survey` looks for `terms` in the result, and has `selection` choose the files that leave.
5. `reports` prints the answer. For an export, `export` checks the new tree and `saving` writes it.

A module's tests are in it or beside it. src/scenes has the tests of whole commands, by subject, and
src/main.tests says how to write one. The scripts in test/ try the built program. Before a change
lands, run `stet prove --thorough` and `stet test --thorough --scripts`.
