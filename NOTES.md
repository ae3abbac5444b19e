# Notes

## Rules that must always hold
1. No exported path or text file holds a confidential term, whatever its letter case, accents or
   spacing between words. Nor does one hold a term of five or more letters and digits, however it's
   punctuated between its words. A `checked` file is searched too, as far as it can be read.
2. Every exported path is UTF-8. A file that isn't UTF-8 text leaves only if a `checked` rule covers
   it, and `checked` frees nothing that's held back for another reason.
3. A project file leaves only if its owner is known and permitted. One with no known owner is private.
4. Nothing is exported while a private owner's pattern decides no file, or while a permitted name is
   in no `owner` rule.
5. Every exported file's includes are exported too, or declared public.
6. Rewording never lets out a term or a private file, and never changes which file an include leads to.
7. A wanted file that nothing blocks does leave, and nothing leaves that no wanted file needs.
8. An exported file differs from its original only by approved rewordings, the names of its includes
   and its notice. Each text file that a `notice` rule covers has that notice at its top, and adding it
   changes nothing else, but for ending a `#!` line that had no ending.
9. The export is what the preview shows. That has each of a file's own lines that differs, and names
   each file that gained a notice. The export appears whole or not at all, and overwrites nothing.
10. Replacing a blocker releases just as many files as the ranking says. This is exact for files that
    exist, and may not be for a missing include.

## Other rules
These are the ones that neither SPEC.md nor README.md gives.

### The rules file
- A word has to be in double quotes if it begins with `#`, or with `//` in an `owner` or `permit` rule.
  So does a term with punctuation or a symbol at either end, or any inside it but `-`, `_`, `.`, `&`,
  `@`, `'` and `’`.
- The rules, `status`, `blockers` and `why` go by the project's paths, before any move or rewording. A
  stand-in has the path that it replaces.

### Files and their owners
- An owner's pattern decides a file if it's the last to cover it, even among one owner's patterns. Any
  file of the project counts, wanted or not, but not an empty folder or a path that only a stand-in
  supplies.
- A private file is never opened. Links and special files are never followed or exported. `.git`, `.hg`
  and `.svn` are ignored.
- A stand-in is checked for terms and includes like any file, and its includes are looked up from the
  path that it replaces. It may supply a file that the project lacks, which draws a warning.
- A file is text if it's UTF-8 with no zero byte, both as it's read and as it would leave.
- `checked` doesn't record what was looked at, so it also covers a file that's changed or added later.

### Terms
- Paths and bytes are judged as they would be exported, so a move or a rewording can remove a term, or
  bring one together. A path that then holds a term, or isn't UTF-8, counts against its own file, and
  not those that include it. A name that really holds U+FFFD is fine.
- An accent is a mark from U+0300 to U+036F, stored apart or as part of its letter. The iota in `ᾳ` is
  an accent, and is found as the letter too. A term that's nothing but accents is found where they are.
- A term's letters and digits are counted in Unicode's form NFKC, so `é`, `한` and `ß` are one each, and
  `ﬁ` is two. A symbol outside ASCII, such as `®`, isn't punctuation, and has to be found.
- Spaces around a single word have to be found too, so `" Yahoo! "` finds ` Yahoo ` and not `Yahoos`.
  Those around several words, as in `" Rolls-Royce "`, needn't be.

### Includes
- The include lines are `#include`, `#import` and `#embed`, with `"name"` or `<name>`. One counts even
  under `#if 0`, in a block comment or after any `*/`. The `#` may be spelled `%:` or `??=`.
- In a script, `# import os`, `# embed it` and `# include two words` are comments. In any other file
  they're includes of a macro. A script begins with `#!`, or has a name that src/scripts.stet lists,
  such as `*.py` or `Makefile`.
- An include in quotes is looked up beside its file and then in the search folders, and one in angle
  brackets only in the search folders. No folder is searched unless it's listed, and nothing outside
  the project is looked at.
- A project file comes before a public name, so a private `string.h` still blocks its includers. A
  `public` pattern matches the whole name as it's written, and never one with a `..` step in it.
- An include that can't be followed blocks its file, whatever is declared public. That's any of these:
  - a macro, or `#include_next`
  - one that a backslash or a comment carries onto another line
  - one in UTF-16 or UTF-32, with a byte-order mark or without
  - one with `*/`, a backslash or its trigraph `??/` in its name
  - one whose new name an include line couldn't hold, such as one with any of those or a `"`
  - one that a compiler would look for through a link before it found a file (name the real folder in
    `search` instead)
  - one such as `a/../b.h`, where `a` holds no file

### Moves
- The move that starts nearest to a file applies, and moves aren't chained. A file keeps its name if TO
  ends in a slash or is `.`. Search folders move too.
- An include's name changes only if it would no longer find its file the same way, or if it goes
  through a folder that the export may lack.

### Rewording
- A `reword` rule is bad if its OLD is empty or was given before, or if its NEW holds a term in any
  spelling, wherever that term is listed.
- A file's contents are reworded if it's text as it's read. A `checked` one that isn't keeps its bytes.
- After the moves, each name in a path or a search folder is reworded by itself, for any kind of file.
  One that would become empty, `.` or `..`, or gain a `/`, stays as it is.
- Includes are read from the original text. No OLD is matched in or across an include's name, with its
  quotes or brackets, even if it's public or missing.
- A file is blocked if rewording would add or remove an include, even one that can't be followed. The
  reason names the first such line.
- A rule draws a warning if its OLD is nowhere that rewording looks, in the text and paths of the files
  that are read. One that's there, and always loses to another rule, draws none.

### Notices
- Every `notice` rule's FILE is read, even if it covers no file, and can't be a link. A byte-order mark
  at its start isn't part of the notice, so a FILE with nothing else is empty.
- The backslash that a notice's last line can't end in may have blanks after it, and may be spelled
  `??/`. Blanks are spaces, tabs, form feeds and vertical tabs. An empty line after it makes it harmless.
- A notice's place is found after rewording. A `#!` line stays first after a byte-order mark too, and
  ends at an LF, a CR LF or a lone CR.
- A file already has its notice only if every byte is there, the last line feed included. So one that
  has it with other line endings gains it again.
- A file is also blocked if its notice makes a term with the text beside it, or would add or remove an
  include other than its own public ones. A notice's includes aren't looked up in the project, so it
  can't include one of the project's files, even one that's exported.

### Reports
- Reports name private files and terms. They're printed, and never put in the export.
- A file's own reasons come in this order: includes that can't be followed, one that rewording alters,
  its notice's includes, a path that isn't UTF-8, terms, and not being text.
- Lines are numbered as in the original. The export's numbers differ only after a notice, or after a
  line between a lone CR and an LF is reworded to nothing, since those two then make one line ending.
- A term's line is the first that has it as it's listed, in any case, or else in another spelling.
- What lies behind a blocker isn't counted against the files before it. The status names up to three
  blockers of a file, and `why` names them all.
- The ranking counts only the other wanted files, and leaves out a blocker that holds back none. Ties go
  by `holds`, then by path. `releases` is 0 if that path's notice would block an empty stand-in.
- The preview marks each file that wasn't asked for. It shows a reworded line as it's exported, with
  each run of spaces and tabs as one space, and none at either end. Its notes on lines are in line
  order, and one on a rewording comes after any on that line's includes.

### Exports
- A preview or an export is refused first for a private pattern that decides no file, and next for the
  first permitted name that's in no `owner` rule. It's also refused if nothing can leave, if two files'
  new paths clash, or if an exported file would be found in place of a public include.
- An export is refused if OUT exists or is inside the project, or if its own name holds a term or isn't
  UTF-8. The folder above OUT has to exist.
- An export keeps whether a file is executable, and no other permission, owner or time.
