# Notes

## Open questions about the spec
- Should other notes on a rule be refused too? Their words are still read as patterns or names, so
  `owner us lib (not src yet)` gives us src, and `checked a.png // not b.png` covers b.png. Each draws
  warnings about its stray words.

## Rules that must always hold
1. No exported path or text file holds a confidential term, whatever its letter case, accents or
   spacing between words. Nor does one hold a term of five or more letters and digits, however it's
   punctuated between its words. A `checked` file is searched too, as far as it can be read.
2. Every exported file's includes are exported too, or declared public.
3. A project file leaves only if its owner is known and permitted. One with no known owner is private.
4. A wanted file that nothing blocks does leave, and nothing leaves that no wanted file needs.
5. Replacing a blocker releases just as many files as the ranking says. This is exact for files that
   exist, and may not be for a missing include.
6. The export is what the preview shows. It appears whole or not at all, and overwrites nothing.
7. A file that isn't UTF-8 text leaves only if a `checked` rule covers it, and `checked` frees nothing
   that's held back for another reason.
8. Nothing is exported while a private owner's pattern decides no file, or while a permitted name is
   in no `owner` rule.
9. An exported file differs from its original only by approved rewordings, the names of its
   includes and its notice, and the preview shows every one of its own lines that differs.
10. Rewording never lets out a term or a private file, and never changes which file an include leads to.
11. Each exported text file that a `notice` rule covers has that notice at its top, and the preview
    names each file that gained one.
12. Adding a notice changes nothing else in a file, but for ending a `#!` line that had no ending.
13. Every exported path is UTF-8.

## Other rules
- A file that wasn't asked for leaves if a wanted file that leaves includes it, and its owner is
  permitted. The preview marks each such file.
- `releases` counts the other wanted files that could leave if that blocker alone gave way to a
  stand-in with a clean name and no includes. It's 0 if that path's notice would block an empty one.
- The include lines are C's: `#include "name"` and `#include <name>`.
- An include in quotes is looked up beside its file and then in the search folders, and one in angle
  brackets only in the search folders. No folder is searched unless it's listed, and nothing outside
  the project is looked at.
- A project file comes before a public name, so a private `string.h` still blocks its includers.
- A `public` pattern matches the whole name as it's written, and never one with a `..` step in it.
- `#import` and `#embed` count as includes, and so does one under `#if 0`, in a block comment or after
  any `*/`. The `#` may be spelled `%:` or `??=`.
- An include that can't be followed blocks its file: a macro, `#include_next`, one that a backslash or
  a comment carries onto another line, or any in UTF-16 or UTF-32, with a byte-order mark or without.
- So does one with `*/`, a backslash or its trigraph `??/` in its name, whatever is declared public.
- So does one whose new name an include line couldn't hold, such as one with a `"` or any of those.
- So does one that a compiler would look for through a link before it found a file, even if its name
  is public, and one such as `a/../b.h` where `a` holds no file. Name the real folder in `search`.
- In a script, `# import os`, `# embed it` and `# include two words` are comments. In any other file
  they're includes of a macro. A script begins with `#!`, or has a name that src/scripts.stet lists,
  such as `*.py` or `Makefile`.
- A file is text if it's UTF-8 with no zero byte, both as it's read and as it would leave. That it
  isn't comes last among its own reasons.
- `checked` goes by a file's path in the project, and a stand-in's is the path that it replaces. It
  doesn't record what was looked at, so it also covers a file that's changed or added later.
- An include that's neither found nor public is ranked as a blocker, under its name as it's written.
- A private file is never opened. What lies behind a blocker isn't counted against the files before it.
- The ranking leaves out a blocked file that holds back no other. Ties go by `holds`, then by path.
- The status names up to three blockers of a file, and `why` names them all.
- Terms are looked for in the paths and bytes as they would be exported, so a move or a rewording can
  remove one, or bring one together. A term in a header's path counts against that header, and not the
  files that include it.
- A path that isn't UTF-8, after the moves and rewordings, counts against its own file in the same way.
  That reason comes just before any on terms. A name that really holds U+FFFD is fine.
- An accent is a mark from U+0300 to U+036F, stored apart or as part of its letter. So `ø` isn't `o`.
  The iota in `ᾳ` is an accent, and is found as the letter too. A term that's nothing but accents is
  found where they are.
- A term's letters and digits are counted in Unicode's form NFKC, so `é`, `한` and `ß` are one each, and
  `ﬁ` is two. A symbol outside ASCII, such as `®`, isn't punctuation, and has to be found.
- Spaces around a single word have to be found too, so `" Yahoo! "` finds ` Yahoo ` and not `Yahoos`.
  Those around several words, as in `" Rolls-Royce "`, needn't be.
- A term's line is the first that has it as it's listed, in any case, or else in another spelling.
- A term has to be in double quotes if it has punctuation or a symbol at either end, or any inside it
  but `-`, `_`, `.`, `&`, `@`, `'` and `’`.
- So does any word of a rule that begins with `#`, since it would look like a comment. So does one
  that begins with `//`, in an `owner` or `permit` rule.
- A stand-in is checked for terms and includes like any file, and its includes are looked up from the
  path that it replaces. It may supply a file that the project lacks, which draws a warning.
- The move that starts nearest to a file applies, and moves aren't chained. A file keeps its name if TO
  ends in a slash or is `.`. Search folders move too.
- An include line changes only if it would no longer find its file the same way, or if it goes through
  a folder that the export may lack. Only its name changes.
- A `reword` rule is bad if its OLD is empty or was given before, or if its NEW holds a term in any
  spelling, wherever that term is listed.
- A file's contents are reworded if it's text as it's read. A `checked` one that isn't keeps its bytes.
- After the moves, each name in a path or a search folder is reworded by itself, for any kind of file.
  One that would become empty, `.` or `..`, or gain a `/`, stays as it is. The other rules, `status`,
  `blockers` and `why` go by the project's paths.
- Includes are read from the original text. No OLD is matched in or across an include's name, with its
  quotes or brackets, even if it's public or missing. The name follows its file, as after a move.
- A file is blocked if rewording would add or remove an include, even one that can't be followed. The
  reason names the first such line. It comes after the includes that can't be followed, and before terms.
- A `reword` rule draws a warning if its OLD is nowhere that rewording looks in the files that are read:
  in text outside the includes' names, or in a name of a path after the moves. One that's there, and
  always loses to another rule, draws none.
- The preview has a note for each line that rewording changed, with the line as it's exported. Each run
  of spaces and tabs is shown as one space, and none at either end. The notes on lines are in line
  order, and one on a rewording comes after any on that line's includes.
- Reports number lines as the original does. The export's numbers differ only after a notice, or after a
  line between a lone CR and an LF is reworded to nothing, since those two then make one line ending.
- Every `notice` rule's FILE is read, even if it covers no file, and can't be a link. A byte-order mark
  at its start isn't part of the notice, so a FILE with nothing else is empty.
- The backslash that a notice's last line can't end in may have blanks after it, and may be spelled
  `??/`. Blanks are spaces, tabs, form feeds and vertical tabs. An empty line after it makes it harmless.
- A notice's place is found after rewording. A `#!` line stays first after a byte-order mark too, and
  ends at an LF, a CR LF or a lone CR.
- A file already has its notice only if every byte is there, the last line feed included. So one that
  has it with other line endings gains it again.
- A file is blocked if the notice that it would gain holds a term, or makes one with the text beside it.
- So is one whose notice has an include that isn't declared public, or would add or remove any other
  include. That reason comes after rewording's, and before terms. A notice's includes aren't looked up
  in the project, so it can't include one of the project's files, even one that's exported.
- Links and special files are never followed or exported. `.git`, `.hg` and `.svn` are ignored.
- An export keeps whether a file is executable, and no other permission, owner or time.
- An owner's pattern decides a file if it's the last to cover it, even among one owner's patterns. Any
  file of the project counts, wanted or not, but not an empty folder or a path that only a stand-in
  supplies. A private pattern that decides none is named before any other reason to refuse. Next comes
  the first permitted name that's in no `owner` rule.
- A preview or an export is refused if nothing can leave, if two files' new paths clash, or if an
  exported file would be found in place of a public include.
- An export is also refused if OUT exists, is inside the project, or has a term in its own name,
  or if that name isn't UTF-8. The folder above OUT has to exist.
- Reports name private files and terms. They're printed, and never put in the export.
