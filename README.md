# shareable

Copies the publishable part of a client project into a clean tree, and shows which private
dependencies keep the other files from leaving.

Build it with `stet release -o out/shareable`, and try it on the demo:

    out/shareable status   demo/policy demo/client                 # marks each wanted file
    out/shareable blockers demo/policy demo/client                 # ranks what holds them back
    out/shareable why      demo/policy demo/client src/net/pool.c  # traces one, line by line
    out/shareable preview  demo/policy demo/client                 # lists what would be exported
    out/shareable export   demo/policy demo/client out/clean       # copies that to a new folder

A wanted file is `ready`, `blocked` by a fault of its own, or `waiting` on something that it includes.
The ranking says how many wanted files replacing each blocker `releases` by itself, and how many it
`holds` back in all:

    releases  holds  blocker                why
           1      2  include/acme/tenant.h  private: owned by client
           0      1  generated/region.h     private: no known owner
    3 of 6 wanted files can leave.

The exit code is 0 even if some files stay behind, 1 if an export is refused, 2 for bad rules or
input that can't be read, and 3 if the export or the report couldn't be written.

## The rules
The policy folder holds `rules.txt` and the stand-ins. [The demo's](demo/policy/rules.txt) uses every
rule. Each goes on one line, a word with spaces goes in double quotes, and `# ` begins a comment.

| Rule | Meaning |
|-|-|
| `owner NAME PATTERN...` | NAME owns these files. The last rule that covers a file wins. |
| `permit NAME...` | These owners' files may leave. All other files are private. |
| `term TERM...` | Confidential terms. One is found in any letter case, even inside a longer word. |
| `share PATTERN...` | The files that you hope to share. What they include goes with them. |
| `search FOLDER...` | Where includes are looked up, like a compiler's `-I`. The top is `.` |
| `public INCLUDE...` | Includes that the open project supplies, such as `stdio.h` or `boost/**`. |
| `stand-in PATH FILE` | FILE, in the policy folder, is approved to replace the project's PATH. |
| `move FROM TO` | Where a file or folder goes in the export. Include lines are rewritten to match. |

Patterns are as in .gitignore, without `!`. So `util` and `*.h` match at any depth, and `/util` and
`src/util` start at the top. A phrase isn't found if it's broken across lines, so list its telling
words too. Read the warnings: they name the rules that have no effect, which are usually slips.
[NOTES.md](NOTES.md) has the finer points.

## How sure it is
**Proved**
- No exported path or file, read as UTF-8, contains a term under Unicode's case folding.
- Each exported file is an approved stand-in, or the last owner rule that covers it names a permitted
  owner. So a file with no known owner never leaves.
- A file leaves only if all the dependencies that were found for it do. Finding them is only tested.
- Given each file's faults and dependencies and whether it's wanted, the choice leaves out no wanted
  file that could go, and takes no file that those could do without. What it's given is only tested.

**Checked on every preview and export**
- Each include line in the final bytes finds its file in the final tree, or is declared public.

**Only tested**
- Reading the rules, matching patterns, and reading and writing the right bytes.
- Recognizing include lines and looking them up, which the check above relies on too.
- Finding terms in Latin-1 and UTF-16, and past invisible characters or another way to store an accent.
- That a file is given no fault that it doesn't have, the ranking's numbers and the rewritten
  includes. These are compared with a slow model on generated projects.
- That the export is what the preview shows, overwrites nothing, and is whole or absent after a kill,
  a power cut or a failing disk.

The permitted files that it examines are held in memory. With 50,000 files (250 MB) and 200 terms,
each command took about 10 seconds and 720 MB.
