# Notes

## Open questions about the spec
- **May a file leave that wasn't asked for?** We say yes, if a wanted file that leaves includes it and
  its owner is permitted. The preview marks each such file.
- **What does "how much replacing each would release" count?** We count the other wanted files that
  could leave if that blocker alone gave way to a stand-in with a clean name and no includes.
- **Which lines are "simple include lines"?** We take C's: `#include "name"` and `#include <name>`.
  Other languages' imports aren't followed.
- **What of a term inside a compressed file, such as a zip or a .docx?** We search a file's own bytes
  and don't unpack it. The preview marks each file that isn't text, for a person to look at.

## Rules that must always hold
1. No exported path or file contains a confidential term, whatever its letter case.
2. Every exported file's includes are exported too, or declared public.
3. A project file leaves only if its owner is known and permitted. One with no known owner is private.
4. A wanted file that nothing blocks does leave, and nothing leaves that no wanted file needs.
5. Replacing a blocker releases just as many files as the ranking says.
6. The export is what the preview shows. It appears whole or not at all, and overwrites nothing.
