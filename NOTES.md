# Notes

## Open questions about the spec
- **Are the names of states and flags part of a message's wording or types?** I took it that they aren't. If they were, a number would read the same in every release, and there would be no definitions to switch. So a release may add, rename or renumber states and flags, and each release keeps its own. A blank's width, sign, style and the name of its table can never change.
- **What is the controller's layout?** The spec gives none, so the one in README.md is mine. Each record carries its size, since an entry from an unknown release couldn't be stepped over otherwise. A real controller has to write this layout.

## Rules that must always hold
1. A message number is never reused for different wording or argument types, even after releases that left it out.
2. Each entry is decoded with the release that wrote it, and never with another.
3. An entry from an unknown release appears as raw bytes, and the entries after it are still read.
4. Adding a release never changes how an earlier release's entries read.
5. The dictionary remembers exactly what each release defined, and stores an unchanged entry once.
6. An add that's refused or interrupted leaves the dictionary as it was, and two adds at once are both kept.
7. The values that are shown are the values that were logged.
